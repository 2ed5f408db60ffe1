part of packing

spec fn Packing.is_sound(self, columns: Positive) -> Bool {
  0 <= @own_spaces < columns and every count in @spaces { count >= 0 }
}

proof fn run_adds_up(
  start: Packing,
  people: [Size],
  is_line_alone: Bool,
  columns: Positive,
  predecessors: [List<Size>],
) {
  require start.is_sound(columns)

  spec packed = start.with_people(people, is_line_alone, columns, predecessors)
  claim packed.is_sound(columns) and packed.spaces.sum() <= start.spaces.sum()
  claim if is_line_alone { packed.own_spaces == start.own_spaces }
  claim (packed.lines - start.lines) * columns
    == (if is_line_alone { people.size * columns } else { people.size })
      + packed.spaces.sum()
      + packed.own_spaces
      - start.spaces.sum()
      - start.own_spaces

  decreases people.size

  if people.size > 0 {
    run_adds_up(start, people[..people.size - 1], is_line_alone, columns, predecessors)
  }
}

proof fn is_not_placed(runs: [Run], person: Size, columns: Positive, predecessors: [List<Size>]) {
  require every run in runs { not run.people.has(person) }
  claim pack(runs, columns, predecessors).place_of(person) == 0

  if runs.last() is some(run) {
    earlier = runs[..runs.size - 1]
    is_not_placed(earlier, person, columns, predecessors)
    keeps_place(
      pack(earlier, columns, predecessors),
      run.people,
      person,
      run.is_line_alone,
      columns,
      predecessors,
    )
  }
}

proof fn keeps_place(
  start: Packing,
  people: [Size],
  person: Size,
  is_line_alone: Bool,
  columns: Positive,
  predecessors: [List<Size>],
) {
  require not people.has(person)
  claim start.with_people(people, is_line_alone, columns, predecessors).place_of(person)
    == start.place_of(person)
  decreases people.size

  if people.size > 0 {
    keeps_place(start, people[..people.size - 1], person, is_line_alone, columns, predecessors)
  }
}

// The first run that has a space for anyone, or else the current one.
spec fn Packing.front(self) -> Int { @first_space([], @spaces.size) }

// `fuller` has packed the same names as `plain`, and some that have no predecessors. Those went to
// the front, so the two only differ up to there.
spec fn is_in_step(fuller: Packing, plain: Packing, front: Int) -> Bool {
  fuller.spaces.size == plain.spaces.size
    and 0 <= front <= plain.spaces.size
    and (every at in 0..plain.spaces.size {
      if at < front {
        fuller.spaces[at] == 0
      } else if at == front {
        fuller.spaces[at] <= plain.spaces[at]
      } else {
        fuller.spaces[at] == plain.spaces[at]
      }
    })
    and (every person: Size {
      max(fuller.place_of(person), front) == max(plain.place_of(person), front)
    })
    and if front < plain.spaces.size {
      fuller.lines == plain.lines and fuller.own_spaces == plain.own_spaces
    } else {
      fuller.lines > plain.lines
        or (fuller.lines == plain.lines and fuller.own_spaces <= plain.own_spaces)
    }
}

proof fn keeps_in_step(
  start: Packing,
  people: [Size],
  extra: Size,
  columns: Positive,
  predecessors: [List<Size>],
) {
  require start.is_sound(columns)
    and start.place_of(extra) == 0
    and (predecessors.get(extra) else []).is_empty()

  spec fuller = start.with_people(people, false, columns, predecessors)
  spec plain = start.with_people(people.filter(each => each != extra), false, columns, predecessors)
  claim is_in_step(fuller, plain, fuller.front())

  decreases people.size

  if people.last() is some(person) {
    earlier = people[..people.size - 1]
    others = earlier.filter(each => each != extra)
    keeps_in_step(start, earlier, extra, columns, predecessors)
    run_adds_up(start, earlier, false, columns, predecessors)
    run_adds_up(start, others, false, columns, predecessors)
    keeps_place(start, others, extra, false, columns, predecessors)
    was_fuller = start.with_people(earlier, false, columns, predecessors)
    was_plain = start.with_people(others, false, columns, predecessors)

    // The extra name goes to the front, which leaves the two in step. Any other goes to both.
    if person != extra {
      shared_step(was_fuller, was_plain, person, columns, predecessors.get(person) else [])
    }

    move_front(fuller, plain, was_fuller.front(), columns)
  }
}

proof fn shared_step(
  fuller: Packing,
  plain: Packing,
  person: Size,
  columns: Positive,
  predecessors: [Size],
) {
  require fuller.is_sound(columns)
    and plain.is_sound(columns)
    and is_in_step(fuller, plain, fuller.front())
  claim is_in_step(
    fuller.with_person(person, false, columns, predecessors),
    plain.with_person(person, false, columns, predecessors),
    fuller.front(),
  )

  (front, end) = (fuller.front(), fuller.spaces.size)

  // From the front on, the same spaces are open to this person in both.
  prove every at in front..end {
    fuller.has_space_for(predecessors, at) == plain.has_space_for(predecessors, at)
  }
}

proof fn move_front(fuller: Packing, plain: Packing, front: Int, columns: Positive) {
  require fuller.is_sound(columns) and is_in_step(fuller, plain, front)
  claim is_in_step(fuller, plain, fuller.front())
}
