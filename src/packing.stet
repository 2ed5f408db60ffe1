// For proofs only: how one role's names are packed into lines when every space may be filled.
// spaces.stet is proved to follow this, and the roll's count of lines is proved to agree with it.

part proofs/packing

import ./running_order { Run, headcount }
import ./timing { Positive }

pub spec data Place { run: Int }

// The state partway through a run.
pub spec data Packing {
  spaces: [Int],    // for each earlier run, the empty ones in its last line
  own_spaces: Int,  // the same for this run
  lines: Int,
  run_of: SpecMap<Size, Place>,
}

pub spec fn pack(runs: [Run], columns: Positive, predecessors: [List<Size>]) -> Packing {
  claim result.spaces.size == runs.size and result.own_spaces == 0
  claim result.lines <= headcount(runs)

  run = runs.last()
    else return Packing { spaces: [], own_spaces: 0, lines: 0, run_of: SpecMap<Size, Place>() }
  pack(runs[..runs.size - 1], columns, predecessors).with_run(run, columns, predecessors)
}

pub spec fn Packing.with_run(
  self,
  run: Run,
  columns: Positive,
  predecessors: [List<Size>],
) -> Packing {
  packed = @with_people(run.people, run.is_line_alone, columns, predecessors)
  Packing { ..packed, spaces: packed.spaces + [packed.own_spaces], own_spaces: 0 }
}

pub spec fn Packing.with_people(
  self,
  people: [Size],
  is_line_alone: Bool,
  columns: Positive,
  predecessors: [List<Size>],
) -> Packing {
  claim result.spaces.size == @spaces.size
  claim result.lines <= @lines + people.size
  decreases people.size

  person = people.last() else return self
  @with_people(people[..people.size - 1], is_line_alone, columns, predecessors)
    .with_person(person, is_line_alone, columns, predecessors.get(person) else [])
}

// They take the first space that they may, or else start a line.
pub spec fn Packing.with_person(
  self,
  person: Size,
  is_line_alone: Bool,
  columns: Positive,
  predecessors: [Size],
) -> Packing {
  at = if is_line_alone { @spaces.size } else { @first_space(predecessors, @spaces.size) }
  placed = Packing { ..self, run_of: @run_of.with_entry(person, Place { run: at }) }
  if at < @spaces.size {
    Packing { ..placed, spaces: @spaces.with_item_at(at, @spaces[at] - 1) }
  } else if is_line_alone {
    Packing { ..placed, lines: @lines + 1 }
  } else if @own_spaces > 0 {
    Packing { ..placed, own_spaces: @own_spaces - 1 }
  } else {
    Packing { ..placed, own_spaces: columns - 1, lines: @lines + 1 }
  }
}

// The first run before `end` that has a space for someone with these predecessors, or else `end`.
pub spec fn Packing.first_space(self, predecessors: [Size], end: Int) -> Int {
  require 0 <= end <= @spaces.size
  claim 0 <= result <= end and (result == end or @has_space_for(predecessors, result))
  claim every at in 0..result { not @has_space_for(predecessors, at) }
  decreases end

  if end == 0 { return 0 }
  found = @first_space(predecessors, end - 1)
  if @has_space_for(predecessors, found) { found } else { end }
}

pub spec fn Packing.has_space_for(self, predecessors: [Size], at: Int) -> Bool {
  (@spaces.get(at) else 0) > 0
    and every predecessor in predecessors { @place_of(predecessor) <= at }
}

pub spec fn Packing.place_of(self, person: Size) -> Int { @run_of.get(person)?.run else 0 }

// How many places in lines the people take. A line alone takes all of its own.
pub spec fn places_taken(runs: [Run], columns: Positive) -> Int {
  runs.sum(run => if run.is_line_alone { run.people.size * columns } else { run.people.size })
}

// Each place in a line is taken or empty, and only a shared run's last line has empty ones.
pub proof fn places_add_up(runs: [Run], columns: Positive, predecessors: [List<Size>]) {
  spec packed = pack(runs, columns, predecessors)
  claim packed.lines * columns == places_taken(runs, columns) + packed.spaces.sum()
  claim packed.is_sound(columns)
  claim packed.spaces.sum() <= (columns - 1) * runs.count(run => not run.is_line_alone)

  if runs.last() is some(run) {
    earlier = runs[..runs.size - 1]
    places_add_up(earlier, columns, predecessors)
    run_adds_up(
      pack(earlier, columns, predecessors),
      run.people,
      run.is_line_alone,
      columns,
      predecessors,
    )
  }
}

// Why the roll can seat someone by counting. If they're in the role's last run and have no
// predecessors, they cost a line exactly when the role has no empty space, even though they may
// take the space that a promised name had.
pub proof fn one_more_name(
  runs: [Run],
  more: [Run],
  person: Size,
  columns: Positive,
  predecessors: [List<Size>],
) {
  require runs.size == more.size and runs.size > 0

  spec last = runs.size - 1

  require identical(runs[..last], more[..last])
    and not runs[last].is_line_alone
    and not more[last].is_line_alone
  require runs[last].people == more[last].people.filter(each => each != person)
  require more[last].people.size == runs[last].people.size + 1
  require every run in runs[..last] { not run.people.has(person) }
  require (predecessors.get(person) else []).is_empty()

  spec lines = pack(runs, columns, predecessors).lines
  claim pack(more, columns, predecessors).lines
    == lines + Int(lines * columns == places_taken(runs, columns))

  start = pack(runs[..last], columns, predecessors)
  places_add_up(runs[..last], columns, predecessors)
  places_add_up(runs, columns, predecessors)
  places_add_up(more, columns, predecessors)
  is_not_placed(runs[..last], person, columns, predecessors)
  keeps_in_step(start, more[last].people, person, columns, predecessors)
  prove places_taken(more, columns) == places_taken(runs, columns) + 1
  fuller = start.with_people(more[last].people, false, columns, predecessors)
  run_adds_up(start, more[last].people, false, columns, predecessors)
  prove pack(more, columns, predecessors).lines == fuller.lines and fuller.lines >= lines
  prove if fuller.lines != lines {
    fuller.front() == last and every count in fuller.spaces { count == 0 }
  }

  prove if fuller.lines != lines { fuller.spaces.sum() == 0 }
  prove fuller.lines == lines or pack(more, columns, predecessors).spaces.sum() < columns
  prove fuller.lines * columns > places_taken(runs, columns)
  prove fuller.lines == lines or (fuller.lines - 1) * columns <= places_taken(runs, columns)
}
