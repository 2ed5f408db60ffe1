part of spaces

// The empty places in the last of the lines that so many people take.
spec fn spaces_in(people: Int, columns: Positive) -> Int {
  people.ceil_div(columns) * columns - people
}

proof fn one_more(people: Int, columns: Positive) {
  require people >= 0

  spec spaces = spaces_in(people, columns)
  claim 0 <= spaces < columns and (spaces == 0) == (people % columns == 0)
  claim (people + 1).ceil_div(columns) == people.ceil_div(columns) + Int(spaces == 0)
  claim spaces_in(people + 1, columns) == if spaces == 0 { columns - 1 } else { spaces - 1 }
}

// The filler has the same spaces as the packing, and has put everyone in the same run.
spec fn Filler.has_places_of(self, packed: Packing) -> Bool {
  packed.spaces.size == @runs.size
    and (every at, run in @runs {
      packed.spaces[at] == spaces_in(run.people.size, run.columns(@columns))
    })
    and every person: Size { packed.place_of(person) == (@run_of.get(person) else 0) }
}

// It has the same lines too, when so many have stayed in a run whose lines have that `width`.
spec fn Filler.follows(self, packed: Packing, stayed: Int, width: Positive) -> Bool {
  @has_places_of(packed)
    and packed.own_spaces == spaces_in(stayed, width)
    and packed.lines == lines_in(@runs, @columns) + stayed.ceil_div(width)
}
