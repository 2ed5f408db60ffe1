// Fills the empty spaces in shared lines that a promise of order has put ahead of a line alone.

part proofs/spaces

import ./packing { Packing, pack }
import ./running_order { Run, headcount, lines_in, times_in }
import ./timing { Positive }

// Moves each name of a role up to the first space that it may take, which can leave a run empty.
// `predecessors` has, for each person, those in their role who were promised a place ahead of them.
// Each line that this saves comes out of `spare_lines`, and once those are gone, a name stays where
// it is if moving it would save another.
pub fn fill_spaces(
  runs: [Run],
  columns: Positive,
  predecessors: [List<Size>],
  edit spare_lines: Size,
) -> List<Run> {
  claim is_refilled(result, runs)
  claim lines_in(result, columns) == lines_in(runs, columns) - (old spare_lines - spare_lines)
  claim spare_lines <= old spare_lines
  claim if spare_lines > 0 or old spare_lines >= lines_in(runs, columns) {
    lines_in(result, columns) == pack(runs, columns, predecessors).lines
  }

  var filler = Filler { columns, spare_lines }
  for at, run in runs {
    invariant filler.columns == columns and is_refilled(filler.runs, runs[..at])
    invariant lines_in(filler.runs, columns)
      == lines_in(runs[..at], columns) - (spare_lines - filler.spare_lines)
    invariant if filler.spare_lines > 0 or spare_lines >= lines_in(runs, columns) {
      filler.follows(pack(runs[..at], columns, predecessors), 0, 1)
    }

    prove lines_in(runs, columns) >= lines_in(runs[..at], columns) + run.lines(columns)
    filler.add(run, predecessors, proof_only(pack(runs[..at], columns, predecessors)))
  }

  spare_lines = filler.spare_lines
  filler.runs
}

// The same people are in the same runs, except that they may have moved between shared ones.
pub spec fn is_refilled(filled: [Run], runs: [Run]) -> Bool {
  has_same_runs(filled, runs)
    and headcount(filled) == headcount(runs)
    and every person: Size { times_in(filled, person) == times_in(runs, person) }
}

pub spec fn has_same_runs(filled: [Run], runs: [Run]) -> Bool {
  filled.size == runs.size and every at, run in runs {
    filled[at].size == run.size
      and filled[at].is_line_alone == run.is_line_alone
      and if run.is_line_alone { filled[at].people == run.people }
  }
}

type Filler {
  columns: Positive,
  spare_lines: Size,
  runs: List<Run> = [],
  run_of: Map<Size, Size> = Map(),
  open: List<Size> = [],
}
  // `open` has the runs that still have a space, in order.
  claim every at in @open { at < @runs.size and @runs[at].has_space(@columns) }
  claim every at, run in @runs {
    if run.has_space(@columns) { @open.has(at) }
  }
  claim every later in 0..@open.size {
    every earlier in 0..later { @open[earlier] < @open[later] }
  }

// Adds the next run, without those of its people who move up. `start` is the packing so far.
fn Filler.add(edit self, run: Run, predecessors: [List<Size>], start: ProofOnly<Packing>) {
  claim @columns == old @columns and @spare_lines <= old @spare_lines
  claim has_same_runs(@runs, old @runs + [run])
  claim headcount(@runs) == headcount(old @runs) + run.people.size
  claim every person: Size {
    times_in(@runs, person)
      == times_in(old @runs, person) + run.people.count(each => each == person)
  }

  claim lines_in(@runs, @columns)
    == lines_in(old @runs, @columns) + run.lines(@columns) - (old @spare_lines - @spare_lines)
  claim if (old self).follows(start, 0, 1)
      and (@spare_lines > 0 or old @spare_lines >= run.lines(@columns)) {
    @follows(start.with_run(run, @columns, predecessors), 0, 1)
  }

  var rest = Run { ..run, people: [] }, staying = run.people.size
  spec width = run.columns(@columns)
  for at, person in run.people {
    invariant @columns == old @columns and @spare_lines <= old @spare_lines
    invariant rest.size == run.size and rest.is_line_alone == run.is_line_alone
    invariant if run.is_line_alone { rest.people == run.people[..at] }
    invariant has_same_runs(@runs, old @runs)
    invariant staying == rest.people.size + run.people.size - at
    invariant headcount(@runs) + rest.people.size == headcount(old @runs) + at
    invariant every other: Size {
      times_in(@runs, other) + rest.people.count(each => each == other)
        == times_in(old @runs, other) + run.people[..at].count(each => each == other)
    }

    invariant lines_in(@runs, @columns) == lines_in(old @runs, @columns)
    invariant staying.ceil_div(width) == run.lines(@columns) - (old @spare_lines - @spare_lines)
    invariant if (old self).follows(start, 0, 1)
        and (@spare_lines > 0 or old @spare_lines >= run.lines(@columns)) {
      @follows(
        start.with_people(run.people[..at], run.is_line_alone, @columns, predecessors),
        rest.people.size,
        width,
      )
    }

    spec packed = start.with_people(run.people[..at], run.is_line_alone, @columns, predecessors)
    prove identical(
      start.with_people(run.people[..at + 1], run.is_line_alone, @columns, predecessors),
      packed.with_person(person, run.is_line_alone, @columns, predecessors.get(person) else []),
    )
    proof one_more(staying - 1, width)
    proof one_more(rest.people.size, width)
    saves_line = (staying - 1) % @columns == 0
    may_move = not run.is_line_alone and not (saves_line and @spare_lines == 0)
    if may_move and @move_up(person, predecessors[person], proof_only(packed)) {
      staying -= 1
      if saves_line { @spare_lines -= 1 }
    } else {
      rest.people.push(person)
      @run_of[person] = @runs.size
    }
  }

  if rest.has_space(@columns) { @open.push(@runs.size) }
  @runs.push(rest)
}

// Returns false if every space is ahead of one of their predecessors.
fn Filler.move_up(
  edit self,
  person: Size,
  predecessors: [Size],
  packed: ProofOnly<Packing>,
) -> Bool {
  claim result or identical(self, old self)
  claim @columns == old @columns and @spare_lines == old @spare_lines
  claim has_same_runs(@runs, old @runs)
  claim headcount(@runs) == headcount(old @runs) + Int(result)
  claim every other: Size {
    times_in(@runs, other) == times_in(old @runs, other) + Int(result and other == person)
  }

  claim lines_in(@runs, @columns) == lines_in(old @runs, @columns)
  claim if (old self).has_places_of(packed) {
    result == (packed.first_space(predecessors, @runs.size) < @runs.size)
      and if result {
        @has_places_of(packed.with_person(person, false, @columns, predecessors))
      }
  }

  earliest = predecessors.map(predecessor => @run_of[predecessor]).max() else 0
  next = @open.partition_point(each => each < earliest)
  prove every run in @runs {
    (spaces_in(run.people.size, run.columns(@columns)) > 0) == run.has_space(@columns)
  } by {
    one_more(run.people.size, run.columns(@columns))
  }

  prove if @has_places_of(packed) {
    every at in 0..@runs.size {
      packed.has_space_for(predecessors, at) == (at >= earliest and @runs[at].has_space(@columns))
    }
  }

  prove every at in @open { at < earliest or (next < @open.size and at >= @open[next]) }
  prove if @has_places_of(packed) {
    packed.first_space(predecessors, @runs.size) == (@open.get(next) else @runs.size)
  }

  target = @open.get(next) else return false

  proof one_more(@runs[target].people.size, @columns)
  @runs[target].people.push(person)
  @run_of[person] = target
  if not @runs[target].has_space(@columns) { _ = @open.remove(next) }
  true
}
