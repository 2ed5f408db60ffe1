// Fills the empty spaces in shared lines that a promise of order has put ahead of a line alone.

import ./running_order { Run }
import ./timing { Positive }

// Moves each name of a role up to the first space that it may take, which can leave a run empty.
// `leaders` has, for each person, those in their role who were promised a place ahead of them. Each
// line that this saves comes out of `spare_lines`, and once those are gone, a name stays where it
// is if moving it would save another.
pub fn fill_spaces(
  runs: [Run],
  columns: Positive,
  leaders: [List<Size>],
  edit spare_lines: Size,
) -> List<Run> {
  var filler = Filler { columns, spare_lines }
  for run in runs { filler.add(run, leaders) }
  spare_lines = filler.spare_lines
  filler.runs
}

type Filler {
  columns: Positive,
  spare_lines: Size,
  runs: List<Run> = [],
  run_of: Map<Size, Size> = Map(),
  open: List<Size> = [],  // the runs that still have a space, in order
}

fn Filler.add(edit self, run: Run, leaders: [List<Size>]) {
  var rest = Run { ..run, people: [] }, staying = run.people.size
  for person in run.people {
    saves_line = (staying - 1) % @columns == 0
    may_move = not run.is_own_line and not (saves_line and @spare_lines == 0)
    if may_move and @move_up(person, leaders[person]) {
      staying -= 1
      if saves_line { @spare_lines -= 1 }
    } else {
      rest.people.push(person)
      @run_of[person] = @runs.size
    }
  }

  if rest.has_space(@columns) { @open.push(@runs.size) }
  @runs.push(rest)
}

// Returns false if every space is ahead of one of their leaders.
fn Filler.move_up(edit self, person: Size, leaders: [Size]) -> Bool {
  earliest = leaders.map(leader => @run_of[leader]).max() else 0
  next = @open.partition_point(each => each < earliest)
  target = @open.get(next) else return false

  @runs[target].people.push(person)
  @run_of[person] = target
  if not @runs[target].has_space(@columns) { _ = @open.remove(next) }
  true
}
