// Fills the empty spaces in shared lines that a promise of order has put ahead of a line alone.

import ./roll { Run }
import ./timing { Positive }

// Moves each name up to the first space in its role that it may take, which can leave a run empty.
// `leaders` has, for each person, those in their role who were promised a place ahead of them. A
// name also stays where it is if moving it would leave fewer than `min_lines`.
pub fn fill_spaces(
  runs: [Run],
  columns: Positive,
  leaders: [List<Size>],
  min_lines: Size,
) -> List<Run> {
  var lines = runs.sum(run => run.people.size.ceil_div(columns))
  var filled = List<Run>(), run_of = Map<Size, Size>()
  var open = List<Size>()  // this role's earlier runs that still have a space, in order
  for at, run in runs {
    if at > 0 and runs[at - 1].role != run.role { open.clear() }
    filled.push(Run { ..run, people: [] })
    var staying = run.people.size
    for person in run.people {
      earliest = leaders[person].map(leader => run_of[leader]).max() else 0
      next = open.partition_point(each => each < earliest)
      saves_line = (staying - 1) % columns == 0
      moves = not run.is_own_line and next < open.size and not (saves_line and lines <= min_lines)
      target = if moves { open[next] } else { at }
      filled[target].people.push(person)
      run_of[person] = target
      if not moves { continue }

      staying -= 1
      if saves_line { lines -= 1 }
      if not filled[target].has_space(columns) { _ = open.remove(next) }
    }

    if filled[at].has_space(columns) { open.push(at) }
  }

  filled
}
