// Where each person would stand in the roll, whether or not they'll get a seat.

import ./production { Production }
import ./timing { Positive }

// People of one role who are next to each other in the running order, and share lines, or one
// person who has a line alone.
pub data Run { size: Positive, people: List<Size>, is_own_line: Bool = false }

pub fn Run.columns(self, of_section: Positive) -> Positive {
  if @is_own_line { 1 } else { of_section }
}

pub fn Run.has_space(self, columns: Positive) -> Bool { @people.size % @columns(columns) != 0 }

pub fn Run.lines(self, columns: Positive) -> Size { @people.size.ceil_div(@columns(columns)) }

pub fn count_lines(runs: [Run], columns: Positive) -> Int {
  claim result == lines_in(runs, columns)

  runs.sum(run => run.lines(columns))
}

pub spec fn lines_in(runs: [Run], columns: Positive) -> Int { runs.sum(run => run.lines(columns)) }

pub spec fn times_in(runs: [Run], person: Size) -> Int {
  runs.sum(run => run.people.count(each => each == person))
}

pub spec fn headcount(runs: [Run]) -> Int { runs.sum(run => run.people.size) }

// The runs are as they stand before any spaces are filled.
pub type RunningOrder {
  pub readonly production: read Production,
  pub readonly sections: List<Size>,
  pub readonly roles: List<List<Size>>,  // for each section
  pub readonly runs: List<List<Run>>,    // for each role
  pub readonly run_of: List<Size?>,      // for each person, among their role's
}

// Has the sections and roles in the given orders, and no people yet.
pub fn RunningOrder.new(
  production: Production,
  take sections: List<Size>,
  roles: [Size],
) -> RunningOrder {
  var by_section = List.filled(production.plan.sections.size, List<Size>())
  for role in roles { by_section[production.roles[role].section].push(role) }

  RunningOrder {
    production,
    sections,
    roles: by_section,
    runs: List.filled(production.roles.size, List<Run>()),
    run_of: List<Size?>.filled(production.people.size, none),
  }
}

// Puts someone at the end of their role, in its last run if they can share its lines.
pub fn RunningOrder.add(edit self, person: Size, size: Positive, is_own_line: Bool) {
  edit runs = @runs[@production.role_of[person]]
  if not is_own_line and runs.last() is some(last) and not last.is_own_line {
    runs[runs.size - 1].people.push(person)
  } else {
    runs.push(Run { size, people: [person], is_own_line })
  }

  @run_of[person] = runs.size - 1
}
