// Where each person would stand in the roll, whether or not they'll get a seat.

import ./causes { largest_type }
import ./order { is_each_once, is_there_once }
import ./production { Production }
import ./timing { Positive }

// People of one role who are next to each other in the running order, and share lines, or one
// person who has a line alone.
pub data Run { size: Positive, people: List<Size>, is_line_alone: Bool = false }

pub fn Run.columns(self, of_section: Positive) -> Positive {
  if @is_line_alone { 1 } else { of_section }
}

pub fn Run.has_space(self, columns: Positive) -> Bool { @people.size % @columns(columns) != 0 }

pub fn Run.lines(self, columns: Positive) -> Size { @people.size.ceil_div(@columns(columns)) }

// The run without those who have no seat.
pub spec fn Run.with_only(self, is_seated: [Bool]) -> Run {
  Run { ..self, people: @people.filter(person => is_seated.get(person) == true) }
}

pub fn count_lines(runs: [Run], columns: Positive) -> Int {
  claim result == lines_in(runs, columns)

  runs.sum(run => run.lines(columns))
}

pub spec fn lines_in(runs: [Run], columns: Positive) -> Int { runs.sum(run => run.lines(columns)) }

pub spec fn times_in(runs: [Run], person: Size) -> Int {
  runs.sum(run => run.people.count(each => each == person))
}

pub spec fn headcount(runs: [Run]) -> Int { runs.sum(run => run.people.size) }

// The runs are as they stand before any spaces are filled.
pub type RunningOrder {
  pub readonly production: read Production,
  pub readonly sections: List<Size>,
  pub readonly roles: List<List<Size>>,  // for each section
  pub readonly runs: List<List<Run>>,    // for each role
  pub readonly run_of: List<Size?>,      // for each person, among their role's
}
  // Each section is there once, and each role once, in its own section.
  claim is_each_once(@sections, @production.plan.sections.size)
  claim @roles.size == @production.plan.sections.size and every section, roles in @roles {
    every role in roles {
      role < @production.roles.size and @production.roles[role].section == section
    }
  }
  claim every at, role in @production.roles {
    @roles.get(role.section) is some(roles) and roles.count(each => each == at) == 1
  }
  // A person is in one run at most, which is in their own role.
  claim @runs.size == @production.roles.size and @run_of.size == @production.people.size
  claim every role, runs in @runs {
    every at, run in runs {
      every person in run.people {
        person < @run_of.size and @production.role_of.get(person) == role and @run_of[person] == at
      }
    }
  }
  claim every person, role in @production.role_of {
    if @run_of.get(person) is some(some(at)) {
      @runs.get(role) is some(runs)
        and at < runs.size
        and runs[at].people.count(each => each == person) == 1
    }
  }
  // A line alone comes from a promise, and shared lines are in their section's type.
  claim every role, runs in @runs {
    every run in runs {
      if run.is_line_alone {
        run.size >= @production.type_size(@production.roles[role].section)
          and every person in run.people { @production.may_have_line_alone(person) }
      } else {
        run.size == @production.type_size(@production.roles[role].section)
      }
    }
  }
  claim every runs in @runs {
    every run in runs { run.size <= largest_type(@production.plan) }
  }

pub spec fn RunningOrder.roles_in(self, section: Int) -> [Size] { @roles.get(section) else [] }

pub spec fn RunningOrder.seated(self, role: Int, is_seated: [Bool]) -> [Run] {
  (@runs.get(role) else []).map(run => run.with_only(is_seated))
}

// Has the sections and roles in the given orders, and no people yet.
pub fn RunningOrder.new(
  production: Production,
  take sections: List<Size>,
  roles: [Size],
) -> RunningOrder {
  proved require is_each_once(sections, production.plan.sections.size)
  proved require is_each_once(roles, production.roles.size)
  claim identical(result.production, production) and every at in result.run_of { at is none }

  var by_section = List.filled(production.plan.sections.size, List<Size>())
  for done, role in roles {
    invariant by_section.size == production.plan.sections.size
    invariant every section, listed in by_section {
      listed == roles[..done].filter(each => production.roles[each].section == section)
    }

    by_section[production.roles[role].section].push(role)
  }

  RunningOrder {
    production,
    sections,
    roles: by_section,
    runs: List.filled(production.roles.size, List<Run>()),
    run_of: List<Size?>.filled(production.people.size, none),
  }
}

// The roles that are ahead of a section's namesake, for claims, with a value for any section.
pub spec fn RunningOrder.roles_ahead(self, section: Int) -> [Size] {
  some(some(namesake)) = @production.namesakes.get(section) else return []
  roles = @roles_in(section)
  roles[..roles.find(namesake) else 0]
}

// The most lines that filling spaces saves a role: one for each run of shared lines after its
// first.
pub fn RunningOrder.most_saved_by_filling(self, role: Size) -> Int {
  max(@runs[role].count(run => not run.is_line_alone) - 1, 0)
}

pub fn RunningOrder.all_roles(self) -> List<Size> {
  claim every role in 0..@runs.size { result.has(role) }

  var all = List<Size>()
  for at, section in @sections {
    invariant every done in 0..at {
      every role in @roles[@sections[done]] { all.has(role) }
    }

    all.extend(@roles[section])
  }

  prove every role in @production.roles {
    @sections.count(each => each == role.section) == 1 and @sections.has(role.section)
  } by {
    is_there_once(@sections, @production.plan.sections.size, role.section)
  }

  all
}

// Puts someone at the end of their role, in its last run if they can share its lines.
pub fn RunningOrder.add(edit self, person: Size, size: Positive, is_line_alone: Bool) {
  proved require person < @run_of.size and @run_of[person] is none
  proved require size <= largest_type(@production.plan)
  proved require if is_line_alone {
    @production.may_have_line_alone(person)
      and size >= @production.type_size(@production.section_of(person))
  } else {
    size == @production.type_size(@production.section_of(person))
  }

  claim identical(@production, old @production)
  claim every other, at in @run_of {
    if other == person { at is not none } else { at == (old @run_of)[other] }
  }

  edit runs = @runs[@production.role_of[person]]
  if not is_line_alone and runs.last() is some(last) and not last.is_line_alone {
    runs[runs.size - 1].people.push(person)
  } else {
    runs.push(Run { size, people: [person], is_line_alone })
  }

  @run_of[person] = runs.size - 1
}
