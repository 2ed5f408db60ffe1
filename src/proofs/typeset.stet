part of typeset

// The run is of that role's people, in columns that their section permits or on a promised line.
spec fn belongs(run: Run, production: Production, role: Size, columns: Positive) -> Bool {
  production.roles.get(role) is some(heading)
    and production.plan.sections[heading.section].columns.has(columns)
    and every person in run.people {
      production.role_of.get(person) == role
        and if run.is_line_alone { production.may_have_line_alone(person) }
    }
}

spec fn is_under(lines: [UntimedLine], production: Production, role: Size) -> Bool {
  production.roles.get(role) is some(heading)
    and is_headed(contents_of(lines), production.plan.sections[heading.section].name, heading.title)
}

spec fn has_same_headings(lines: [UntimedLine], earlier: [UntimedLine]) -> Bool {
  latest_section(contents_of(lines)) == latest_section(contents_of(earlier))
    and latest_role(contents_of(lines)) == latest_role(contents_of(earlier))
    and landmarks_in(lines) == landmarks_in(earlier)
}

// The last line, if it's a heading that has no names under it yet.
spec fn bare_heading(lines: [UntimedLine]) -> Titled? { heading_of(try contents_of(lines).last()) }

// One section has so many more lines of names, and the others have no more. A role heading that was
// left out still is.
spec fn adds_lines(
  lines: [UntimedLine],
  earlier: [UntimedLine],
  production: Production,
  section: Size,
  added: Int,
) -> Bool {
  every at, listed in production.plan.sections {
    lines_for(contents_of(lines), listed.name)
        == lines_for(contents_of(earlier), listed.name) + if at == section { added } else { 0 }
      and if omits_role_heading(contents_of(earlier), listed.name) {
        omits_role_heading(contents_of(lines), listed.name)
      }
  }
}

// A role's runs in a layout have each of its seated people once, and nobody else.
proof fn has_its_people(roll: Roll, section: Size, layout: Layout, at: Size) {
  require is_usable(roll, section, layout) and at < layout.roles.size

  spec production = roll.order.production
  spec role = roll.order.roles[section][at]
  spec runs = layout.roles[at]
  claim every person, is_seated in roll.is_seated {
    times_in(runs, person) == Int(is_seated and production.role_of[person] == role)
  }

  claim every run in runs { belongs(run, production, role, layout.columns) }
  claim every run in runs {
    run.people.is_empty() or (roll.has_lines(role) and roll.line_counts[section] > 0)
  }

  seated = roll.order.seated(role, roll.is_seated)
  prove every person: Size {
    times_in(runs, person)
      == Int(roll.is_seated.get(person) == true and production.role_of.get(person) == role)
  } by {
    times_seated(roll, role, person)
  }

  prove every index, run in runs {
    every person in run.people { times_in(runs, person) > 0 }
  } by {
    is_counted(runs, index, person)
  }

  prove has_same_runs(runs, seated)
  prove every index, run in runs {
    if run.is_line_alone {
      every person in run.people {
        roll.order.runs[role][index].people.has(person) and production.may_have_line_alone(person)
      }
    }
  }

  no_seats_without_lines(roll, section, layout.columns)
  prove roll.has_lines(role) or headcount(seated) == 0
  prove every run in runs { run.people.size <= headcount(runs) }
}

proof fn is_counted(runs: [Run], at: Size, person: Size) {
  require at < runs.size and runs[at].people.has(person)
  claim times_in(runs, person) > 0
}

proof fn times_seated(roll: Roll, role: Size, person: Size) {
  require role < roll.order.runs.size

  spec is_here =
    roll.is_seated.get(person) == true and roll.order.production.role_of.get(person) == role
  spec seated = roll.order.seated(role, roll.is_seated)
  claim times_in(seated, person) == Int(is_here)

  prove every at, run in seated {
    run.people.count(each => each == person) == Int(is_here and roll.order.run_of[person] == at)
  } by {
    times_kept(roll.order.runs[role][at], roll.is_seated, person)
  }

  if is_here and roll.order.run_of[person] is some(at) {
    prove times_in(seated.without(at), person) == 0
  }
}

proof fn times_kept(run: Run, is_seated: [Bool], person: Size) {
  claim run.with_only(is_seated).people.count(each => each == person)
    == if is_seated.get(person) == true { run.people.count(each => each == person) } else { 0 }
}

// What a layout's runs keep of the running order's.
proof fn fits_its_role(roll: Roll, section: Size, layout: Layout, at: Size) {
  require is_usable(roll, section, layout) and at < layout.roles.size

  spec production = roll.order.production
  spec role = roll.order.roles[section][at]
  spec runs = layout.roles[at]
  spec seated = roll.order.seated(role, roll.is_seated)
  spec size = production.type_size(section)
  claim role < production.roles.size and production.roles[role].section == section
  claim every run in runs { run.is_line_alone or run.size == size }
  claim growth(runs, size) == growth(seated, size)

  prove has_same_runs(runs, seated)
}

// A role has lines in a layout exactly when a settled roll counted some.
proof fn role_has_lines_if_counted(roll: Roll, section: Size, layout: Layout, at: Size) {
  require roll.is_settled() and is_usable(roll, section, layout) and at < layout.roles.size

  spec role = roll.order.roles[section][at]
  claim (lines_in(layout.roles[at], layout.columns) > 0) == roll.has_lines(role)

  has_its_people(roll, section, layout, at)
  if roll.has_lines(role) {
    // A settled roll has no line without a name.
    someone_is_seated(roll, role)
    prove any run in layout.roles[at] { run.people.size > 0 }
  }
}

// A section has lines in a layout exactly when the roll counted some.
pub proof fn has_lines_if_counted(roll: Roll, section: Size, layout: Layout) {
  require is_usable(roll, section, layout)
  claim (layout.lines > 0) == (roll.line_counts[section] > 0)

  if roll.line_counts[section] == 0 {
    prove every at, runs in layout.roles { lines_in(runs, layout.columns) == 0 } by {
      has_its_people(roll, section, layout, at)
    }
  }
}

// A role's heading if that's shown, and the height that its larger type adds to its lines.
spec fn shown_overhead(roll: Roll, section: Size, role: Size) -> Int {
  (order, counts) = (roll.order, roll.counts())
  counts.overhead(order, section, role)
    - if counts.unheaded_namesake(order, section) == role {
      counts.omitted_height(order, section)
    } else {
      0
    }
}

proof fn overheads_add_up(roll: Roll, section: Size) {
  require section < roll.line_counts.size

  spec roles = roll.order.roles[section]
  claim roles.sum(role => shown_overhead(roll, section, role))
    == roles.sum(role => roll.counts().overhead(roll.order, section, role))
      - roll.counts().omitted_height(roll.order, section)

  if roll.counts().unheaded_namesake(roll.order, section) is some(unheaded) {
    sum_differs_once(
      roles,
      unheaded,
      role => shown_overhead(roll, section, role),
      role => roll.counts().overhead(roll.order, section, role),
    )
  }
}

// A role goes without a heading exactly if it has its section's name, and no names are above it.
proof fn is_unheaded_if_first(roll: Roll, section: Size, at: Size) {
  require section < roll.line_counts.size and at < roll.order.roles[section].size

  spec production = roll.order.production
  spec roles = roll.order.roles[section]
  claim (roll.counts().unheaded_namesake(roll.order, section) == roles[at])
    == (production.roles[roles[at]].title == production.plan.sections[section].name
      and every role in roles[..at] { not roll.has_lines(role) })

  prove roles.count(each => each == roles[at]) == 1
}

// If no heading or notice has come since a section's heading, the last line is of names under it.
proof fn ends_without_role_heading(lines: [UntimedLine]) {
  spec contents = contents_of(lines)
  claim if latest_section(contents) is some(heading)
      and latest_role(contents) is none
      and bare_heading(lines) is none {
    omits_role_heading(contents, heading.title)
  }
}
