// Sets the people who have seats in rows, under their headings.

import ./production { Production }
import ./roll { Layout, Roll }
import ./running_order { Run }
import ./schedule { Heading, Name, Row, UntimedLine }
import ./timing { Positive }

// `layouts` has one for each section.
pub fn typeset(roll: Roll, layouts: [Layout]) -> List<UntimedLine> {
  var lines = List<UntimedLine>()
  for section in roll.order.sections { add_section(edit lines, roll, section, layouts[section]) }
  lines
}

fn add_section(edit lines: List<UntimedLine>, roll: Roll, section: Size, layout: Layout) {
  if roll.line_counts[section] == 0 { return }

  production = roll.order.production
  style = production.plan.style
  heading = Heading { title: production.plan.sections[section].name }
  lines.push(UntimedLine {
    content: :section(heading),
    gap: style.section_gap,
    size: style.section_size,
  })

  for at, role in roll.order.roles[section] {
    add_role(edit lines, production, role, layout.roles[at], layout.columns)
  }
}

fn add_role(
  edit lines: List<UntimedLine>,
  production: Production,
  role: Size,
  runs: [Run],
  columns: Positive,
) {
  if runs.all(run => run.people.is_empty()) { return }

  style = production.plan.style
  heading = Heading { title: production.roles[role].title }
  lines.push(UntimedLine { content: :role(heading), gap: style.role_gap, size: style.role_size })
  for run in runs { add_run(edit lines, production, run, columns) }
}

fn add_run(edit lines: List<UntimedLine>, production: Production, run: Run, columns: Positive) {
  for people in run.people.chunks(run.columns(columns)) {
    names = people.map(person => name_of(production, person, run.size))
    row = Row { columns: run.columns(columns), names }
    lines.push(UntimedLine {
      content: :names(row),
      gap: production.plan.style.name_gap,
      size: run.size,
    })
  }
}

pub fn name_of(production: Production, at: Size, size: Positive) -> Name {
  claim result.is_among(production.people)

  person = production.people[at]
  Name { id: person.id, name: person.name, role: person.role, section: person.section, size }
}
