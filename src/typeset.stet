// Sets the people who have seats in rows, under their headings.

part proofs/typeset

import ./production { Production }
import ./roll { Layout, Roll, growth }
import ./running_order { Run, headcount, lines_in }
import ./schedule { Heading, Name, Row, UntimedLine, height_of }
import ./spaces { has_same_runs }
import ./tighten { is_usable }
import ./timing { Positive }

// `layouts` has one for each section.
pub fn typeset(roll: Roll, layouts: [Layout]) -> List<UntimedLine> {
  proved require layouts.size == roll.line_counts.size
    and every at, layout in layouts { is_usable(roll, at, layout) }
  claim height_of(result) == roll.height_in(layouts)

  var lines = List<UntimedLine>()
  sections = roll.order.sections
  for at, section in sections {
    invariant height_of(lines)
      == sections[..at].sum(each => roll.counts().section_height(roll.order, each))
        + sections[..at].sum(each => if layouts.get(each) is some(layout) {
          roll.excess(each, layout)
        } else {
          0
        })

    add_section(edit lines, roll, section, layouts[section])
  }

  lines
}

fn add_section(edit lines: List<UntimedLine>, roll: Roll, section: Size, layout: Layout) {
  proved require is_usable(roll, section, layout)
  claim height_of(lines)
    == height_of(old lines)
      + roll.counts().section_height(roll.order, section)
      + roll.excess(section, layout)

  production = roll.order.production
  style = production.plan.style
  if roll.line_counts[section] > 0 {
    heading = Heading { title: production.plan.sections[section].name }
    lines.push(UntimedLine {
      content: :section(heading),
      gap: style.section_gap,
      size: style.section_size,
    })
  }

  spec headed = lines
  roles = roll.order.roles[section]
  for at, role in roles {
    invariant height_of(lines)
      == height_of(headed)
        + layout.roles[..at].sum(runs => lines_in(runs, layout.columns)) * production.line_height(
          section
        )
        + roles[..at].sum(each => roll.counts().overhead(roll.order, section, each))

    proof fits_its_role(roll, section, layout, at)
    if roll.has_heading(role) { add_role_heading(edit lines, production, role) }
    add_runs(edit lines, production, role, layout.roles[at], layout.columns)
  }
}

fn add_role_heading(edit lines: List<UntimedLine>, production: Production, role: Size) {
  style = production.plan.style
  heading = Heading { title: production.roles[role].title }
  lines.push(UntimedLine { content: :role(heading), gap: style.role_gap, size: style.role_size })
}

fn add_runs(
  edit lines: List<UntimedLine>,
  production: Production,
  role: Size,
  runs: [Run],
  columns: Positive,
) {
  proved require role < production.roles.size
  spec section = production.roles[role].section
  proved require every run in runs { run.is_own_line or run.size == production.type_size(section) }
  claim height_of(lines)
    == height_of(old lines)
      + lines_in(runs, columns) * production.line_height(section)
      + growth(runs, production.type_size(section))

  for at, run in runs {
    invariant height_of(lines)
      == height_of(old lines)
        + lines_in(runs[..at], columns) * production.line_height(section)
        + growth(runs[..at], production.type_size(section))

    add_rows(edit lines, production, run, columns)
  }
}

fn add_rows(edit lines: List<UntimedLine>, production: Production, run: Run, columns: Positive) {
  claim height_of(lines)
    == height_of(old lines) + run.lines(columns) * (production.plan.style.name_gap + run.size)

  width = run.columns(columns)
  for at in 0..run.lines(columns) {
    invariant height_of(lines)
      == height_of(old lines) + at * (production.plan.style.name_gap + run.size)

    people = run.people[at * width..].first_items(width)
    row = Row { columns: width, names: people.map(person => name_of(production, person, run.size)) }
    lines.push(UntimedLine {
      content: :names(row),
      gap: production.plan.style.name_gap,
      size: run.size,
    })
  }
}

pub fn name_of(production: Production, at: Size, size: Positive) -> Name {
  claim result.is_among(production.people)

  person = production.people[at]
  Name { id: person.id, name: person.name, role: person.role, section: person.section, size }
}
