// Sets the people who have seats in rows, under their headings, with the logos and blocks in their
// places. The claims on `typeset` describe the finished lines, and those on its helpers lead up to
// them.

part proofs/typeset

import ./landmarks { Landmark, blocks_after, landmarks_for, landmarks_in }
import ./listing {
  are_under_own_headings, has_permitted_rows, heading_of, is_headed, is_permitted, latest_role,
  latest_section, lines_for, names_in, omits_role_heading, repeats_no_heading,
}
import ./order { sum_differs_once, sum_in_any_order }
import ./placement { are_notices }
import ./production { Production }
import ./role_headings { unheaded_namesake }
import ./roll { Layout, Roll, growth, no_seats_without_lines, someone_is_seated }
import ./running_order { Run, headcount, lines_in, times_in }
import ./schedule { Name, Row, Titled, UntimedLine, contents_of, height_of }
import ./spaces { has_same_runs }
import ./tighten { is_usable }
import ./timing { Positive }

// Each name is a submitted person's, under their own headings, in a row that's permitted and as
// tall as their type. No heading is there twice running.
pub spec fn is_well_set(lines: [UntimedLine], production: Production) -> Bool {
  (every line in lines {
    every name in line.content.shown() {
      name.is_among(production.people) and name.size == line.size
    }
  })
    and are_under_own_headings(contents_of(lines))
    and repeats_no_heading(contents_of(lines))
    and has_permitted_rows(contents_of(lines), production.plan)
}

pub spec fn times_shown(lines: [UntimedLine], id: Str) -> Int {
  names_in(contents_of(lines)).count(name => name.id == id)
}

// `layouts` has one for each section.
pub fn typeset(roll: Roll, layouts: [Layout]) -> List<UntimedLine> {
  proved require roll.is_settled()
  proved require layouts.size == roll.line_counts.size
    and every at, layout in layouts { is_usable(roll, at, layout) }
  spec production = roll.order.production
  claim height_of(result) == roll.height_in(layouts) + production.notices.block_height
  claim is_well_set(result, production)
  claim every at, person in production.people {
    times_shown(result, person.id) == Int(roll.is_seated[at])
  }

  claim every at, section in production.plan.sections {
    lines_for(contents_of(result), section.name) == layouts[at].lines
  }

  claim every at, section in production.plan.sections {
    if roll.omits_heading(at) { omits_role_heading(contents_of(result), section.name) }
  }

  spec has_names = layouts.map(layout => layout.lines > 0)
  claim landmarks_in(result)
    == landmarks_for(production.plan, roll.order.sections, has_names)
      + blocks_after(production.plan.notices, none)

  var lines = List<UntimedLine>()
  (sections, notices) = (roll.order.sections, roll.order.production.notices)
  for at, section in sections {
    invariant height_of(lines)
      == sections[..at].sum(each => roll.counts().section_height(roll.order, each))
        + sections[..at].sum(each => if layouts.get(each) is some(layout) {
          roll.excess(each, layout)
        } else {
          0
        })
        + sections[..at].sum(each => height_of(notices.blocks.get(each) else []))

    invariant is_well_set(lines, production) and bare_heading(lines) is none
    invariant every index, person in production.people {
      times_shown(lines, person.id)
        == if roll.is_seated[index] {
          sections[..at].count(each => each == production.section_of(index))
        } else {
          0
        }
    }

    invariant every index, listed in production.plan.sections {
      lines_for(contents_of(lines), listed.name)
        == sections[..at].count(each => each == index) * layouts[index].lines
    }

    invariant every index, listed in production.plan.sections {
      if sections[..at].has(index) and roll.omits_heading(index) {
        omits_role_heading(contents_of(lines), listed.name)
      }
    }

    invariant landmarks_in(lines) == landmarks_for(production.plan, sections[..at], has_names)

    proof has_lines_if_counted(roll, section, layouts[section])
    add_section(edit lines, roll, section, layouts[section])
    if roll.line_counts[section] > 0 {
      add_notices(edit lines, roll.order.production, notices.logos[section])
    }

    add_notices(edit lines, roll.order.production, notices.blocks[section])
  }

  proof sum_in_any_order(
    sections,
    layouts.size,
    each => height_of(notices.blocks.get(each) else []),
  )
  prove range_list(0, layouts.size).sum(each => height_of(notices.blocks.get(each) else []))
    == notices.blocks.sum(blocks => height_of(blocks))
  add_notices(edit lines, roll.order.production, notices.last_blocks)
  lines
}

fn add_notices(edit lines: List<UntimedLine>, production: Production, notices: [UntimedLine]) {
  proved require are_notices(notices) and is_well_set(lines, production)
  claim height_of(lines) == height_of(old lines) + height_of(notices)
  claim is_well_set(lines, production)
  claim if bare_heading(old lines) is none { bare_heading(lines) is none }
  claim names_in(contents_of(lines)) == names_in(contents_of(old lines))
  claim adds_lines(lines, old lines, production, 0, 0)
  claim landmarks_in(lines) == landmarks_in(old lines) + landmarks_in(notices)

  for notice in notices {
    invariant is_well_set(lines, production) and adds_lines(lines, old lines, production, 0, 0)
    invariant names_in(contents_of(lines)) == names_in(contents_of(old lines))

    add_line(edit lines, production, notice)
  }
}

fn add_section(edit lines: List<UntimedLine>, roll: Roll, section: Size, layout: Layout) {
  proved require is_usable(roll, section, layout) and is_well_set(lines, roll.order.production)
  proved require roll.is_settled() and bare_heading(lines) is none
  claim height_of(lines)
    == height_of(old lines)
      + roll.counts().section_height(roll.order, section)
      + roll.excess(section, layout)
      - if roll.line_counts[section] > 0 { roll.order.production.logo_height(section) } else { 0 }
  claim is_well_set(lines, roll.order.production) and bare_heading(lines) is none
  claim every at, person in roll.order.production.people {
    times_shown(lines, person.id)
      == times_shown(old lines, person.id)
        + Int(roll.is_seated[at] and roll.order.production.section_of(at) == section)
  }

  claim adds_lines(lines, old lines, roll.order.production, section, layout.lines)
  spec plan = roll.order.production.plan
  claim if roll.omits_heading(section) {
    omits_role_heading(contents_of(lines), plan.sections[section].name)
  }

  claim landmarks_in(lines)
    == landmarks_in(old lines)
      + if roll.line_counts[section] > 0 {
        [
          Landmark {
            content: :section(Titled { title: plan.sections[section].name }),
            size: plan.style.section_size,
          },
        ]
      } else {
        []
      }

  production = roll.order.production
  style = production.plan.style
  if roll.line_counts[section] > 0 {
    heading = Titled { title: production.plan.sections[section].name }
    add_line(edit lines, production, UntimedLine {
      content: :section(heading),
      gap: style.section_gap,
      size: style.section_size,
    })
  }

  spec headed = lines
  (roles, unheaded) = (roll.order.roles[section], unheaded_namesake(roll, section))
  for at, role in roles {
    invariant height_of(lines)
      == height_of(headed)
        + layout.roles[..at].sum(runs => lines_in(runs, layout.columns)) * production.line_height(
          section
        )
        + roles[..at].sum(each => shown_overhead(roll, section, each))
    invariant if roll.line_counts[section] > 0
        and every done in roles[..at] { not roll.has_lines(done) } {
      latest_role(contents_of(lines)) is none and bare_heading(lines) == bare_heading(headed)
    } else {
      bare_heading(lines) is none
    }

    invariant if unheaded is some(first) and roles[..at].has(first) and roll.has_lines(first) {
      omits_role_heading(contents_of(lines), plan.sections[section].name)
    }

    invariant is_well_set(lines, production)
    invariant latest_section(contents_of(lines)) == latest_section(contents_of(headed))
    invariant landmarks_in(lines) == landmarks_in(headed)
    invariant every index, person in production.people {
      times_shown(lines, person.id)
        == times_shown(old lines, person.id)
          + if roll.is_seated[index] {
            roles[..at].count(each => each == production.role_of[index])
          } else {
            0
          }
    }

    invariant adds_lines(
      lines,
      old lines,
      production,
      section,
      layout.roles[..at].sum(runs => lines_in(runs, layout.columns)),
    )

    proof fits_its_role(roll, section, layout, at)
    proof has_its_people(roll, section, layout, at)
    proof role_has_lines_if_counted(roll, section, layout, at)
    proof is_unheaded_if_first(roll, section, at)
    if roll.has_lines(role) and role != unheaded {
      heading = Titled { title: production.roles[role].title }
      add_line(edit lines, production, UntimedLine {
        content: :role(heading),
        gap: style.role_gap,
        size: style.role_size,
      })
    }

    add_runs(edit lines, production, role, layout.roles[at], layout.columns)
    proof ends_without_role_heading(lines)
  }

  proof no_seats_without_lines(roll, section, roll.tightest[section])
  prove if roll.line_counts[section] > 0 {
    any role in roles { roll.has_lines(role) }
  }

  proof overheads_add_up(roll, section)
  prove every index, role in production.role_of {
    roles.count(each => each == role) == Int(production.section_of(index) == section)
  }
}

fn add_runs(
  edit lines: List<UntimedLine>,
  production: Production,
  role: Size,
  runs: [Run],
  columns: Positive,
) {
  proved require role < production.roles.size and is_well_set(lines, production)
  spec section = production.roles[role].section
  proved require every run in runs {
    run.is_line_alone or run.size == production.type_size(section)
  }

  proved require every run in runs {
    belongs(run, production, role, columns)
      and (run.people.is_empty() or is_under(lines, production, role))
  }

  claim height_of(lines)
    == height_of(old lines)
      + lines_in(runs, columns) * production.line_height(section)
      + growth(runs, production.type_size(section))
  claim is_well_set(lines, production) and has_same_headings(lines, old lines)
  claim every at, person in production.people {
    times_shown(lines, person.id) == times_shown(old lines, person.id) + times_in(runs, at)
  }

  claim adds_lines(lines, old lines, production, section, lines_in(runs, columns))
  claim bare_heading(lines)
    == if lines_in(runs, columns) > 0 { none } else { bare_heading(old lines) }

  for at, run in runs {
    invariant height_of(lines)
      == height_of(old lines)
        + lines_in(runs[..at], columns) * production.line_height(section)
        + growth(runs[..at], production.type_size(section))
    invariant is_well_set(lines, production) and has_same_headings(lines, old lines)
    invariant bare_heading(lines)
      == if lines_in(runs[..at], columns) > 0 { none } else { bare_heading(old lines) }

    add_rows(edit lines, production, proof_only(role), run, columns)
  }
}

fn add_rows(
  edit lines: List<UntimedLine>,
  production: Production,
  role: ProofOnly<Size>,
  run: Run,
  columns: Positive,
) {
  proved require role < production.roles.size and is_well_set(lines, production)
  proved require belongs(run, production, role, columns)
    and (run.people.is_empty() or is_under(lines, production, role))
  spec section = production.roles[role].section
  claim height_of(lines)
    == height_of(old lines) + run.lines(columns) * (production.plan.style.name_gap + run.size)
  claim is_well_set(lines, production) and has_same_headings(lines, old lines)
  claim every at, person in production.people {
    times_shown(lines, person.id)
      == times_shown(old lines, person.id) + run.people.count(each => each == at)
  }

  claim adds_lines(lines, old lines, production, section, run.lines(columns))
  claim bare_heading(lines) == if run.lines(columns) > 0 { none } else { bare_heading(old lines) }

  width = run.columns(columns)
  for at in 0..run.lines(columns) {
    invariant height_of(lines)
      == height_of(old lines) + at * (production.plan.style.name_gap + run.size)
    invariant is_well_set(lines, production) and has_same_headings(lines, old lines)
    invariant every index, person in production.people {
      times_shown(lines, person.id)
        == times_shown(old lines, person.id)
          + run.people[..min(at * width, run.people.size)].count(each => each == index)
    }

    invariant adds_lines(lines, old lines, production, section, at)
    invariant bare_heading(lines) == if at > 0 { none } else { bare_heading(old lines) }

    prove at * width < run.people.size
    people = run.people[at * width..].first_items(width)
    prove run.people[..min((at + 1) * width, run.people.size)] == run.people[..at * width] + people
    row = row_of(production, role, Run { ..run, people }, columns)
    add_line(edit lines, production, UntimedLine {
      content: :names(row),
      gap: production.plan.style.name_gap,
      size: run.size,
    })
  }
}

// `run` has one line's people.
fn row_of(production: Production, role: ProofOnly<Size>, run: Run, columns: Positive) -> Row {
  proved require role < production.roles.size and belongs(run, production, role, columns)
  proved require 1 <= run.people.size <= run.columns(columns)
  claim is_permitted(result, production.plan)
  claim every name in result.names {
    name.is_among(production.people)
      and name.size == run.size
      and name.role == production.roles[role].title
      and name.section == production.plan.sections[production.roles[role].section].name
  }

  claim every at, person in production.people {
    result.names.count(name => name.id == person.id) == run.people.count(each => each == at)
  }

  Row {
    columns: run.columns(columns),
    names: run.people.map(person => name_of(production, person, run.size)),
  }
}

fn add_line(edit lines: List<UntimedLine>, production: Production, take line: UntimedLine) {
  proved require is_well_set(lines, production)
  proved require if heading_of(line.content) is some(heading) { bare_heading(lines) != heading }
  proved require if line.content is :names(row) {
    is_permitted(row, production.plan) and every name in row.names {
      name.is_among(production.people)
        and name.size == line.size
        and is_headed(contents_of(lines), name.section, name.role)
    }
  }

  claim identical(lines, old lines + [old line]) and is_well_set(lines, production)
  claim identical(contents_of(lines), contents_of(old lines) + [old line.content])

  lines.push(line)
}

pub fn name_of(production: Production, at: Size, size: Positive) -> Name {
  claim result.is_among(production.people)

  person = production.people[at]
  Name { id: person.id, name: person.name, role: person.role, section: person.section, size }
}
