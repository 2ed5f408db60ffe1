// For claims only: what has to be true of the roll's headings and rows, whatever their timing.

import ./plan { Plan }
import ./schedule { Content, Name, Row, Titled }

pub spec fn names_in(contents: [Content]) -> [Name] {
  contents.flat_map(content => content.shown())
}

// A section's lines of names. Headings and cards don't count.
pub spec fn lines_for(contents: [Content], section: Str) -> Int {
  contents.count(content => any name in content.shown() { name.section == section })
}

pub spec fn keeps_allowances(contents: [Content], plan: Plan) -> Bool {
  every section in plan.sections {
    if section.allowance is some(most) { lines_for(contents, section.name) <= most }
  }
}

pub spec fn has_permitted_rows(contents: [Content], plan: Plan) -> Bool {
  every content in contents {
    if content is :names(row) { is_permitted(row, plan) }
  }
}

// The row has columns that its section permits, or is a line alone for someone with a promise that
// can give them one. It has a name, and no more names than columns.
pub spec fn is_permitted(row: Row, plan: Plan) -> Bool {
  1 <= row.names.size <= row.columns and every name in row.names {
    (any section in plan.sections {
      section.name == name.section and section.columns.has(row.columns)
    })
      or (row.columns == 1
        and any promise in plan.promises { promise.may_give_line_alone(name.id) })
  }
}

pub spec fn are_under_own_headings(contents: [Content]) -> Bool {
  every at, content in contents {
    every name in content.shown() { is_headed(contents[..at], name.section, name.role) }
  }
}

// The latest headings are this section's, and then this role's. Until another role's heading, the
// section's does for a role of the same name.
pub spec fn is_headed(contents: [Content], section: Str, role: Str) -> Bool {
  latest_section(contents) is some(of_section)
    and of_section.title == section
    and (latest_role(contents) else of_section).title == role
}

// Some names are under this section's heading with no role's heading in between.
pub spec fn omits_role_heading(contents: [Content], section: Str) -> Bool {
  any at, content in contents {
    content is :names(_)
      and latest_section(contents[..at]) is some(heading)
      and heading.title == section
      and latest_role(contents[..at]) is none
  }
}

pub spec fn repeats_no_heading(contents: [Content]) -> Bool {
  every at in 1..contents.size {
    if heading_of(contents[at]) is some(heading) { heading_of(contents[at - 1]) != heading }
  }
}

pub spec fn heading_of(content: Content) -> Titled? {
  if content is :section(heading) | :role(heading) { heading } else { none }
}

// A notice ends the section before it, so no name comes between a notice and the next heading.
pub spec fn latest_section(contents: [Content]) -> Titled? {
  last = contents.last() else return none
  match last {
    :section(heading) => heading
    :block(_) | :logo(_) => none
    :role(_) | :names(_) => latest_section(contents[..contents.size - 1])
  }
}

// A section's heading or a notice ends the role before it.
pub spec fn latest_role(contents: [Content]) -> Titled? {
  last = contents.last() else return none
  match last {
    :section(_) | :block(_) | :logo(_) => none
    :role(heading) => heading
    :names(_) => latest_role(contents[..contents.size - 1])
  }
}
