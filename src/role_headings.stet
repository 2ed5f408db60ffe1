// Which role headings the roll shows. Each role that has lines gets one, with one exception.
//
// A section's *namesake* is its role that has the same name, such as Thanks in Thanks. While no
// role ahead of it has lines, it's *unheaded*, since its heading would only repeat the section's.
// Below another role's names it does need its heading, or its people would seem to have that role.
// The claims say that a section *omits a heading* once its unheaded namesake has lines.

import ./production { Production }
import ./roll { Roll }
import ./running_order { RunningOrder }

// The section's namesake, if it has no heading or would get none with its first line.
pub fn unheaded_namesake(roll: Roll, section: Size) -> Size? {
  claim result == roll.counts().unheaded_namesake(roll.order, section)

  unheaded_among(roll.order, section, role => roll.has_lines(role))
}

// The same, if just the roles that pass the test had lines.
fn unheaded_among(order: RunningOrder, section: Size, has_lines: fn(Size) -> Bool) -> Size? {
  if ahead_of_namesake(order, section).any(has_lines) { return none }
  order.production.namesakes[section]
}

// There are none in a section that has no namesake.
fn ahead_of_namesake(order: RunningOrder, section: Size) -> [Size] {
  claim result == order.roles_ahead(section)

  namesake = order.production.namesakes[section] else return []
  roles = order.roles[section]
  roles[..roles.find(namesake) else panic("each role is in its own section")]
}

// How many more headings the roll shows with one more line in this role. A first line that goes
// ahead of the unheaded namesake's names brings back their heading as well as its own.
pub fn headings_added_by_line(roll: Roll, role: Size) -> Size {
  claim result
    == roll.counts().new_headings(roll.order, roll.order.production.roles[role].section, role)

  if roll.has_lines(role) { return 0 }

  section = roll.order.production.roles[role].section
  unheaded = unheaded_namesake(roll, section) else return 1
  if role == unheaded { return 0 }
  if roll.has_lines(unheaded) and ahead_of_namesake(roll.order, section).has(role) { 2 } else { 1 }
}

// The most headings that one role's lines can add to this section, and so save by going.
pub fn most_headings_for_role(production: Production, section: Size) -> Size {
  if production.namesakes[section] is none { 1 } else { 2 }
}

// How many headings a section would show if just these of its roles had lines.
pub fn count_headings(order: RunningOrder, section: Size, roles: Set<Size>) -> Int {
  unheaded = unheaded_among(order, section, role => roles.has(role))
  roles.count(role => role != unheaded)
}

// Reorders a section's waiting people to keep its namesake unheaded for as long as it can be, or
// returns none if there's no unheaded one. Roles that have lines stay first. Then come the
// namesake, the roles behind it, and last those that would bring its heading back.
pub fn favor_namesake(roll: Roll, section: Size, queue: [Size]) -> List<Size>? {
  unheaded = try unheaded_namesake(roll, section)
  ahead = Set.of(ahead_of_namesake(roll.order, section))
  queue.sorted_by(person => {
    role = roll.order.production.role_of[person]
    (not roll.has_lines(role), role != unheaded, ahead.has(role))
  })
}
