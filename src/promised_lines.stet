// Fills the lines that sections were promised, and offers seats toward those that are in conflict.

import ./award { have_had_turns }
import ./obstacle { Obstacle, Refusal }
import ./production { Production }
import ./promise { MinLines }
import ./role_headings { count_headings, favor_namesake }
import ./roll { Roll }
import ./running_order { count_lines }

pub data PromisedLines { section: Size, lines: Size }

pub fn PromisedLines.new(production: Production, terms: MinLines) -> PromisedLines {
  PromisedLines { section: production.section_at(terms.section), lines: terms.lines }
}

pub fn lines_promised_by(production: Production, promises: [Size]) -> List<PromisedLines> {
  promises.filter_map(at => {
    :min_lines(terms) = production.plan.promises[at] else return none
    PromisedLines.new(production, terms)
  })
}

// Gives each promise's lines in turn to its section's longest-serving people, and passes over
// anyone whose heading would leave too little room to complete them all.
pub fn seat_by_weeks(production: Production, edit roll: Roll, owed: [PromisedLines]) {
  claim roll.follows_from(old roll)

  // The roll only gets fuller, so a heading that didn't fit once never will.
  var passed_roles = Set<Size>()
  for promised in owed {
    for person in production.members[promised.section] {
      if roll.line_counts[promised.section] >= promised.lines { break }
      role = production.role_of[person]
      if not roll.is_waiting(person) or passed_roles.has(role) { continue }

      // In a role that's already there, they take at most a line that's owed anyway.
      if roll.has_lines(role) or can_complete_with(production, roll, owed, person) {
        if roll.seat(person) is not none { panic("there's room for the promised lines") }
      } else {
        passed_roles.add(role)
      }
    }
  }
}

fn can_complete_with(
  production: Production,
  roll: Roll,
  owed: [PromisedLines],
  person: Size,
) -> Bool {
  var trial = copy roll
  if trial.seat(person) is not none { return false }
  complete_lines(production, edit trial, owed) catch _ { return false }
  true
}

// Fills the lines that are still owed in the least room.
pub fn complete_lines(production: Production, edit roll: Roll, owed: [PromisedLines]) {
  claim roll.follows_from(old roll)
  claim if (old roll).is_settled() and fails refusal { roll.is_short_of(refusal.reason) }

  for promised in owed {
    queue = queue_for_lines(production, roll, promised.section, owed)
    reserve_lines(production, edit roll, promised.section, promised.lines, queue, may_hold: true)
    fill_held_lines(production, edit roll, promised.section, queue)
  }
}

// A section's waiting people, in the order that gives it all that it's owed under the fewest
// headings. As a rule, the roles that already have lines come first, and then the largest.
fn queue_for_lines(
  production: Production,
  roll: Roll,
  section: Size,
  owed: [PromisedLines],
) -> List<Size> {
  waiting = production.members[section].filter(person => roll.is_waiting(person))
  var role_sizes = List.filled(production.roles.size, 0)
  for person in waiting { role_sizes[production.role_of[person]] += 1 }
  largest_first = waiting.sorted_by(person => {
    role = production.role_of[person]
    (not roll.has_lines(role), -role_sizes[role], role)
  })

  // A role without a heading is cheaper, but only while the roles ahead of it can be done without.
  namesake_first = favor_namesake(roll, section, largest_first) else return largest_first
  most = owed.filter(promised => promised.section == section).max_by(promised => promised.lines)
    else panic("the section is owed lines")
  is_cheaper =
    headings_needed(roll, most, namesake_first) < headings_needed(roll, most, largest_first)
  if is_cheaper { namesake_first } else { largest_first }
}

// The role headings that a section would have if its promised lines were reserved from this queue.
fn headings_needed(roll: Roll, promised: PromisedLines, queue: [Size]) -> Int {
  (order, columns) = (roll.order, roll.tightest[promised.section])
  var shown = Set.of(order.roles[promised.section].filter(role => roll.has_lines(role)))
  var lines = shown.keys().sum(role => count_lines(order.runs[role], columns))
  for person in queue {
    if lines >= promised.lines { break }
    role = order.production.role_of[person]
    if shown.has(role) { continue }
    shown.add(role)
    lines += count_lines(order.runs[role], columns)
  }

  count_headings(order, promised.section, shown)
}

// Seats people from the queue, until their section has so many lines or nobody is left to seat.
// With `may_hold`, it saves a heading where it can by holding the rest of the lines: keeping those
// that filling spaces would otherwise save.
fn reserve_lines(
  production: Production,
  edit roll: Roll,
  section: Size,
  lines: Size,
  queue: [Size],
  may_hold: Bool,
) {
  claim roll.follows_from(old roll)
  claim if (old roll).is_settled() and fails refusal { roll.is_short_of(refusal.reason) }

  if roll.line_counts[section] < lines { roll.release_lines(section) }

  // A try at holding lines counts the whole section again, so it waits until it might work.
  most_held = roll.most_saved_by_filling(section)
  var obstacle: Obstacle? = none
  for person in queue {
    if roll.line_counts[section] >= lines { return }
    needs_heading = not roll.has_lines(production.role_of[person])
    might_hold = may_hold and obstacle is none and roll.line_counts[section] + most_held >= lines
    if needs_heading and might_hold and roll.hold_lines(section, lines) { return }
    if roll.seat(person) is some(reason) { obstacle = reason }
  }

  if roll.line_counts[section] < lines and obstacle is some(reason) {
    fail Refusal { reason, section }
  }
}

// Crediting everyone keeps a promise of lines too, and may take less room than holding them.
fn fill_held_lines(production: Production, edit roll: Roll, section: Size, queue: [Size]) {
  claim roll.follows_from(old roll)

  if roll.held_lines[section] == 0 { return }

  var filled = copy roll
  filled.release_lines(section)
  lines = roll.line_counts[section]
  reserve_lines(production, edit filled, section, lines, queue, may_hold: false) catch _ { return }
  if filled.height <= roll.height { roll = filled }
}

// The section has its lines, or nobody who's still waiting there would fit.
pub spec fn has_all_it_can(roll: Roll, promised: PromisedLines) -> Bool {
  (roll.line_counts.get(promised.section) is some(lines) and lines >= promised.lines)
    or (roll.order.production.members.get(promised.section) is some(members)
      and have_had_turns(roll, members))
}

// Offers seats to a section's people, longest-serving first, until it has its lines.
pub fn offer_lines(production: Production, edit roll: Roll, promised: PromisedLines) {
  proved require identical(roll.order.production, production) and roll.is_settled()
  claim roll.follows_from(old roll) and has_all_it_can(roll, promised)
  claim roll.is_as_full_as(old roll)

  members = production.members[promised.section]
  for at, person in members {
    invariant have_had_turns(roll, members[..at])

    if roll.line_counts[promised.section] >= promised.lines { return }
    _ = roll.seat(person)
  }
}
