// Decides which promises can be kept, and reserves their cards and seats. Where promises can't all
// be kept, one that's listed earlier wins.

import ./arrange { Arrangement, are_the_rest, arrange }
import ./causes { ample_height, has_grounds }
import ./obstacle { Obstacle, Refusal }
import ./production { Production }
import ./relief { CardPromise, helpful_cards, promised_cards }
import ./roll { Roll }
import ./schedule { UntimedCard, frames_of }

pub data Reservation { cards: List<UntimedCard>, roll: Roll }

// Everyone has a card or a place in the roll, and the roll's room is the time that the cards leave.
pub spec fn Reservation.is_for(self, production: Production) -> Bool {
  timing = production.plan.timing
  card_frames = frames_of(@cards)
  identical(@roll.order.production, production)
    and are_the_rest(@cards, @roll.order)
    and @roll.is_settled()
    and card_frames <= timing.frames
    and @roll.room == timing.room(card_frames)
}

// Who fills the lines that a section was promised. Weeks are fairer, but every role that they bring
// in takes a heading, so they may not fit where the fewest headings would. To save a heading,
// `fewest_headings` may also hold lines: keep those that filling spaces would otherwise save.
type Filling = by_weeks | fewest_headings

// Returns the promises that have to give way, by their positions in the plan's list.
pub fn find_refusals(production: Production) -> Map<Size, Refusal> {
  claim every _, refusal in result {
    has_grounds(refusal.reason, production.plan, production.people)
  }

  all = List<Size>.filled_by(production.plan.promises.size, at => at)
  if refusal_of(production, all) is none { return Map() }

  // The refused ones are tried again beside all of the rest. That gives each its reason, and keeps
  // any whose way was cleared by something other than a card.
  var accepted = accept_in_order(production)
  loop {
    var refusals = Map<Size, Refusal>()
    count = accepted.size
    for next in all {
      if accepted.has(next) { continue }
      trial = with_promise(accepted, next)
      if refusal_of(production, trial) is some(refusal) {
        refusals[next] = refusal
      } else {
        accepted = trial
      }
    }

    if accepted.size == count { return refusals }
  }
}

// Accepts each promise that fits beside the earlier ones, if need be with the help of later cards.
fn accept_in_order(production: Production) -> List<Size> {
  cards = promised_cards(production)

  // These always fit together. Any that come after `next` are cards that the others count on.
  var accepted = List<Size>()
  for next in 0..production.plan.promises.size {
    if accepted.has(next) { continue }
    trial = with_promise(accepted, next)
    if trial.last() != next and refusal_of(production, trial) is none {
      accepted = trial
      continue
    }

    var tries_left = max_tries
    so_far = trial.filter(at => at <= next)
    later_cards = cards.filter(card => card.promise > next)
    accepted = fit_with_cards(production, so_far, later_cards, edit tries_left) else continue
  }

  accepted
}

// Each card that might help doubles the search, so it stops at every choice among six.
const max_tries = 64

// Returns the promises with as many of the cards as it took to make them fit.
fn fit_with_cards(
  production: Production,
  promises: [Size],
  cards: [CardPromise],
  edit tries_left: Int,
) -> List<Size>? {
  tries_left -= 1
  refusal = refusal_of(production, promises) else return copy promises

  var untried = copy cards
  for card in helpful_cards(production, promises, refusal, cards) {
    if tries_left == 0 { break }
    untried.retain(other => other != card)
    trial = with_promise(promises, card.promise)
    if fit_with_cards(production, trial, untried, edit tries_left) is some(found) { return found }
  }

  none
}

fn with_promise(promises: [Size], added: Size) -> List<Size> { (promises + [added]).sorted() }

// Reserves what the accepted promises need, and then what can be done for those that
// `find_refusals` returned.
pub fn secure(production: Production, refusals: Map<Size, Refusal>) -> Reservation {
  claim result.is_for(production)

  var accepted = List<Size>.filled_by(production.plan.promises.size, at => at)
  accepted.retain(at => not refusals.has(at))
  var reservation = reserve(production, accepted) catch _ { panic("these promises fitted before") }

  // Each promise of lines in turn is filled by weeks, if the rest still fit.
  var by_weeks = List<Size>()
  for at in accepted {
    if production.plan.promises[at] is not :min_lines(_) { continue }
    trial = with_promise(by_weeks, at)
    reservation = reserve(production, accepted, trial) catch _ { continue }
    by_weeks = trial
  }

  // Holding lines is the last resort.
  for section in 0..production.plan.sections.size {
    fill_held_lines(production, edit reservation.roll, section, reservation.roll.room)
  }

  // Losing a card or a line shouldn't cost someone their credit too, so they come before the
  // policy.
  for at, promise in production.plan.promises {
    if refusals.has(at) and promise.people().first() is some(holder) {
      _ = reservation.roll.seat(production.person_at(holder))
    }
  }

  // Lines that can't all be given are still given as far as they can be.
  for at, promise in production.plan.promises {
    if refusals.has(at) and promise is :min_lines(terms) {
      section = production.section_at(terms.section)
      offer_lines(production, edit reservation.roll, section, terms.lines)
    }
  }

  reservation
}

// Offers seats to a section's people, longest-serving first, until it has so many lines.
fn offer_lines(production: Production, edit roll: Roll, section: Size, lines: Size) {
  claim roll.follows_from(old roll)

  for person in production.members[section] {
    if roll.line_counts[section] >= lines { return }
    _ = roll.seat(person)
  }
}

fn refusal_of(production: Production, promises: [Size]) -> Refusal? {
  claim if result is some(refusal) {
    has_grounds(refusal.reason, production.plan, production.people)
  }

  _ = reserve(production, promises) catch refusal { return refusal }
  none
}

// `by_weeks` are the promises of lines to fill that way. The others take the least room.
fn reserve(production: Production, promises: [Size], by_weeks: [Size] = []) -> Reservation {
  claim if succeeds { result.is_for(production) }
  claim if fails refusal {
    has_grounds(refusal.reason, production.plan, production.people)
  }

  Arrangement { cards, order, rules } = arrange(production, promises)
  timing = production.plan.timing
  card_frames = cards.sum(card => card.frames)
  if card_frames > timing.frames { fail Refusal { reason: :no_room } }

  var roll = Roll.new(order, timing.room(card_frames), rules)
  var promised = List<Size>()
  for at in promises {
    for id in production.plan.promises[at].people() { promised.push(production.person_at(id)) }
  }

  if roll.seat_promised(promised) is some(refusal) { fail refusal }

  // These come last, since the people who were promised a seat count toward their section's lines.
  for at in promises {
    if production.plan.promises[at] is :min_lines(terms) {
      section = production.section_at(terms.section)
      filling: Filling = if by_weeks.has(at) { :by_weeks } else { :fewest_headings }
      queue = queue_for_lines(production, roll, section, filling)
      reserve_lines(
        production,
        edit roll,
        section,
        queue,
        terms.lines,
        may_hold: filling is :fewest_headings,
      )

      // Crediting everyone keeps the promise too, and may take less room.
      fill_held_lines(production, edit roll, section, roll.height)
    }
  }

  Reservation { cards, roll }
}

fn queue_for_lines(
  production: Production,
  roll: Roll,
  section: Size,
  filling: Filling,
) -> List<Size> {
  waiting = production.members[section].filter(person => roll.is_waiting(person))
  if filling is :by_weeks { return waiting }

  // The roles that already have a heading come first, and then the largest.
  var role_sizes = List.filled(production.roles.size, 0)
  for person in waiting { role_sizes[production.role_of[person]] += 1 }
  waiting.sorted_by(person => {
    role = production.role_of[person]
    (not roll.has_heading(role), -role_sizes[role], role)
  })
}

// Seats people from the queue until their section has so many lines, or nobody is left to seat.
// With `may_hold`, it holds the rest of the lines if that saves bringing in a heading.
fn reserve_lines(
  production: Production,
  edit roll: Roll,
  section: Size,
  queue: [Size],
  lines: Size,
  may_hold: Bool,
) {
  claim roll.follows_from(old roll)
  claim if (old roll).is_settled() and fails refusal { roll.is_short_of(refusal.reason) }

  if roll.line_counts[section] < lines { roll.release_lines(section) }

  var obstacle: Obstacle? = none
  for person in queue {
    if roll.line_counts[section] >= lines { return }
    needs_heading = not roll.has_heading(production.role_of[person])
    if may_hold and needs_heading and obstacle is none and roll.hold_lines(section, lines) {
      return
    }

    if roll.seat(person) is some(reason) { obstacle = reason }
  }

  if roll.line_counts[section] < lines and obstacle is some(reason) {
    fail Refusal { reason, section }
  }
}

// Seats more of a section's people in place of its held lines, if the roll stays within
// `max_height`.
fn fill_held_lines(production: Production, edit roll: Roll, section: Size, max_height: Int) {
  claim roll.follows_from(old roll)

  if roll.held_lines[section] == 0 { return }

  var filled = copy roll
  filled.release_lines(section)
  queue = queue_for_lines(production, filled, section, :fewest_headings)
  reserve_lines(
    production,
    edit filled,
    section,
    queue,
    roll.line_counts[section],
    may_hold: false,
  ) catch _ {
    return
  }

  if filled.height <= max_height { roll = filled }
}
