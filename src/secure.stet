// Decides which promises can be kept, and reserves their cards and seats. Where promises can't all
// be kept, one that's listed earlier wins.

import ./arrange { Arrangement, are_the_rest, arrange }
import ./award { have_had_turns }
import ./causes { ample_height, has_grounds }
import ./obstacle { Obstacle, Refusal }
import ./production { Production }
import ./promise { MinLines }
import ./relief { CardPromise, helpful_cards, promised_cards }
import ./roll { Roll }
import ./running_order { count_lines }
import ./schedule { UntimedCard, frames_of }

pub data Reservation { cards: List<UntimedCard>, roll: Roll }

// Everyone has a card or a place in the roll, and the roll's room is what the cards and the blocks
// leave.
pub spec fn Reservation.is_for(self, production: Production) -> Bool {
  timing = production.plan.timing
  card_frames = production.notices.still_frames + frames_of(@cards)
  identical(@roll.order.production, production)
    and are_the_rest(@cards, @roll.order)
    and @roll.is_settled()
    and card_frames <= timing.frames
    and @roll.room == timing.room(card_frames) - production.notices.block_height
}

// Who fills the lines that a section was promised. The same promises fit either way. Weeks are
// fairer, but take longer to work out, since every role that they bring in takes a heading.
type Filling = by_weeks | fewest_headings

data PromisedLines { section: Size, lines: Size }

fn PromisedLines.new(production: Production, terms: MinLines) -> PromisedLines {
  PromisedLines { section: production.section_at(terms.section), lines: terms.lines }
}

// Returns the promises that have to give way, by their positions in the plan's list.
pub fn find_refusals(production: Production) -> Map<Size, Refusal> {
  claim every _, refusal in result {
    has_grounds(refusal.reason, production.plan, production.people)
  }

  all = List<Size>.filled_by(production.plan.promises.size, at => at)
  if refusal_of(production, all) is none { return Map() }

  // The refused ones are tried again beside all of the rest. That gives each its reason, and keeps
  // any whose way was cleared by something other than a card.
  var accepted = accept_in_order(production)
  loop {
    var refusals = Map<Size, Refusal>()
    count = accepted.size
    for next in all {
      if accepted.has(next) { continue }
      trial = with_promise(accepted, next)
      if refusal_of(production, trial) is some(refusal) {
        refusals[next] = refusal
      } else {
        accepted = trial
      }
    }

    if accepted.size == count { return refusals }
  }
}

// Accepts each promise that fits beside the earlier ones, if need be with the help of later cards.
fn accept_in_order(production: Production) -> List<Size> {
  cards = promised_cards(production)

  // These always fit together. Any that come after `next` are cards that the others count on.
  var accepted = List<Size>()
  for next in 0..production.plan.promises.size {
    if accepted.has(next) { continue }
    trial = with_promise(accepted, next)
    if trial.last() != next and refusal_of(production, trial) is none {
      accepted = trial
      continue
    }

    so_far = trial.filter(at => at <= next)
    later_cards = cards.filter(card => card.promise > next)
    accepted = fit_with_cards(production, so_far, later_cards) else continue
  }

  accepted
}

// Each card that might help doubles the search, so it stops at every choice among six.
const max_tries = 64

// Promises to try together, and the cards that may still be added to them.
data Attempt { promises: List<Size>, cards: List<CardPromise> }

// Returns the promises with as many of the cards as it took to make them fit. Long shots are put
// off, so that they get only the tries that the likely cards leave.
fn fit_with_cards(production: Production, promises: [Size], cards: [CardPromise]) -> List<Size>? {
  var tries_left = max_tries, put_off: List<Attempt> = [Attempt { promises, cards }]
  while tries_left > 0 and put_off.pop() is some(attempt) {
    if try_cards(production, attempt, edit tries_left, edit put_off) is some(found) { return found }
  }

  none
}

fn try_cards(
  production: Production,
  attempt: Attempt,
  edit tries_left: Int,
  edit put_off: List<Attempt>,
) -> List<Size>? {
  tries_left -= 1
  refusal = refusal_of(production, attempt.promises) else return attempt.promises

  helpful = helpful_cards(production, attempt.promises, refusal, attempt.cards)
  var untried = copy attempt.cards
  for at, card in helpful.likely + helpful.long_shots {
    if tries_left == 0 { break }
    untried.retain(other => other != card)
    trial = Attempt { promises: with_promise(attempt.promises, card.promise), cards: untried }
    if at >= helpful.likely.size {
      put_off.push(trial)
    } else if try_cards(production, trial, edit tries_left, edit put_off) is some(found) {
      return found
    }
  }

  none
}

fn with_promise(promises: [Size], added: Size) -> List<Size> { (promises + [added]).sorted() }

// Reserves what the accepted promises need, and then what can be done for those that
// `find_refusals` returned.
pub fn secure(production: Production, refusals: Map<Size, Refusal>) -> Reservation {
  claim result.is_for(production)

  // The policy is left no room that could go to anyone who's named in a conflict.
  claim every at, promise in production.plan.promises {
    if refusals.has(at) {
      every id in promise.people() { has_had_offer(result.roll, id) }
    }
  }

  // Nor any that could go toward lines that are in conflict.
  claim every at, promise in production.plan.promises {
    if refusals.has(at) and promise is :min_lines(terms) {
      has_all_it_can(result.roll, PromisedLines.new(production, terms))
    }
  }

  all = List<Size>.filled_by(production.plan.promises.size, at => at)
  (accepted, refused) = (all.filter(at => not refusals.has(at)), all.filter(at => refusals.has(at)))
  var reservation = reserve(production, accepted, :by_weeks) catch _ {
    panic("these promises fitted before")
  }

  // Losing a card or a line shouldn't cost someone their credit too, so they come before the
  // policy. A comparison also promised that its other person appears.
  offer_credits(production, edit reservation.roll, refused, party: 0)
  offer_credits(production, edit reservation.roll, refused, party: 1)

  // Lines that can't all be given are still given as far as they can be.
  unmet = promised_lines(production, refused)
  for at, promised in unmet {
    invariant every done in unmet[..at] { has_all_it_can(reservation.roll, done) }

    offer_lines(production, edit reservation.roll, promised)
  }

  reservation
}

fn promised_lines(production: Production, promises: [Size]) -> List<PromisedLines> {
  promises.filter_map(at => {
    :min_lines(terms) = production.plan.promises[at] else return none
    PromisedLines.new(production, terms)
  })
}

// Whoever has this id has a card or a seat, or wouldn't fit.
spec fn has_had_offer(roll: Roll, id: Str) -> Bool {
  every at, person in roll.order.production.people {
    if person.id == id { roll.has_had_turn(at) }
  }
}

// Offers a seat to one person from each promise: its holder if `party` is 0, or its other if
// it's 1.
fn offer_credits(production: Production, edit roll: Roll, promises: [Size], party: Size) {
  proved require identical(roll.order.production, production) and roll.is_settled()
  claim roll.follows_from(old roll) and roll.is_as_full_as(old roll)
  claim every at in promises {
    if production.plan.promises.get(at)?.people().get(party) is some(id) { has_had_offer(roll, id) }
  }

  for at in promises {
    id = production.plan.promises[at].people().get(party) else continue
    _ = roll.seat(production.person_at(id))
  }
}

// The section has its lines, or nobody who's still waiting there would fit.
spec fn has_all_it_can(roll: Roll, promised: PromisedLines) -> Bool {
  (roll.line_counts.get(promised.section) is some(lines) and lines >= promised.lines)
    or (roll.order.production.members.get(promised.section) is some(members)
      and have_had_turns(roll, members))
}

// Offers seats to a section's people, longest-serving first, until it has its lines.
fn offer_lines(production: Production, edit roll: Roll, promised: PromisedLines) {
  proved require identical(roll.order.production, production) and roll.is_settled()
  claim roll.follows_from(old roll) and has_all_it_can(roll, promised)
  claim roll.is_as_full_as(old roll)

  members = production.members[promised.section]
  for at, person in members {
    invariant have_had_turns(roll, members[..at])

    if roll.line_counts[promised.section] >= promised.lines { return }
    _ = roll.seat(person)
  }
}

pub fn refusal_of(production: Production, promises: [Size]) -> Refusal? {
  claim if result is some(refusal) {
    has_grounds(refusal.reason, production.plan, production.people)
  }

  _ = reserve(production, promises, :fewest_headings) catch refusal { return refusal }
  none
}

fn reserve(production: Production, promises: [Size], filling: Filling) -> Reservation {
  claim if succeeds { result.is_for(production) }
  claim if fails refusal {
    has_grounds(refusal.reason, production.plan, production.people)
  }

  Arrangement { cards, order, rules } = arrange(production, promises)
  timing = production.plan.timing
  card_frames = production.notices.still_frames + cards.sum(card => card.frames)
  if card_frames > timing.frames { fail Refusal { reason: :no_room } }

  room = timing.room(card_frames) - production.notices.block_height
  if room < 0 { fail Refusal { reason: :no_room } }

  var roll = Roll.new(order, room, rules)
  var promised = List<Size>()
  for at in promises {
    for id in production.plan.promises[at].people() { promised.push(production.person_at(id)) }
  }

  if roll.seat_promised(promised) is some(refusal) { fail refusal }

  // These come last, since the people who were promised a seat count toward their section's lines.
  owed = promised_lines(production, promises)
  if filling is :by_weeks { seat_by_weeks(production, edit roll, owed) }
  complete_lines(production, edit roll, owed)

  Reservation { cards, roll }
}

// Gives each promise's lines in turn to its section's longest-serving people, and passes over
// anyone whose heading would leave too little room to complete them all.
fn seat_by_weeks(production: Production, edit roll: Roll, owed: [PromisedLines]) {
  claim roll.follows_from(old roll)

  // The roll only gets fuller, so a heading that didn't fit once never will.
  var passed_roles = Set<Size>()
  for promised in owed {
    for person in production.members[promised.section] {
      if roll.line_counts[promised.section] >= promised.lines { break }
      role = production.role_of[person]
      if not roll.is_waiting(person) or passed_roles.has(role) { continue }

      // In a role that's already there, they take at most a line that's owed anyway.
      if roll.has_lines(role) or can_complete_with(production, roll, owed, person) {
        if roll.seat(person) is not none { panic("there's room for the promised lines") }
      } else {
        passed_roles.add(role)
      }
    }
  }
}

fn can_complete_with(
  production: Production,
  roll: Roll,
  owed: [PromisedLines],
  person: Size,
) -> Bool {
  var trial = copy roll
  if trial.seat(person) is not none { return false }
  complete_lines(production, edit trial, owed) catch _ { return false }
  true
}

// Fills the lines that are still owed in the least room.
fn complete_lines(production: Production, edit roll: Roll, owed: [PromisedLines]) {
  claim roll.follows_from(old roll)
  claim if (old roll).is_settled() and fails refusal { roll.is_short_of(refusal.reason) }

  for promised in owed {
    queue = queue_for_lines(production, roll, promised.section, owed)
    reserve_lines(production, edit roll, promised.section, promised.lines, queue, may_hold: true)
    fill_held_lines(production, edit roll, promised.section, queue)
  }
}

// A section's waiting people, in the order that gives it all that it's owed under the fewest
// headings. As a rule, the roles that already have lines come first, and then the largest.
fn queue_for_lines(
  production: Production,
  roll: Roll,
  section: Size,
  owed: [PromisedLines],
) -> List<Size> {
  waiting = production.members[section].filter(person => roll.is_waiting(person))
  var role_sizes = List.filled(production.roles.size, 0)
  for person in waiting { role_sizes[production.role_of[person]] += 1 }
  largest_first = waiting.sorted_by(person => {
    role = production.role_of[person]
    (not roll.has_lines(role), -role_sizes[role], role)
  })

  // A role without a heading is cheaper, but only while the roles ahead of it can be done without.
  unheaded = roll.unheaded_role(section) else return largest_first
  ahead = Set.of(roll.order.ahead_of_namesake(section))
  unheaded_first = largest_first.sorted_by(person => {
    role = production.role_of[person]
    (not roll.has_lines(role), role != unheaded, ahead.has(role))
  })

  most = owed.filter(promised => promised.section == section).max_by(promised => promised.lines)
    else panic("the section is owed lines")
  is_cheaper =
    count_headings(roll, most, unheaded_first) < count_headings(roll, most, largest_first)
  if is_cheaper { unheaded_first } else { largest_first }
}

// The role headings that a section would have if its promised lines were reserved from this queue.
fn count_headings(roll: Roll, promised: PromisedLines, queue: [Size]) -> Int {
  (order, columns) = (roll.order, roll.tightest[promised.section])
  roles = order.roles[promised.section]
  var shown = Set.of(roles.filter(role => roll.has_lines(role)))
  var lines = shown.keys().sum(role => count_lines(order.runs[role], columns))
  for person in queue {
    if lines >= promised.lines { break }
    role = order.production.role_of[person]
    if shown.has(role) { continue }
    shown.add(role)
    lines += count_lines(order.runs[role], columns)
  }

  first = roles.first_where(role => shown.has(role))
  shown.size - Int(first is some(role) and role == order.production.namesakes[promised.section])
}

// Seats people from the queue, until their section has so many lines or nobody is left to seat.
// With `may_hold`, it saves a heading where it can by holding the rest of the lines: keeping those
// that filling spaces would otherwise save.
fn reserve_lines(
  production: Production,
  edit roll: Roll,
  section: Size,
  lines: Size,
  queue: [Size],
  may_hold: Bool,
) {
  claim roll.follows_from(old roll)
  claim if (old roll).is_settled() and fails refusal { roll.is_short_of(refusal.reason) }

  if roll.line_counts[section] < lines { roll.release_lines(section) }

  // A try at holding lines counts the whole section again, so it waits until it might work.
  most_held = roll.most_saved_lines(section)
  var obstacle: Obstacle? = none
  for person in queue {
    if roll.line_counts[section] >= lines { return }
    needs_heading = not roll.has_lines(production.role_of[person])
    might_hold = may_hold and obstacle is none and roll.line_counts[section] + most_held >= lines
    if needs_heading and might_hold and roll.hold_lines(section, lines) { return }
    if roll.seat(person) is some(reason) { obstacle = reason }
  }

  if roll.line_counts[section] < lines and obstacle is some(reason) {
    fail Refusal { reason, section }
  }
}

// Crediting everyone keeps a promise of lines too, and may take less room than holding them.
fn fill_held_lines(production: Production, edit roll: Roll, section: Size, queue: [Size]) {
  claim roll.follows_from(old roll)

  if roll.held_lines[section] == 0 { return }

  var filled = copy roll
  filled.release_lines(section)
  lines = roll.line_counts[section]
  reserve_lines(production, edit filled, section, lines, queue, may_hold: false) catch _ { return }
  if filled.height <= roll.height { roll = filled }
}
