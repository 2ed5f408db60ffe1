// Decides which promises can be kept, and reserves their cards and seats. Where promises can't all
// be kept, one that's listed earlier wins.

import ./arrange { Arrangement, arrange }
import ./obstacle { Obstacle, Refusal }
import ./production { Production }
import ./roll { Roll }
import ./schedule { UntimedCard }

pub data Reservation { cards: List<UntimedCard>, roll: Roll }

// Returns the promises that have to give way, by their positions in the plan's list.
pub fn find_refusals(production: Production) -> Map<Size, Refusal> {
  all = List<Size>.filled_by(production.plan.promises.size, at => at)
  var refusals = Map<Size, Refusal>()
  if refusal_of(production, all) is none { return refusals }

  var accepted = List<Size>(), untried = all.reversed()
  while untried.pop() is some(next) {
    trial = (accepted + [next]).sorted()
    if refusal_of(production, trial) is some(refusal) {
      refusals[next] = refusal
      continue
    }

    accepted = trial

    // A card takes its holder out of the roll, which can clear the way for a promise that was
    // refused. Those are tried again, ahead of any that's listed later.
    if production.plan.promises[next] is :solo_card(_) {
      untried.append(refusals.keys().sorted().reversed())
      refusals.clear()
    }
  }

  refusals
}

// Reserves what the promises need, apart from those that `find_refusals` returned.
pub fn secure(production: Production, refusals: Map<Size, Refusal>) -> Reservation {
  var accepted = List<Size>.filled_by(production.plan.promises.size, at => at)
  accepted.retain(at => not refusals.has(at))
  var reservation = reserve(production, accepted) catch _ { panic("these promises fitted before") }

  // Losing a card or a line shouldn't cost someone their credit too, so they come before the
  // policy.
  for at, promise in production.plan.promises {
    if refusals.has(at) and promise.people().first() is some(holder) {
      _ = reservation.roll.seat(production.person_at(holder))
    }
  }

  reservation
}

fn refusal_of(production: Production, promises: [Size]) -> Refusal? {
  _ = reserve(production, promises) catch refusal { return refusal }
  none
}

fn reserve(production: Production, promises: [Size]) -> Reservation {
  Arrangement { cards, runs } = arrange(production, promises)
  timing = production.plan.timing
  card_frames = cards.sum(card => card.frames)
  if card_frames > timing.frames { fail Refusal { reason: :no_room } }

  var roll = Roll.new(production, runs, timing.room(card_frames))
  for at in promises {
    for id in production.plan.promises[at].people() {
      if roll.seat(production.person_at(id)) is some(reason) { fail Refusal { reason } }
    }
  }

  // These come last, since the people who were promised a seat count toward their section's lines.
  for at in promises {
    if production.plan.promises[at] is :min_lines(terms) {
      reserve_lines(production, edit roll, production.section_at(terms.section), terms.lines)
    }
  }

  Reservation { cards, roll }
}

// Seats a section's longest-serving people until it has so many lines, or has nobody left to seat.
fn reserve_lines(production: Production, edit roll: Roll, section: Size, lines: Int) {
  var obstacle: Obstacle? = none
  for person in production.members[section] {
    if roll.line_counts[section] >= lines { return }
    if roll.seat(person) is some(reason) { obstacle = reason }
  }

  if roll.line_counts[section] < lines and obstacle is some(reason) { fail Refusal { reason } }
}
