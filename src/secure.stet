// Reserves the cards and seats that promises need, ahead of the policy.

import ./arrange { Arrangement, are_the_rest, arrange }
import ./causes { has_grounds }
import ./obstacle { Refusal }
import ./production { Production }
import ./promise { Party }
import ./promised_lines {
  PromisedLines, complete_lines, has_all_it_can, lines_promised_by, offer_lines, seat_by_weeks,
}
import ./roll { Roll }
import ./schedule { UntimedCard, frames_of }

pub data Reservation { cards: List<UntimedCard>, roll: Roll }

// Everyone has a card or a place in the roll, and the roll's room is what the cards and the blocks
// leave.
pub spec fn Reservation.is_for(self, production: Production) -> Bool {
  timing = production.plan.timing
  card_frames = production.notices.still_frames + frames_of(@cards)
  identical(@roll.order.production, production)
    and are_the_rest(@cards, @roll.order)
    and @roll.is_settled()
    and card_frames <= timing.frames
    and @roll.room == timing.room(card_frames) - production.notices.block_height
}

// Who fills the lines that a section was promised. The same promises fit either way. Weeks are
// fairer, but take longer to work out, since every role that they bring in takes a heading.
type Filling = by_weeks | fewest_headings

// Reserves what the accepted promises need, and then what can be done for those that
// `find_refusals` returned.
pub fn secure(production: Production, refusals: Map<Size, Refusal>) -> Reservation {
  claim result.is_for(production)

  // The policy is left no room that could go to anyone who's named in a conflict.
  claim every at, promise in production.plan.promises {
    if refusals.has(at) {
      every id in promise.people() { has_had_offer(result.roll, id) }
    }
  }

  // Nor any that could go toward lines that are in conflict.
  claim every at, promise in production.plan.promises {
    if refusals.has(at) and promise is :min_lines(terms) {
      has_all_it_can(result.roll, PromisedLines.new(production, terms))
    }
  }

  all = List<Size>.filled_by(production.plan.promises.size, at => at)
  (accepted, refused) = (all.filter(at => not refusals.has(at)), all.filter(at => refusals.has(at)))
  var reservation = reserve(production, accepted, :by_weeks) catch _ {
    panic("these promises fitted before")
  }

  // Losing a card or a line shouldn't cost someone their credit too, so they come before the
  // policy. A comparison also promised that its other person appears.
  offer_credits(production, edit reservation.roll, refused, :person)
  offer_credits(production, edit reservation.roll, refused, :other)

  // A section whose lines are in conflict is still offered seats toward them.
  unmet = lines_promised_by(production, refused)
  for at, promised in unmet {
    invariant every done in unmet[..at] { has_all_it_can(reservation.roll, done) }

    offer_lines(production, edit reservation.roll, promised)
  }

  reservation
}

// Whoever has this id has a card or a seat, or wouldn't fit.
spec fn has_had_offer(roll: Roll, id: Str) -> Bool {
  every at, person in roll.order.production.people {
    if person.id == id { roll.has_had_turn(at) }
  }
}

// Offers a seat to this party of each promise.
fn offer_credits(production: Production, edit roll: Roll, promises: [Size], party: Party) {
  proved require identical(roll.order.production, production) and roll.is_settled()
  claim roll.follows_from(old roll) and roll.is_as_full_as(old roll)
  claim every at in promises {
    if production.plan.promises.get(at)?.id_of(party) is some(id) { has_had_offer(roll, id) }
  }

  for at in promises {
    id = production.plan.promises[at].id_of(party) else continue
    _ = roll.seat(production.person_at(id))
  }
}

// Why these promises can't all be kept, if they can't. They're positions in the plan's list.
pub fn refusal_of(production: Production, promises: [Size]) -> Refusal? {
  claim if result is some(refusal) {
    has_grounds(refusal.reason, production.plan, production.people)
  }

  _ = reserve(production, promises, :fewest_headings) catch refusal { return refusal }
  none
}

fn reserve(production: Production, promises: [Size], filling: Filling) -> Reservation {
  claim if succeeds { result.is_for(production) }
  claim if fails refusal {
    has_grounds(refusal.reason, production.plan, production.people)
  }

  Arrangement { cards, order, rules } = arrange(production, promises)
  timing = production.plan.timing
  card_frames = production.notices.still_frames + cards.sum(card => card.frames)
  if card_frames > timing.frames { fail Refusal { reason: :no_room } }

  room = timing.room(card_frames) - production.notices.block_height
  if room < 0 { fail Refusal { reason: :no_room } }

  var roll = Roll.new(order, room, rules)
  var promised = List<Size>()
  for at in promises {
    for id in production.plan.promises[at].people() { promised.push(production.person_at(id)) }
  }

  if roll.seat_promised(promised) is some(refusal) { fail refusal }

  // These come last, since the people who were promised a seat count toward their section's lines.
  owed = lines_promised_by(production, promises)
  if filling is :by_weeks { seat_by_weeks(production, edit roll, owed) }
  complete_lines(production, edit roll, owed)

  Reservation { cards, roll }
}
