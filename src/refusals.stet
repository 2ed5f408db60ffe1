// Decides which promises have to give way. Where they can't all be kept, one that's listed earlier
// wins.

import ./causes { has_grounds }
import ./later_cards/candidates { promised_cards }
import ./later_cards/search { fit_with_cards, with_promise }
import ./obstacle { Refusal }
import ./production { Production }
import ./secure { refusal_of }

// Returns the promises that have to give way, by their positions in the plan's list.
pub fn find_refusals(production: Production) -> Map<Size, Refusal> {
  claim every _, refusal in result {
    has_grounds(refusal.reason, production.plan, production.people)
  }

  all = List<Size>.filled_by(production.plan.promises.size, at => at)
  if refusal_of(production, all) is none { return Map() }

  // The refused ones are tried again beside all of the rest. That gives each its reason, and keeps
  // any whose way was cleared by something other than a card.
  var accepted = accept_in_order(production)
  loop {
    var refusals = Map<Size, Refusal>()
    count = accepted.size
    for next in all {
      if accepted.has(next) { continue }
      trial = with_promise(accepted, next)
      if refusal_of(production, trial) is some(refusal) {
        refusals[next] = refusal
      } else {
        accepted = trial
      }
    }

    if accepted.size == count { return refusals }
  }
}

// Accepts each promise that fits beside the earlier ones, if need be with the help of later cards.
fn accept_in_order(production: Production) -> List<Size> {
  cards = promised_cards(production)

  // These always fit together. Any that come after `next` are cards that the others count on.
  var accepted = List<Size>()
  for next in 0..production.plan.promises.size {
    if accepted.has(next) { continue }
    trial = with_promise(accepted, next)
    if trial.last() != next and refusal_of(production, trial) is none {
      accepted = trial
      continue
    }

    so_far = trial.filter(at => at <= next)
    later_cards = cards.filter(card => card.promise > next)
    accepted = fit_with_cards(production, so_far, later_cards) else continue
  }

  accepted
}
