// Searches for later cards that let some promises be kept. A card takes its holder out of the roll,
// which can free a line or lift a rule of order, so a promise may fit only beside a later one.

import ../production { Production }
import ../secure { refusal_of }
import ./candidates { CardPromise, helpful_cards }

// Each card that might help doubles the search, so it stops at every choice among six.
const max_tries = 64

// Promises to try together, and the cards that may still be added to them.
data Attempt { promises: List<Size>, cards: List<CardPromise> }

// Returns the attempt with this card added. That one covers every choice that has the card, so it's
// no longer among this one's.
fn Attempt.branch(edit self, card: CardPromise) -> Attempt {
  @cards.retain(other => other != card)
  Attempt { promises: with_promise(@promises, card.promise), cards: @cards }
}

// Returns the promises with as many of the cards as it took to make them fit. Long shots are put
// off, so that they get only the tries that the likely cards leave.
pub fn fit_with_cards(
  production: Production,
  promises: [Size],
  cards: [CardPromise],
) -> List<Size>? {
  var tries_left = max_tries, put_off: List<Attempt> = [Attempt { promises, cards }]
  while tries_left > 0 and put_off.pop() is some(attempt) {
    if try_cards(production, attempt, edit tries_left, edit put_off) is some(found) { return found }
  }

  none
}

fn try_cards(
  production: Production,
  take attempt: Attempt,
  edit tries_left: Int,
  edit put_off: List<Attempt>,
) -> List<Size>? {
  tries_left -= 1
  refusal = refusal_of(production, attempt.promises) else return attempt.promises
  if tries_left == 0 { return none }

  helpful = helpful_cards(production, attempt.promises, refusal, attempt.cards)
  for card in helpful.likely {
    trial = attempt.branch(card)
    if try_cards(production, trial, edit tries_left, edit put_off) is some(found) { return found }
    if tries_left == 0 { return none }
  }

  for card in helpful.long_shots { put_off.push(attempt.branch(card)) }
  none
}

pub fn with_promise(promises: [Size], added: Size) -> List<Size> { (promises + [added]).sorted() }
