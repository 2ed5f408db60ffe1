// Searches for later cards that let some promises be kept. A card takes its holder out of the roll,
// which can free a line or lift a rule of order, so a promise may fit only beside a later one.

import ../production { Production }
import ../secure { refusal_of }
import ./candidates { CardPromise, helpful_cards }

// Each card that might help doubles the search, so it stops at every choice among six.
const max_tries = 64

// Promises to try together, and the cards that may still be added to them.
data Attempt { promises: List<Size>, cards: List<CardPromise> }

// Returns the promises with as many of the cards as it took to make them fit. Long shots are put
// off, so that they get only the tries that the likely cards leave.
pub fn fit_with_cards(
  production: Production,
  promises: [Size],
  cards: [CardPromise],
) -> List<Size>? {
  var tries_left = max_tries, put_off: List<Attempt> = [Attempt { promises, cards }]
  while tries_left > 0 and put_off.pop() is some(attempt) {
    if try_cards(production, attempt, edit tries_left, edit put_off) is some(found) { return found }
  }

  none
}

fn try_cards(
  production: Production,
  attempt: Attempt,
  edit tries_left: Int,
  edit put_off: List<Attempt>,
) -> List<Size>? {
  tries_left -= 1
  refusal = refusal_of(production, attempt.promises) else return attempt.promises

  helpful = helpful_cards(production, attempt.promises, refusal, attempt.cards)
  var untried = copy attempt.cards
  for at, card in helpful.likely + helpful.long_shots {
    if tries_left == 0 { break }
    untried.retain(other => other != card)
    trial = Attempt { promises: with_promise(attempt.promises, card.promise), cards: untried }
    if at >= helpful.likely.size {
      put_off.push(trial)
    } else if try_cards(production, trial, edit tries_left, edit put_off) is some(found) {
      return found
    }
  }

  none
}

pub fn with_promise(promises: [Size], added: Size) -> List<Size> { (promises + [added]).sorted() }
