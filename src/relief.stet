// Which cards might clear the way for promises that were refused, by taking their holders out of
// the roll. This only narrows a search, so it may name a card that turns out not to help.

import ./arrange { arrange }
import ./obstacle { Refusal }
import ./production { Production }
import ./running_order { RunningOrder }

// A promise of a card, by its position in the plan's list.
pub data CardPromise { promise: Size, holder: Size, frames: Int }

pub fn promised_cards(production: Production) -> List<CardPromise> {
  var cards = List<CardPromise>()
  for at, promise in production.plan.promises {
    :solo_card(terms) = promise else continue
    holder = production.person_at(terms.person)
    cards.push(CardPromise { promise: at, holder, frames: terms.frames })
  }

  cards
}

// `promises` are positions in the plan's list, and `refusal` is why they don't fit.
pub fn helpful_cards(
  production: Production,
  promises: [Size],
  refusal: Refusal,
  cards: [CardPromise],
) -> List<CardPromise> {
  if cards.is_empty() { return [] }

  at_issue = if refusal.reason is :out_of_order { refusal.promises[..] } else { promises }
  is_involved = find_involved(production, at_issue)
  involved = cards.filter(card => is_involved[card.holder])
  match refusal.reason {
    :taller_than_screen => []
    :out_of_order => involved
    :over_allowance => involved.filter(card => {
      production.section_of(card.holder) == refusal.section or shrinks_type(production, card)
    })
    :no_room => {
      order = arrange(production, promises).order catch _ { panic("only time was short") }
      if could_replace_roll(order, is_involved, involved) { return involved }
      involved.filter(card => is_shorter_than_line(order, card) or shrinks_type(production, card))
    }
  }
}

// For each person, whether one of the promises names them or their section.
fn find_involved(production: Production, promises: [Size]) -> List<Bool> {
  var is_involved = List.filled(production.people.size, false)
  for at in promises {
    promise = production.plan.promises[at]
    for id in promise.people() { is_involved[production.person_at(id)] = true }
    if promise is :min_lines(terms) {
      for person in production.members[production.section_at(terms.section)] {
        is_involved[person] = true
      }
    }
  }

  is_involved
}

// That would save the time that any roll takes to cross the screen. A roll with blocks has to stay.
fn could_replace_roll(order: RunningOrder, is_involved: [Bool], cards: [CardPromise]) -> Bool {
  if order.production.notices.block_height > 0 { return false }

  holders = Set.of(cards.map(card => card.holder))
  for person, run in order.run_of {
    if is_involved[person] and run is not none and not holders.has(person) { return false }
  }

  true
}

// Whether a card takes less time than its holder's line does, with its headings and logos.
fn is_shorter_than_line(order: RunningOrder, card: CardPromise) -> Bool {
  production = order.production
  style = production.plan.style
  run = order.run_of[card.holder] else return false
  line = style.name_gap + order.runs[production.role_of[card.holder]][run].size
  (section, role_heading) = (production.section_of(card.holder), style.role_gap + style.role_size)

  // If the section keeps other names, a role with its name may come first and lose its heading.
  namesake_heading = if production.namesakes[section] is none { 0 } else { role_heading }
  overhead = role_heading + max(production.section_overhead(section), namesake_heading)
  card.frames * production.plan.timing.top_speed() < line + overhead
}

// If so, it also shrinks the type of anyone who has to match its holder, in any section.
fn shrinks_type(production: Production, card: CardPromise) -> Bool {
  production.plan.style.card_size < production.name_size(production.section_of(card.holder))
}
