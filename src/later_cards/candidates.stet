// Which cards might clear the way for promises that were refused, by taking their holders out of
// the roll. This only narrows a search, so it may name a card that turns out not to help. But if
// some of the cards would clear the way together, it has to name one of those.

import ../arrange { arrange }
import ../obstacle { Refusal }
import ../production { Production }
import ../role_headings { most_headings_for_role }
import ../running_order { RunningOrder }
import ./side_effects { SideEffects }

// A promise of a card, by its position in the plan's list.
pub data CardPromise { promise: Size, holder: Size, frames: Int }

pub fn promised_cards(production: Production) -> List<CardPromise> {
  var cards = List<CardPromise>()
  for at, promise in production.plan.promises {
    :solo_card(terms) = promise else continue
    holder = production.person_at(terms.person)
    cards.push(CardPromise { promise: at, holder, frames: terms.frames })
  }

  cards
}

// The `likely` cards may save enough by themselves. The `long_shots` could only help by moving
// other people too, which is rare.
pub data HelpfulCards { likely: List<CardPromise> = [], long_shots: List<CardPromise> = [] }

// `promises` are positions in the plan's list, and `refusal` is why they don't fit.
pub fn helpful_cards(
  production: Production,
  promises: [Size],
  refusal: Refusal,
  cards: [CardPromise],
) -> HelpfulCards {
  if cards.is_empty() { return HelpfulCards {} }

  match refusal.reason {
    :taller_than_screen => HelpfulCards {}
    :out_of_order => cards_for_order(production, refusal.promises, cards)
    :over_allowance => cards_for_allowance(production, promises, refusal.section, cards)
    :no_room => cards_for_time(production, promises, cards)
  }
}

// A card can only break a contradiction if its holder is in it.
fn cards_for_order(production: Production, rivals: [Size], cards: [CardPromise]) -> HelpfulCards {
  is_involved = find_involved(production, rivals)
  HelpfulCards { likely: cards.filter(card => is_involved[card.holder]) }
}

// A card has to save a line in the section whose allowance ran out.
fn cards_for_allowance(
  production: Production,
  promises: [Size],
  section: Size?,
  cards: [CardPromise],
) -> HelpfulCards {
  is_involved = find_involved(production, promises)
  effects = SideEffects.new(production, promises)
  choose_cards(
    cards.filter(card => is_involved[card.holder]),
    card => production.section_of(card.holder) == section or shrinks_type(production, card),
    card => effects.reordered_roles(card.holder)
      .any(role => production.roles[role].section == section),
  )
}

// A card has to save more time than it takes.
fn cards_for_time(production: Production, promises: [Size], cards: [CardPromise]) -> HelpfulCards {
  is_involved = find_involved(production, promises)
  involved = cards.filter(card => is_involved[card.holder])
  order = arrange(production, promises).order catch _ { panic("only time was short") }
  staying = sections_that_stay(order, is_involved, involved)

  // With no roll, no time goes to crossing the screen. A roll with blocks has to stay.
  if staying.is_empty() and production.notices.block_height == 0 {
    return HelpfulCards { likely: involved }
  }

  (effects, short) = (SideEffects.new(production, promises), short_sections(order, promises))
  choose_cards(
    involved,
    card => net_cost(order, card, may_empty_section: true) < 0 or shrinks_type(production, card),
    card => {
      may_empty_section = not staying.has(production.section_of(card.holder))
      net_cost(order, card, may_empty_section) < effects.most_saved(card.holder, order, short)
    },
  )
}

fn choose_cards(
  cards: [CardPromise],
  is_likely: fn(CardPromise) -> Bool,
  is_possible: fn(CardPromise) -> Bool,
) -> HelpfulCards {
  HelpfulCards {
    likely: cards.filter(is_likely),
    long_shots: cards.filter(card => not is_likely(card) and is_possible(card)),
  }
}

// For each person, whether one of the promises names them or their section.
fn find_involved(production: Production, promises: [Size]) -> List<Bool> {
  var is_involved = List.filled(production.people.size, false)
  for at in promises {
    promise = production.plan.promises[at]
    for id in promise.people() { is_involved[production.person_at(id)] = true }
    if promise is :min_lines(terms) {
      for person in production.members[production.section_at(terms.section)] {
        is_involved[person] = true
      }
    }
  }

  is_involved
}

// Those that have someone in the roll, whichever of the cards are given.
fn sections_that_stay(order: RunningOrder, is_involved: [Bool], cards: [CardPromise]) -> Set<Size> {
  holders = Set.of(cards.map(card => card.holder))
  var staying = Set<Size>()
  for person, run in order.run_of {
    if is_involved[person] and run is not none and not holders.has(person) {
      staying.add(order.production.section_of(person))
    }
  }

  staying
}

// Those that are promised more lines than the people whom the promises name are sure to fill.
fn short_sections(order: RunningOrder, promises: [Size]) -> Set<Size> {
  production = order.production
  is_named = find_involved(
    production,
    promises.filter(at => production.plan.promises[at] is not :min_lines(_)),
  )
  var short = Set<Size>()
  for at in promises {
    :min_lines(terms) = production.plan.promises[at] else continue
    section = production.section_at(terms.section)
    columns = production.plan.sections[section].columns.max() else panic("no layout")
    filled = order.roles[section].sum(role => {
      order.runs[role].sum(run => run.people.count(person => is_named[person])).ceil_div(columns)
    })

    if filled < terms.lines { short.add(section) }
  }

  short
}

// The pixels that could scroll by during a card, less the most that its holder's own line takes
// with its headings and logos.
fn net_cost(order: RunningOrder, card: CardPromise, may_empty_section: Bool) -> Int {
  production = order.production
  style = production.plan.style
  cost = card.frames * production.plan.timing.top_speed()
  run = order.run_of[card.holder] else return cost
  line = style.name_gap + order.runs[production.role_of[card.holder]][run].size
  (section, role_heading) = (production.section_of(card.holder), style.role_heading_height())

  // Either the section keeps other names, or its own heading goes with that of its last role.
  if_kept = most_headings_for_role(production, section) * role_heading
  if_emptied = if may_empty_section {
    role_heading + production.section_overhead(section)
  } else {
    0
  }

  cost - line - max(if_kept, if_emptied)
}

// If so, it also shrinks the type of anyone who has to match its holder, in any section.
fn shrinks_type(production: Production, card: CardPromise) -> Bool {
  production.plan.style.card_size < production.name_size(production.section_of(card.holder))
}
