// Works out where each person would go, and in what type, if a set of promises were kept. Whether
// there's time for that is decided later.

import ./causes { has_grounds, largest_type, longest_card }
import ./obstacle { Refusal }
import ./order { Precedence, is_next_once, put_in_order, sum_in_any_order }
import ./production { Production }
import ./running_order { RunningOrder }
import ./schedule { UntimedCard, frames_of }
import ./sizes { Parity, raise_to_parity }
import ./timing { Positive }
import ./typeset { name_of }

// Everyone is on one card or in one run, whether or not they'll get a seat.
pub data Arrangement {
  cards: List<UntimedCard>,
  order: RunningOrder,
  rules: List<Precedence>,  // within a role, or among the cards
}

// The cards are for just those people who aren't in the running order, with one for each.
pub spec fn are_the_rest(cards: [UntimedCard], order: RunningOrder) -> Bool {
  people = order.production.people
  (every card in cards { card.name.is_among(people) }) and every at, person in people {
    cards.count(card => card.name.id == person.id) == Int(order.run_of[at] is none)
  }
}

// `promise` is the first that asks for the card.
data CardDemand { frames: Positive, promise: Size }

// What the promises ask for, by kind. People are positions in the production's list.
data Demands {
  cards: Map<Size, CardDemand> = Map(),  // in the order of their promises
  own_lines: Set<Size> = Set(),
  min_sizes: List<(Size, Positive)> = [],
  parities: List<Parity> = [],
  precedences: List<Precedence> = [],
}

// Each demand comes from a promise in the plan.
spec fn Demands.are_promised(self, production: Production) -> Bool {
  plan = production.plan
  (every person in @own_lines { production.may_have_line_alone(person) })
    and (every demand in @min_sizes {
      production.may_have_line_alone(demand.0)
        and any promise in plan.promises { promise is :min_size(terms) and terms.size == demand.1 }
    })
    and (every parity in @parities { production.may_have_line_alone(parity.person) })
    and (every person, card in @cards { card.frames <= card_owed(production, person) })
    and (@precedences.is_empty() or has_grounds(:out_of_order, plan, production.people))
}

spec fn card_owed(production: Production, person: Int) -> Int {
  if production.people.get(person) is some(holder) {
    longest_card(production.plan.promises, holder.id)
  } else {
    0
  }
}

data Rules {
  sections: List<Precedence> = [],
  roles: List<Precedence> = [],   // within a section
  people: List<Precedence> = [],  // within a role, or among the cards
}

// `promises` are positions in the plan's list.
pub fn arrange(production: Production, promises: [Size]) -> Arrangement {
  claim if succeeds { identical(result.order.production, production) }
  claim if succeeds { are_the_rest(result.cards, result.order) }
  claim if succeeds {
    frames_of(result.cards)
      <= production.people.sum(person => longest_card(production.plan.promises, person.id))
  }

  claim if fails refusal {
    has_grounds(refusal.reason, production.plan, production.people)
  }

  demands = find_demands(production, promises)
  sizes = type_sizes(production, demands)
  rules = rules_by_level(production, demands)
  has_line_alone = find_lines_alone(production, demands, sizes)

  // Lines alone head their role, so that everyone who has no promise is in its last run.
  favored = demands.cards.keys()
    + List<Size>.filled_by(sizes.size, person => person).filter(person => has_line_alone[person])
  people = put_in_order(sizes.size, rules.people, favored)
  roles = put_in_order(production.roles.size, rules.roles)
  sections = put_in_order(production.plan.sections.size, rules.sections)

  var cards = List<UntimedCard>(), order = RunningOrder.new(production, sections, roles)
  for done, person in people {
    invariant frames_of(cards) <= people[..done].sum(each => card_owed(production, each))
    invariant every at, each in production.people {
      cards.count(card => card.name.id == each.id) + Int(order.run_of[at] is not none)
        == people[..done].count(other => other == at)
    }

    proof is_next_once(people, done, sizes.size)
    size = sizes[person]
    if demands.cards.get(person) is some(card) {
      cards.push(UntimedCard { name: name_of(production, person, size), frames: card.frames })
    } else {
      prove if has_line_alone[person] { production.may_have_line_alone(person) }
      order.add(person, size, has_line_alone[person])
    }
  }

  proof sum_in_any_order(people, sizes.size, each => card_owed(production, each))
  prove range_list(0, sizes.size).sum(each => card_owed(production, each))
    == production.people.sum(person => longest_card(production.plan.promises, person.id))
  Arrangement { cards, order, rules: rules.people }
}

// Whether each person would have a line alone. Larger type wouldn't fit in a column.
fn find_lines_alone(production: Production, demands: Demands, sizes: [Positive]) -> List<Bool> {
  claim result.size == sizes.size and every person, size in sizes {
    result[person]
      == (demands.own_lines.has(person)
        or size > production.type_size(production.section_of(person)))
  }

  var has_line_alone = List.filled_by(
    sizes.size,
    person => sizes[person] > production.name_size(production.section_of(person)),
  )
  for person in demands.own_lines { has_line_alone[person] = true }
  has_line_alone
}

fn find_demands(production: Production, promises: [Size]) -> Demands {
  claim result.are_promised(production)

  var demands = Demands {}, first_places = List<(Size, Size)>()
  for at in promises {
    invariant demands.are_promised(production)
    invariant first_places.is_empty()
      or has_grounds(:out_of_order, production.plan, production.people)

    match production.plan.promises[at] {
      :credit(_) | :min_lines(_) => {}
      :solo_card(terms) => {
        person = production.person_at(terms.person)
        edit card = demands.cards.get_or_insert(person, CardDemand { frames: 1, promise: at })
        card.frames = max(card.frames, terms.frames)
      }
      :own_line(terms) => demands.own_lines.add(production.person_at(terms.person))
      :min_size(terms) => demands.min_sizes.push((production.person_at(terms.person), terms.size))
      :as_large_as(terms) => demands.parities.push(Parity {
        person: production.person_at(terms.person),
        other: production.person_at(terms.other),
      })
      :before(terms) => demands.precedences.push(Precedence {
        earlier: production.person_at(terms.person),
        later: production.person_at(terms.other),
        promise: at,
      })
      :first_in_section(terms) => first_places.push((production.person_at(terms.person), at))
    }
  }

  // A card isn't under a section's heading, so this has to wait until all of the cards are known.
  for (earlier, promise) in first_places {
    for later in production.members[production.section_of(earlier)] {
      if later != earlier and not demands.cards.has(later) {
        demands.precedences.push(Precedence { earlier, later, promise })
      }
    }
  }

  demands
}

fn type_sizes(production: Production, demands: Demands) -> List<Positive> {
  proved require demands.are_promised(production)
  claim if fails refusal {
    has_grounds(refusal.reason, production.plan, production.people)
  }

  claim if succeeds {
    every size in result { size <= largest_type(production.plan) }
  }

  claim if succeeds {
    result.size == production.people.size and every person, size in result {
      demands.cards.has(person)
        or production.may_have_line_alone(person)
        or size == production.type_size(production.section_of(person))
    }
  }

  claim if succeeds {
    every person, size in result {
      demands.cards.has(person) or size >= production.type_size(production.section_of(person))
    }
  }

  var sizes = production.role_of.map(role => production.name_size(production.roles[role].section))
  for person, _ in demands.cards { sizes[person] = production.plan.style.card_size }
  for (person, size) in demands.min_sizes {
    if size > production.plan.timing.screen_height { fail Refusal { reason: :taller_than_screen } }
    sizes[person] = max(sizes[person], size)
  }

  // This step keeps the proof quick.
  prove every person, size in sizes {
    demands.cards.has(person)
      or size == production.type_size(production.section_of(person))
      or (production.may_have_line_alone(person)
        and size > production.type_size(production.section_of(person)))
  }

  raise_to_parity(edit sizes, demands.parities)
  sizes
}

// Sections and roles are never split, so to put one person ahead of another may move a whole one.
fn rules_by_level(production: Production, demands: Demands) -> Rules {
  claim if fails refusal {
    refusal.reason is :out_of_order and not demands.precedences.is_empty()
  }

  claim if succeeds and demands.precedences.is_empty() {
    result.sections.is_empty() and result.roles.is_empty() and result.people.is_empty()
  }

  var rules = Rules {}
  for rule in demands.precedences {
    // Cards come before the roll, and nobody is given a card that they weren't promised.
    match (demands.cards.get(rule.earlier), demands.cards.get(rule.later)) {
      (some(_), some(_)) => rules.people.push(rule)
      (some(_), none) => {}
      (none, some(card)) => fail Refusal {
        reason: :out_of_order,
        promises: [rule.promise, card.promise],
      }
      (none, none) => rules.add_within_roll(production, rule)
    }
  }

  rules
}

fn Rules.add_within_roll(edit self, production: Production, rule: Precedence) {
  of_roles = Precedence {
    ..rule,
    earlier: production.role_of[rule.earlier],
    later: production.role_of[rule.later],
  }

  of_sections = Precedence {
    ..rule,
    earlier: production.section_of(rule.earlier),
    later: production.section_of(rule.later),
  }

  if of_sections.earlier != of_sections.later {
    @sections.push(of_sections)
  } else if of_roles.earlier != of_roles.later {
    @roles.push(of_roles)
  } else {
    @people.push(rule)
  }
}
