// A slow, plain account of the order and size of the names when a plan's promises are all kept.
// It's written from the rules, and calls nothing in the library.

import ./obstacle { Refusal }
import ./plan { Person, Plan }
import ./schedule { Name }

// Everyone, as they'd be read in a single column with time to spare.
pub data Lineup { cards: List<(Name, Int)>, sections: List<Text>, names: List<Name> }

// Fails if no order or no size keeps the promises.
pub fn Lineup.new(plan: Plan, people: [Person]) -> Lineup {
  names = sized_names(plan, people)
  if names.any(name => name.size > plan.timing.screen_height) {
    fail Refusal { reason: :taller_than_screen }
  }

  pairs = promised_pairs(plan, people)
  if pairs.any(((a, b)) => card_frames(plan, a.id) == 0 and card_frames(plan, b.id) > 0) {
    fail Refusal { reason: :out_of_order }
  }

  holders = plan.promises.filter_map(promise => {
    if promise is :solo_card(terms) { "{terms.person}" } else { none }
  })

  cards = in_order(holders, pairs.map(((a, b)) => ("{a.id}", "{b.id}")))
  in_roll = pairs.filter(((a, _)) => card_frames(plan, a.id) == 0)
  listed = plan.sections.map(section => "{section.name}")
  sections = in_order(listed, in_roll.map(((a, b)) => ("{a.section}", "{b.section}")))
  Lineup {
    cards: cards.map(id => (named(names, id), card_frames(plan, id))),
    names: roll_order(plan, sections, names, in_roll).map(id => named(names, id)),
    sections,
  }
}

// Larger type than the section's takes a line alone too.
pub fn has_line_alone(plan: Plan, name: Name) -> Bool {
  name.size > section_size(plan, name.section)
    or plan.promises.any(promise => promise is :own_line(terms) and terms.person == name.id)
}

fn section_size(plan: Plan, name: Str) -> Int {
  plan.sections.first_where(section => section.name == name)?.name_size else plan.style.name_size
}

fn card_frames(plan: Plan, id: Str) -> Int {
  var frames = 0
  for promise in plan.promises {
    if promise is :solo_card(terms) and terms.person == id { frames = max(frames, terms.frames) }
  }

  frames
}

fn named(names: [Name], id: Str) -> Name {
  names.first_where(name => name.id == id) else panic("nobody has the id {id}")
}

// Raises whichever type is too small for a promise, until none is.
fn sized_names(plan: Plan, people: [Person]) -> List<Name> {
  var sizes = Map<Text, Int>()
  for person in people {
    has_card = card_frames(plan, person.id) > 0
    sizes[person.id] = if has_card {
      plan.style.card_size
    } else {
      section_size(plan, person.section)
    }
  }

  for _ in plan.promises {
    for promise in plan.promises {
      match promise {
        :min_size(terms) => sizes[terms.person] = max(sizes[terms.person], terms.size)
        :as_large_as(terms) => sizes[terms.person] = max(sizes[terms.person], sizes[terms.other])
        else => {}
      }
    }
  }

  people.map(person => Name {
    id: person.id,
    name: person.name,
    role: person.role,
    section: person.section,
    size: sizes[person.id],
  })
}

// Each two people of whom the first has to be read before the second.
fn promised_pairs(plan: Plan, people: [Person]) -> List<(Person, Person)> {
  var pairs = List<(Person, Person)>()
  for promise in plan.promises {
    for a in people.filter(person => promise.people().has(person.id)) {
      for b in people {
        is_ahead = match promise {
          :before(terms) => terms.person == a.id and terms.other == b.id
          :first_in_section(_) => a != b and a.section == b.section and card_frames(plan, b.id) == 0
          else => false
        }

        if is_ahead { pairs.push((a, b)) }
      }
    }
  }

  pairs
}

// Sections and roles move as a whole. Lines alone head their role, and the rest are as listed.
fn roll_order(
  plan: Plan,
  sections: [Text],
  names: [Name],
  pairs: [(Person, Person)],
) -> List<Text> {
  var ids = List<Text>()
  for section in sections {
    members = names.filter(name => name.section == section)
    within = pairs.filter(((a, b)) => a.section == section and b.section == section)
    roles = members.map(name => name.role)
    for role in in_order(roles, within.map(((a, b)) => ("{a.role}", "{b.role}"))) {
      cast = members
        .filter(name => name.role == role and card_frames(plan, name.id) == 0)
        .sorted_by(name => not has_line_alone(plan, name))
      ids.append(in_order(cast.map(name => name.id), within.map(((a, b)) => ("{a.id}", "{b.id}"))))
    }
  }

  ids
}

// Each item once and in turn, but after those that have to be ahead of it, which also go in turn.
fn in_order(items: [Text], pairs: [(Text, Text)]) -> List<Text> {
  among = pairs.filter(((a, b)) => a != b and items.has(a) and items.has(b))
  var order = List<Text>()
  for item in items { place(item, items, among, edit order) }
  order
}

fn place(item: Text, items: [Text], pairs: [(Text, Text)], edit order: List<Text>) {
  if order.has(item) { return }

  ahead = all_ahead_of(item, pairs)
  if ahead.has(item) { fail Refusal { reason: :out_of_order } }
  for other in items {
    if ahead.has(other) { place(other, items, pairs, edit order) }
  }

  order.push(item)
}

// Those that have to be ahead of an item, directly or through others.
fn all_ahead_of(item: Text, pairs: [(Text, Text)]) -> List<Text> {
  var ahead = List<Text>()
  loop {
    next = pairs.first_where(((a, b)) => (b == item or ahead.has(b)) and not ahead.has(a))
      else return ahead
    ahead.push(next.0)
  }
}
