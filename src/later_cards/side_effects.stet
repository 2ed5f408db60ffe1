// How one person's card can change the lines of others, whom promises tie to them. It may free
// someone to fill a space, or give them a line alone in larger type, which reorders their role.

import ../production { Production }
import ../role_headings { most_headings_for_role }
import ../running_order { RunningOrder }

pub type SideEffects {
  production: read Production,
  predecessors: Map<Size, Set<Size>> = Map(),  // for each role, those promised an earlier place
  matchers: Map<Size, List<Size>> = Map(),     // for each person, those promised type as large
}

// `promises` are positions in the plan's list.
pub fn SideEffects.new(production: Production, promises: [Size]) -> SideEffects {
  var effects = SideEffects { production }
  for at in promises {
    match production.plan.promises[at] {
      :before(terms) => {
        (person, other) = (production.person_at(terms.person), production.person_at(terms.other))
        if production.role_of[person] == production.role_of[other] {
          effects.add_predecessor(person)
        }
      }
      :first_in_section(terms) => effects.add_predecessor(production.person_at(terms.person))
      :as_large_as(terms) => {
        (person, other) = (production.person_at(terms.person), production.person_at(terms.other))
        effects.matchers.get_or_insert(other, []).push(person)
      }
      :credit(_) | :solo_card(_) | :own_line(_) | :min_size(_) | :min_lines(_) => {}
    }
  }

  effects
}

fn SideEffects.add_predecessor(edit self, person: Size) {
  @predecessors.get_or_insert(@production.role_of[person], Set()).add(person)
}

// The roles whose spaces may be filled differently once the holder has a card.
pub fn SideEffects.reordered_roles(self, holder: Size) -> List<Size> {
  role_of = @production.role_of
  var roles = Set.of(@given_lines_alone(holder).map(person => role_of[person]))
  if @predecessors.get(role_of[holder]) is some(predecessors) and predecessors.has(holder) {
    roles.add(role_of[holder])
  }

  roles.keys().filter(role => @predecessors.has(role))
}

// Those who'd need a line alone to match the holder's card, directly or through others.
fn SideEffects.given_lines_alone(self, holder: Size) -> List<Size> {
  var found = Set<Size>(), pending: List<Size> = [holder]
  while pending.pop() is some(other) {
    people = @matchers.get(other) else continue
    for person in people {
      if person == holder or found.has(person) { continue }
      found.add(person)
      pending.push(person)
    }
  }

  found.keys().filter(person => @growth(person) > 0)
}

// How much larger a card's type is than that of someone's section.
fn SideEffects.growth(self, person: Size) -> Int {
  @production.plan.style.card_size - @production.name_size(@production.section_of(person))
}

// The most pixels that the holder's card can save in other people's lines and headings. The `short`
// sections may need more people for their promised lines, so there an added line saves room too.
pub fn SideEffects.most_saved(self, holder: Size, order: RunningOrder, short: Set<Size>) -> Int {
  // Only a predecessor's shared line can be ahead of a line alone, so a new order adds at most one
  // line for each predecessor.
  by_order = @reordered_roles(holder).sum(role => {
    section = @production.roles[role].section
    order.most_saved_by_filling(role) * @production.shared_line_height(section)
      + @predecessors[role].size * @saved_by_added_line(section, short)
  })

  by_size = @given_lines_alone(holder).sum(person => {
    max(@saved_by_added_line(@production.section_of(person), short) - @growth(person), 0)
  })

  by_order + by_size
}

// The section may do without another role, and so without the headings that it would add.
fn SideEffects.saved_by_added_line(self, section: Size, short: Set<Size>) -> Int {
  if not short.has(section) { return 0 }
  most_headings_for_role(@production, section) * @production.plan.style.role_heading_height()
}
