// Works out where each person would go, and in what type, if a set of promises were kept. Whether
// there's time for that is decided later.

import ./obstacle { Refusal }
import ./production { Production }
import ./roll { Run, name_of }
import ./schedule { UntimedCard }
import ./sizes { Parity, raise_to_parity }
import ./timing { Positive }

// Everyone is on one card or in one run, whether or not they'll get a seat.
pub data Arrangement { cards: List<UntimedCard>, runs: List<Run> }

// What the promises ask for, by kind. People are positions in the production's list.
data Demands {
  card_frames: Map<Size, Positive> = Map(),  // in the order of their promises
  own_lines: Set<Size> = Set(),
  min_sizes: List<(Size, Positive)> = [],
  parities: List<Parity> = [],
}

// `promises` are positions in the plan's list.
pub fn arrange(production: Production, promises: [Size]) -> Arrangement {
  demands = find_demands(production, promises)
  sizes = type_sizes(production, demands)
  cards = demands.card_frames.map((person, frames) => {
    UntimedCard { name: name_of(production, person, sizes[person]), frames }
  })

  var runs = List<Run>()
  for at, role in production.roles {
    usual_size = production.name_size(role.section)
    var sharing = List<Size>()
    for person in role.people {
      if demands.card_frames.has(person) { continue }

      // Larger type wouldn't fit in a column.
      if demands.own_lines.has(person) or sizes[person] > usual_size {
        runs.push(Run { role: at, size: sizes[person], people: [person], is_own_line: true })
      } else {
        sharing.push(person)
      }
    }

    runs.push(Run { role: at, size: usual_size, people: sharing })
  }

  runs.sort_by(run => production.roles[run.role].section)
  Arrangement { cards, runs }
}

fn find_demands(production: Production, promises: [Size]) -> Demands {
  var demands = Demands {}
  for at in promises {
    match production.plan.promises[at] {
      :credit(_) => {}
      :solo_card(terms) => {
        edit frames = demands.card_frames.get_or_insert(production.person_at(terms.person), 1)
        frames = max(frames, terms.frames)
      }
      :own_line(terms) => demands.own_lines.add(production.person_at(terms.person))
      :min_size(terms) => demands.min_sizes.push((production.person_at(terms.person), terms.size))
      :as_large_as(terms) => demands.parities.push(Parity {
        person: production.person_at(terms.person),
        other: production.person_at(terms.other),
      })
    }
  }

  demands
}

fn type_sizes(production: Production, demands: Demands) -> List<Positive> {
  var sizes = production.role_of.map(role => production.name_size(production.roles[role].section))
  for person, _ in demands.card_frames { sizes[person] = production.plan.style.card_size }
  for (person, size) in demands.min_sizes {
    if size > production.plan.timing.screen_height { fail Refusal { reason: :taller_than_screen } }
    sizes[person] = max(sizes[person], size)
  }

  raise_to_parity(edit sizes, demands.parities)
  sizes
}
