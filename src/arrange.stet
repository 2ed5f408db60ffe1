// Works out where each person would go, and in what type, if a set of promises were kept. Whether
// there's time for that is decided later.

import ./production { Production }
import ./roll { Run, name_of }
import ./schedule { UntimedCard }
import ./timing { Positive }

// Everyone is on one card or in one run, whether or not they'll get a seat.
pub data Arrangement { cards: List<UntimedCard>, runs: List<Run> }

data Placements {
  card_frames: Map<Size, Positive> = Map(),  // by person, in the order of their promises
  own_lines: Set<Size> = Set(),
}

// `promises` are positions in the plan's list.
pub fn arrange(production: Production, promises: [Size]) -> Arrangement {
  placements = find_placements(production, promises)
  cards = placements.card_frames.map((person, frames) => {
    UntimedCard { name: name_of(production, person, production.plan.style.card_size), frames }
  })

  var runs = List<Run>()
  for at, role in production.roles {
    size = production.name_size(role.section)
    in_roll = role.people.filter(person => not placements.card_frames.has(person))
    for person in in_roll.filter(each => placements.own_lines.has(each)) {
      runs.push(Run { role: at, size, is_own_line: true, people: [person] })
    }

    runs.push(Run {
      role: at,
      size,
      people: in_roll.filter(each => not placements.own_lines.has(each)),
    })
  }

  runs.sort_by(run => production.roles[run.role].section)
  Arrangement { cards, runs }
}

fn find_placements(production: Production, promises: [Size]) -> Placements {
  var placements = Placements {}
  for at in promises {
    match production.plan.promises[at] {
      :solo_card(terms) => {
        edit frames = placements.card_frames.get_or_insert(production.person_at(terms.person), 1)
        frames = max(frames, terms.frames)
      }
      :own_line(terms) => placements.own_lines.add(production.person_at(terms.person))
      :credit(_) => {}
    }
  }

  placements
}
