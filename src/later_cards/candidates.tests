// Checks that the search for later cards passes over none that would help. Each case is made so
// that its cards only just pay for themselves, since those are the easiest to pass over.

import random
import ../cases { Case, draw }
import ../plan { Label, Person, Plan, Section, Style }
import ../promise { Promise }
import ../samples {
  as_large_as, before, card, credit, first, min_lines, min_size, own_line, person,
}
import ../secure { refusal_of }
import ../timing { Count, Timing }

const ample_frames = 4095

// Any of a line, a role's heading and a section's may be much the tallest.
fn random_style(edit rng: random.Rng) -> Style {
  Style {
    ..samples.style,
    name_gap: 30 * rng.below(2),
    role_gap: 30 * rng.below(2),
    role_size: 1,
    section_gap: 30 * rng.below(2),
    card_size: if rng.below(4) == 0 { draw(edit rng, 6, 20) } else { 9 },
  }
}

// Promises of order follow the ids, so that most of them can be kept together.
fn random_promises(edit rng: random.Rng, ids: [Label]) -> List<Promise> {
  var promises: List<Promise> = [credit("star")]
  (matching, ordering) = (rng.below(4), 2 * rng.below(3))
  for at, id in ids {
    later = ids.get(at + 1 + rng.below(3))
    if rng.below(5) < ordering and later is some(other) { promises.push(before(id, other)) }
    if rng.below(10) < ordering { promises.push(own_line(id)) }
    if rng.below(5) < matching {
      other = if rng.below(3) == 0 { later else "star" } else { "star" }
      promises.push(as_large_as(id, other))
    }

    match rng.below(30) {
      0 => promises.push(first(id))
      1 => promises.push(min_size(id, draw(edit rng, 9, 20)))
      2..=9 => promises.push(credit(id))
      else => {}
    }
  }

  if rng.below(2) == 0 {
    promises.push(min_lines("Art", draw(edit rng, 2, ids.size + 1)))
  }

  promises
}

// Most of the people are in one role. The extras have no promise, and roles of their own.
fn random_case(edit rng: random.Rng) -> Case {
  ids = List<Label>.filled_by(draw(edit rng, 3, 10), n => "p{n}")
  var people: List<Person> = [person("star", "Fx")]
  for id in ids {
    people.push(match rng.below(20) {
      0 => person(id, "Fx")
      1 => person(id, "Art", role: "Art")
      2 => person(id, "Art", role: "Lead")
      else => person(id, "Art")
    })
  }

  for n in 0..rng.below(7) { people.push(person("extra {n}", "Art", role: "Role {n}")) }
  rng.shuffle(edit people)

  allowance: Count? = if rng.below(3) == 0 { draw(edit rng, 2, ids.size) } else { none }
  art = Section { name: "Art", columns: [draw(edit rng, 1, 5)], allowance }
  plan = Plan {
    ..samples.plan_of(ample_frames, [art, Section { name: "Fx" }]),
    style: random_style(edit rng),
    promises: random_promises(edit rng, ids),
  }

  Case { plan, people }
}

fn Case.production(self, frames: Count, cards: [Promise]) -> Production {
  timing = Timing { ..@plan.timing, frames }
  Production.new(Plan { ..@plan, timing, promises: @plan.promises + cards }, @people) catch e {
    panic("the case is valid, but {e}")
  }
}

fn Case.fits(self, frames: Count, cards: [Promise]) -> Bool {
  all = List<Size>.filled_by(@plan.promises.size + cards.size, at => at)
  refusal_of(@production(frames, cards), all) is none
}

// The fewest frames that keep the promises and these cards, if any do.
fn Case.least_frames(self, cards: [Promise]) -> Count? {
  if not @fits(ample_frames, cards) { return none }

  var low = 0, high = ample_frames
  while low < high {
    middle = (low + high) / 2
    if @fits(middle, cards) { high = middle } else { low = middle + 1 }
  }

  high
}

// Gives cards to these people that are as long as they can be, in too few frames to do without.
fn Case.misses_cards_for(self, holders: [Label]) -> Bool {
  with_cards = @least_frames(holders.map(id => card(id, 1))) else return false
  frames = (@least_frames([]) else ample_frames) - 1
  if frames < with_cards { return false }

  cards = holders.map(id => card(id, 1 + (frames - with_cards) / holders.size))
  production = @production(frames, cards)
  promises = List<Size>.filled_by(@plan.promises.size, at => at)
  refusal = refusal_of(production, promises) else panic("they need another frame")
  helpful_cards(production, promises, refusal, promised_cards(production)) == HelpfulCards {}
}

test "if some later cards would keep the promises, one of them is thought worth a try" (seed: u64) {
  var rng = random.new(seed)
  for _ in 0..100 {
    case = random_case(edit rng)
    var ids = case.people.map(each => each.id).filter(id => not id.starts_with("extra"))
    expect not case.misses_cards_for(["star"])
    for count in 1..=3 {
      rng.shuffle(edit ids)
      expect not case.misses_cards_for(ids[..count])
    }
  }
}
