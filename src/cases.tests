// Draws random productions, which are small and crowded so that their promises collide.

import random
import ./model { Model }
import ./notice { Notice }
import ./plan { Label, Person, Plan, Policy, Section }
import ./promise { Promise }
import ./samples
import ./timing { Count, Timing }

const section_names: List<Label> = ["Art", "Fx", "Sound"]
const role_names: List<Label> = ["Artist", "Lead"]

pub data Case { plan: Plan, people: List<Person> }

pub fn draw(edit rng: random.Rng, low: Count, high: Count) -> Count {
  low + rng.below(high - low + 1)
}

// The kinds of case that have no notices and no role with its section's name, and how many of each
// a seed gives.
table PlainKind   | cases: Size {
  general         | 20
  interleaved     | 20
  contested       | 15
  dependent_cards | 10
  vendors         | 10
  owed_lines      | 5
  overpromised    | 5
}

const cases_with_notices = 50
const cases_with_namesakes = 60

pub fn draw_cases(seed: u64) -> List<Case> {
  var rng = random.new(seed), cases = List<Case>()
  for kind in plain_kinds() { cases.push(plain_case(edit rng, kind)) }
  for _ in 0..cases_with_notices { cases.push(case_with_notices(edit rng)) }
  for _ in 0..cases_with_namesakes { cases.push(case_with_namesakes(edit rng)) }
  cases
}

// Each kind, once for each of its cases.
fn plain_kinds() -> List<PlainKind> {
  PlainKind.all.flat_map(kind => List.filled(kind.cases, kind))
}

fn plain_case(edit rng: random.Rng, kind: PlainKind) -> Case {
  match kind {
    :general => general_case(edit rng)
    :interleaved => interleaved_case(edit rng)
    :contested => contested_case(edit rng)
    :dependent_cards => dependent_cards_case(edit rng)
    :vendors => vendors_case(edit rng)
    :owed_lines => owed_lines_case(edit rng)
    :overpromised => overpromised_case(edit rng)
  }
}

fn any_plain_case(edit rng: random.Rng) -> Case {
  kinds = plain_kinds()
  plain_case(edit rng, kinds[rng.below(kinds.size)])
}

fn general_case(edit rng: random.Rng) -> Case {
  var people = List<Person>(), sections = List<Section>(), promises = List<Promise>()
  for n in 0..draw(edit rng, 2, 20) {
    section = section_names[rng.below(3)]
    people.push(samples.person("p{n}", section, draw(edit rng, 0, 4), role_names[rng.below(2)]))
  }

  for name in section_names {
    sections.push(Section {
      name,
      columns: [draw(edit rng, 1, 2), draw(edit rng, 1, 4)],
      allowance: if rng.below(3) == 0 { draw(edit rng, 0, 3) } else { none },
      name_size: if rng.below(3) == 0 { draw(edit rng, 4, 20) } else { none },
    })
  }

  for _ in 0..rng.below(9) { promises.push(random_promise(edit rng, min(people.size, 6))) }

  timing = Timing {
    frames: draw(edit rng, 0, 300),
    max_pixels_per_second: draw(edit rng, 24, 80),
    screen_height: 100,
  }

  policy = Policy.all[rng.below(2)]
  Case { plan: Plan { timing, style: samples.style, policy, sections, promises }, people }
}

fn random_pair(edit rng: random.Rng, among: Size) -> (Label, Label) {
  holder = rng.below(among)
  ("p{holder}", "p{(holder + 1 + rng.below(among - 1)) % among}")
}

fn random_promise(edit rng: random.Rng, among: Size) -> Promise {
  (id, other) = random_pair(edit rng, among)
  match rng.below(9) {
    0 => samples.credit(id)
    1 => samples.card(id, draw(edit rng, 1, 60))
    2 => samples.own_line(id)
    3 => samples.min_size(id, draw(edit rng, 1, 105))
    4 => samples.as_large_as(id, other)
    5 => samples.first(id)
    6 => samples.min_lines(section_names[rng.below(3)], draw(edit rng, 1, 4))
    else => samples.before(id, other)
  }
}

// Most of the people are in one role, where promises put shared lines ahead of lines alone.
fn interleaved_case(edit rng: random.Rng) -> Case {
  var case = general_case(edit rng)
  among = min(case.people.size, draw(edit rng, 3, 9))
  for at, edit person in case.people {
    if at < among or rng.below(3) == 0 { (person.section, person.role) = ("Art", "Artist") }
  }

  case.plan.timing.frames = draw(edit rng, 60, 240)
  case.plan.sections[0].columns = [draw(edit rng, 1, 3), draw(edit rng, 2, 4)]
  case.plan.sections[0].allowance = if rng.below(2) == 0 { draw(edit rng, 2, 6) } else { none }
  case.plan.promises.truncate(3)
  for _ in 0..draw(edit rng, 1, 3) {
    (id, other) = random_pair(edit rng, among)
    case.plan.promises.push(samples.own_line(id))
    case.plan.promises.push(samples.before(other, id))

    (earlier, later) = random_pair(edit rng, among)
    if rng.below(2) == 0 { case.plan.promises.push(samples.before(earlier, later)) }
  }

  if rng.below(2) == 0 {
    case.plan.promises.push(samples.min_lines("Art", draw(edit rng, 2, 7)))
  }

  rng.shuffle(edit case.plan.promises)
  case
}

// Two sections are promised about as many lines as their artists take with no spaces filled, and
// there's about enough time for that. Anyone else there would need a heading of their own.
fn owed_lines_case(edit rng: random.Rng) -> Case {
  var people = List<Person>(), sections = List<Section>(), promises = List<Promise>(), frames = 100
  for name in section_names[..2] {
    pairs = draw(edit rng, 1, 4)
    for n in 0..=2 * pairs { people.push(samples.person("{name}{n}", name)) }
    for n in 0..pairs {
      promises.push(samples.own_line("{name}{2 * n + 1}"))
      promises.push(samples.before("{name}{2 * n}", "{name}{2 * n + 1}"))
    }

    for n in 0..draw(edit rng, 1, 3) {
      role: Label = "Role {rng.below(3)}"
      people.push(samples.person("{name} extra {n}", name, draw(edit rng, 0, 4), role))
    }

    lines = draw(edit rng, 2 * pairs, 2 * pairs + 2)
    for _ in 0..rng.below(2) {
      promises.push(samples.min_lines(name, draw(edit rng, 2, lines)))
    }

    promises.push(samples.min_lines(name, lines))
    sections.push(Section {
      name,
      columns: [draw(edit rng, 1, 3), draw(edit rng, 2, 5)],
      allowance: if rng.below(3) == 0 { draw(edit rng, lines - 1, lines) } else { none },
    })

    frames += 10 * (lines + draw(edit rng, 1, 3))
  }

  Case { plan: Plan { ..samples.plan_of(frames, sections), promises }, people }
}

// Every section is promised lines, and has more roles than there may be time to give headings.
fn vendors_case(edit rng: random.Rng) -> Case {
  var people = List<Person>(), sections = List<Section>(), promises = List<Promise>(), frames = 100
  for name in section_names {
    for n in 0..draw(edit rng, 3, 8) {
      role: Label = if rng.below(2) == 0 { "Artist" } else { "Role {rng.below(3)}" }
      people.push(samples.person("{name}{n}", name, draw(edit rng, 0, 9), role))
    }

    lines = draw(edit rng, 1, 4)
    promises.push(samples.min_lines(name, lines))
    if rng.below(3) == 0 { promises.push(samples.credit("{name}0")) }
    sections.push(Section {
      name,
      columns: [draw(edit rng, 1, 2)],
      allowance: if rng.below(3) == 0 { none } else { lines },
    })

    frames += 10 * (lines + draw(edit rng, 2, 3))
  }

  rng.shuffle(edit promises)
  Case { plan: Plan { ..samples.plan_of(frames, sections), promises }, people }
}

// The vendors are promised more than their allowances or the time can give, and compete with a
// department that the policy favors.
fn overpromised_case(edit rng: random.Rng) -> Case {
  var case = if rng.below(3) == 0 { owed_lines_case(edit rng) } else { vendors_case(edit rng) }
  for section in case.plan.sections {
    if rng.below(2) == 0 {
      case.plan.promises.retain(
        promise => not (promise is :min_lines(terms) and terms.section == section.name)
      )
    }

    case.plan.promises.push(samples.min_lines(section.name, draw(edit rng, 2, 9)))
  }

  case.plan.sections.push(Section { name: "Story" })
  for n in 0..4 { case.people.push(samples.person("Story{n}", "Story", 50)) }
  if rng.below(2) == 0 { case.plan.promises.push(samples.min_size("Story3", 101)) }

  rng.shuffle(edit case.plan.promises)
  case
}

// A few people have many promises, and short cards that can clear the way for the others.
fn contested_case(edit rng: random.Rng) -> Case {
  var case = general_case(edit rng)
  case.people.truncate(draw(edit rng, 3, 7))
  case.plan.timing.frames = draw(edit rng, 100, 220)
  case.plan.timing.max_pixels_per_second = 24
  case.plan.promises.clear()
  for _ in 0..draw(edit rng, 4, 10) {
    (id, _) = random_pair(edit rng, case.people.size)
    case.plan.promises.push(
      if rng.below(3) == 0 {
        samples.card(id, draw(edit rng, 1, 30))
      } else {
        random_promise(edit rng, case.people.size)
      }
    )
  }

  case
}

// Promises of cards are mixed with those that a card can help or hinder, and room is often short.
fn dependent_cards_case(edit rng: random.Rng) -> Case {
  var case = contested_case(edit rng)
  case.plan.sections[0].allowance = draw(edit rng, 1, 2)
  case.plan.promises.truncate(2)
  for _ in 0..draw(edit rng, 2, 5) {
    (id, other) = random_pair(edit rng, case.people.size)
    case.plan.promises.push(samples.card(id, draw(edit rng, 1, 45)))
    case.plan.promises.push(match rng.below(3) {
      0 => samples.before(other, id)
      1 => samples.as_large_as(other, id)
      else => samples.credit(other)
    })
  }

  rng.shuffle(edit case.plan.promises)
  case
}

fn random_notice(edit rng: random.Rng, title: Label, sections: [Section]) -> Notice {
  section = sections[rng.below(sections.size)].name
  size = draw(edit rng, 4, if rng.below(8) == 0 { 130 } else { 30 })
  match rng.below(9) {
    0 => samples.opening(title, size - 3)
    1 => samples.closing(title, size - 3)
    2 => samples.block(title, size)
    3 | 4 => samples.block(title, size, section)
    else => samples.logo(title, size, section)
  }
}

// The fewest frames in which the model fits a plan's cards and blocks.
pub fn least_frames(plan: Plan) -> Count {
  var model = Model { plan, cards: [], sections: [], names: [] }
  model.plan.timing.frames = 0
  while not model.has_time_for(0) { model.plan.timing.frames += 1 }
  model.plan.timing.frames
}

// Any kind of case, with notices. It gets up to the time that they take, so it's still crowded.
pub fn case_with_notices(edit rng: random.Rng) -> Case {
  var case = any_plain_case(edit rng)
  for n in 0..draw(edit rng, 1, 7) {
    case.plan.notices.push(random_notice(edit rng, "n{n}", case.plan.sections))
  }

  least = least_frames(case.plan)
  case.plan.timing.frames = max(least, case.plan.timing.frames + draw(edit rng, 0, least + 30))
  case
}

// Any kind of case, in which most sections have a role with their own name, and some have one with
// another section's. That role may be anywhere in its section.
fn case_with_namesakes(edit rng: random.Rng) -> Case {
  var case = match rng.below(5) {
    0 => vendors_case(edit rng)
    1 => owed_lines_case(edit rng)
    2 => case_with_notices(edit rng)
    else => any_plain_case(edit rng)
  }

  for section in case.plan.sections {
    roles = case.people.filter(person => person.section == section.name).map(person => person.role)
    renamed = rng.choice(roles) else continue
    name = if rng.below(4) == 0 { section_names[rng.below(3)] } else { section.name }
    for edit person in case.people {
      if person.section == section.name and person.role == renamed { person.role = name }
    }
  }

  if rng.below(2) == 0 { rng.shuffle(edit case.people) }
  case.plan.timing.frames = max(least_frames(case.plan), case.plan.timing.frames - rng.below(21))
  case
}
