// Checks the rules in NOTES.md and README.md on the random productions of cases.tests. The checks
// go by the plan, the result and the model in model.tests.

import random
import ./cases { Case, case_with_notices, draw_cases, least_frames }
import ./credits { Credits, allocate }
import ./model { Model }
import ./plan { Plan, Section }
import ./production { Production }
import ./promise { Promise }
import ./refusals { find_refusals }
import ./schedule { Row, Still }
import ./seating { longest_serving, seat_by_policy }

fn for_each_case(seed: u64, check: fn(Case, Credits)) {
  for case in draw_cases(seed) {
    credits = allocate(case.plan, case.people) catch e { panic("the case is valid, but {e}") }
    check(case, credits)
  }
}

fn rows_of(credits: Credits, section: Str) -> List<Row> {
  credits.schedule.roll.filter_map(line => {
    if line.content is :names(row) and row.names[0].section == section { row } else { none }
  })
}

test "everyone is listed exactly once, under their own headings" (seed: u64) {
  for_each_case(seed, (case, credits) => {
    var listed = credits.schedule.cards.map(card => card.name.id)
    var headings = List<(Text, Text)>(), section = "", role = ""
    for line in credits.schedule.roll {
      match line.content {
        :section(heading) => (section, role) = (heading.title, heading.title)
        :role(heading) => {
          role = heading.title
          expect not headings.has((section, role))
          headings.push((section, role))
        }
        :names(row) => for name in row.names {
          expect case.people.any(
            person => (person.id, person.name, person.section, person.role)
              == (name.id, name.name, section, role)
          )
          listed.push(name.id)
        }
        :block(_) | :logo(_) => (section, role) = ("", "")
      }
    }

    for omitted in credits.omissions { listed.push(omitted.person.id) }
    expect listed.sorted() == case.people.map(person => "{person.id}").sorted()
  })
}

test "no heading is shown twice running, and only what's shown takes room" (seed: u64) {
  for_each_case(seed, (case, credits) => {
    style = case.plan.style
    var bottom = 0, heading_above: Text? = none
    for line in credits.schedule.roll {
      if line.content is :section(heading) | :role(heading) {
        expect heading_above != heading.title
        heading_above = heading.title
      } else {
        heading_above = none
      }

      expect line.top - bottom == match line.content {
        :section(_) => style.section_gap
        :role(_) => style.role_gap
        :names(_) => style.name_gap
        :block(_) | :logo(_) => style.notice_gap
      }

      bottom = line.top + line.size
    }
  })
}

test "nothing overlaps, and the last line is gone before the closing cards or the end" (seed: u64) {
  for_each_case(seed, (case, credits) => {
    timed = credits.schedule
    var frame = timed.opening.last()?.end else 0, bottom = 0
    for card in timed.cards {
      expect card.start == frame
      frame = card.end
    }

    for line in timed.roll {
      expect line.top >= bottom and line.start >= frame
      if line.content is :names(row) { expect row.names.all(name => name.size == line.size) }
      bottom = line.top + line.size
    }

    expect frame <= timed.frames <= case.plan.timing.frames
    expect timed.pixels_per_frame * 24 <= case.plan.timing.max_pixels_per_second
    roll_end = timed.closing.first()?.start else timed.frames
    expect bottom == 0 or (roll_end - frame) * timed.pixels_per_frame >= bottom + 100
  })
}

test "each section's share agrees with the list" (seed: u64) {
  for_each_case(seed, (case, credits) => {
    expect credits.shares.size == case.plan.sections.size
    for share in credits.shares {
      rows = rows_of(credits, share.section)
      expect share.lines == rows.size
        and rows.all(row => row.columns == 1 or row.columns == share.columns)
      expect share.credited == credits.schedule.names().count(name => name.section == share.section)
      expect share.submitted == case.people.count(person => person.section == share.section)
    }
  })
}

test "sections keep to their allowances and layouts" (seed: u64) {
  for_each_case(seed, (case, credits) => {
    for section in case.plan.sections {
      rows = rows_of(credits, section.name)
      if section.allowance is some(most) { expect rows.size <= most }
      for row in rows {
        expect row.names.size <= row.columns
        if section.columns.has(row.columns) { continue }

        // Only a promise gives someone a line alone in a section that has no such layout.
        expect row.columns == 1 and is_promised(case, row.names[0].id)
      }
    }
  })
}

fn is_promised(case: Case, id: Str) -> Bool {
  case.plan.promises.any(promise => promise.people().has(id))
}

test "nobody is left out for a colleague who has fewer weeks and no promise" (seed: u64) {
  for_each_case(seed, (case, credits) => {
    for omitted in credits.omissions {
      for other in case.people {
        if (other.section, other.role) != (omitted.person.section, omitted.person.role) { continue }
        is_credited = credits.omissions.all(each => each.person.id != other.id)
        if is_credited and not is_promised(case, other.id) {
          expect other.weeks >= omitted.person.weeks
        }
      }
    }
  })
}

test "nobody is left out while a line of their role has an empty space" (seed: u64) {
  for_each_case(seed, (_, credits) => {
    for omitted in credits.omissions {
      for row in rows_of(credits, omitted.person.section) {
        if row.names[0].role == omitted.person.role { expect row.names.size == row.columns }
      }
    }
  })
}

// The plan with only the promises whose numbers pass the test.
fn Case.plan_with(self, is_included: fn(Int) -> Bool) -> Plan {
  var promises = List<Promise>()
  for at, promise in @plan.promises {
    if is_included(at + 1) { promises.push(promise) }
  }

  Plan { ..@plan, promises }
}

// The numbers of the promises that the library set out to keep. One that was refused may be kept by
// chance, but has no say in the order.
fn Case.accepted(self) -> List<Int> {
  production = Production.new(@plan, @people) catch e { panic("{e}") }
  refusals = find_refusals(production)
  List<Int>
    .filled_by(@plan.promises.size, at => at + 1)
    .filter(number => not refusals.has(number - 1))
}

fn model_of(case: Case) -> Model {
  accepted = case.accepted()
  Model.new(case.plan_with(number => accepted.has(number)), case.people) catch refusal {
    panic("the promises were accepted, but {refusal.reason.text}")
  }
}

// Whether the model finds an order, sizes and a choice of people that keep all of these promises.
fn Case.could_keep(self, numbers: [Int]) -> Bool {
  model = Model.new(@plan_with(number => numbers.has(number)), @people) catch _ { return false }
  model.can_keep_promises()
}

test "cards have the model's order, lengths and sizes" (seed: u64) {
  for_each_case(seed, (case, credits) => {
    expect credits.schedule.cards.map(card => (card.name, card.end - card.start))
      == model_of(case).cards
  })
}

test "sections and roles are in the model's order" (seed: u64) {
  for_each_case(seed, (case, credits) => {
    credited = credits.schedule.shown_ids()
    var expected = model_of(case).names
      .filter(name => credited.has(name.id))
      .map(name => (name.section, name.role))
    var shown =
      credits.schedule.names()[credits.schedule.cards.size..].map(name => (name.section, name.role))
    expected.dedup()
    shown.dedup()
    expect shown == expected
  })
}

test "each space goes to the first later name that may stand there" (seed: u64) {
  for_each_case(seed, (case, credits) => {
    model = model_of(case)
    credited = credits.schedule.shown_ids()
    for at, section in case.plan.sections {
      rows = rows_of(credits, section.name).map(row => row.names)
      filled = model.rows(section, credited, credits.shares[at].columns)
      owed = model.lines_owed(section, credited)
      expect if filled.size >= owed { rows == filled } else { rows.size == owed }
    }
  })
}

test "nobody who's left out would fit, even with every section at its tightest" (seed: u64) {
  for_each_case(seed, (case, credits) => {
    model = model_of(case)
    for omitted in credits.omissions {
      var credited = credits.schedule.shown_ids()
      credited.add(omitted.person.id)
      expect omitted.reason == model.obstacle(credited)
    }
  })
}

test "the policy credits exactly the people that the model does" (seed: u64) {
  for_each_case(seed, (case, credits) => {
    accepted = case.accepted()
    refused = case.plan_with(number => not accepted.has(number)).promises
    expect credits.schedule.shown_ids() == seat_by_policy(model_of(case), case.people, refused)
  })
}

test "promised lines have a section's longest-serving, unless they don't fit beside the others" (
  seed: u64,
) {
  for_each_case(seed, (case, credits) => {
    model = model_of(case)
    credited = credits.schedule.shown_ids()
    for section in case.plan.sections {
      deserving = longest_serving(model, case.people, section)
      if credited.has_all(deserving) { continue }

      members = case.people.filter(person => person.section == section.name)
      others = credited.difference(Set.of(members.map(person => "{person.id}")))
      expect model.obstacle(others.union(deserving)) == :no_room
    }
  })
}

test "nobody loses a promised line to fewer weeks, if the promises could be kept with them" (
  seed: u64,
) {
  for_each_case(seed, (case, credits) => {
    model = model_of(case)
    for section in case.plan.sections {
      owed = model.lines_owed(section, Set())
      for omitted in credits.omissions {
        if owed == 0 or omitted.person.section != section.name { continue }
        juniors = case.people.filter(person => {
          person.section == section.name
            and person.weeks < omitted.person.weeks
            and not is_promised(case, person.id)
        })

        rest = credits.schedule.shown_ids().difference(Set.of(juniors.map(each => "{each.id}")))
        if model.filled_lines(section, rest) < owed {
          expect not model.can_keep_promises(rest.keys() + ["{omitted.person.id}"])
        }
      }
    }
  })
}

fn is_promised_lines(case: Case, section: Str) -> Bool {
  case.plan.promises.any(promise => promise is :min_lines(terms) and terms.section == section)
}

test "the policy takes no room that could have gone toward a section's promised lines" (seed: u64) {
  for_each_case(seed, (case, credits) => {
    for conflict in credits.conflicts {
      :min_lines(terms) = conflict.promise else continue
      model = model_of(case)
      not_by_policy = credits.schedule.names()
        .filter(name => is_promised(case, name.id) or is_promised_lines(case, name.section))
        .map(name => name.id)
      for omitted in credits.omissions {
        if omitted.person.section != terms.section { continue }
        expect model.obstacle(Set.of(not_by_policy + ["{omitted.person.id}"])) is not none
      }
    }
  })
}

test "the model can't keep a conflict beside the accepted promises, and for the reason given" (
  seed: u64,
) {
  for_each_case(seed, (case, credits) => {
    accepted = case.accepted()
    for conflict in credits.conflicts {
      plan = case.plan_with(number => number == conflict.number or accepted.has(number))
      model = Model.new(plan, case.people) catch refusal {
        expect conflict.reason == refusal.reason
        continue
      }

      expect conflict.reason is :no_room | :over_allowance
      expect not model.can_keep_promises()
    }
  })
}

fn subsets(items: [Int]) -> List<List<Int>> {
  var all: List<List<Int>> = [[]]
  for item in items { all.append(all.map(subset => subset + [item])) }
  all
}

test "the earlier promise wins: no choice among the later cards would keep a conflict" (seed: u64) {
  for_each_case(seed, (case, credits) => {
    accepted = case.accepted()
    for conflict in credits.conflicts {
      earlier = accepted.filter(number => number < conflict.number)
      var later_cards = List<Int>()
      for at, promise in case.plan.promises {
        if at + 1 > conflict.number and promise is :solo_card(_) { later_cards.push(at + 1) }
      }

      for cards in subsets(later_cards) {
        expect not case.could_keep(earlier + [conflict.number] + cards)
      }
    }
  })
}

test "a conflict is real: it doesn't go away when only the kept promises are beside it" (
  seed: u64,
) {
  for_each_case(seed, (case, credits) => {
    // Promises are secured at the tightest layouts. A looser one can add up to a section's promised
    // lines by chance, with no more of its people, which the planner doesn't aim for.
    sections =
      case.plan.sections.map(each => Section { ..each, columns: [each.columns.max() else 1] })
    for conflict in credits.conflicts {
      var promises = List<Promise>()
      for at, promise in case.plan.promises {
        if at + 1 == conflict.number or credits.conflicts.all(each => each.number != at + 1) {
          promises.push(promise)
        }
      }

      again = allocate(Plan { ..case.plan, sections, promises }, case.people) catch e {
        panic("{e}")
      }

      expect not again.conflicts.is_empty()
    }
  })
}

test "a plan is refused with the least frames that its compulsory notices need" (seed: u64) {
  var rng = random.new(seed)
  for _ in 0..20 {
    var case = case_with_notices(edit rng)
    least = least_frames(case.plan)
    case.plan.timing.frames = least
    expect allocate(case.plan, case.people).schedule.frames == least
    if least == 0 { continue }

    case.plan.timing.frames = if rng.below(2) == 0 { least - 1 } else { rng.below(least) }
    expect allocate(case.plan, case.people) fails :too_few_frames(least)
  }
}

test "each block and logo is whole and in the model's place, or the logo is reported" (seed: u64) {
  for_each_case(seed, (case, credits) => {
    // A section's headings and names are one item, which has no height.
    var shown = List<(Text, Int)>(), bottom = 0
    for line in credits.schedule.roll {
      match line.content {
        :section(heading) => shown.push((heading.title, 0))
        :role(_) | :names(_) => expect shown.last()?.1 == 0
        :block(notice) | :logo(notice) => {
          shown.push((notice.title, line.size))
          expect line.top == bottom + 3
        }
      }

      bottom = line.top + line.size
    }

    model = model_of(case)
    var expected = List<(Text, Int)>()
    for section in model.sections {
      if not rows_of(credits, section).is_empty() {
        expected.push((section, 0))
        expected.append(model.logos(section))
      }

      expected.append(model.blocks(section))
    }

    expect shown == expected + model.blocks(none)
    expect credits.logos_not_shown == case.plan.notices.filter_map(notice => {
      :logo(logo) = notice else return none
      if rows_of(credits, logo.section).is_empty() { "{logo.title}" } else { none }
    })
  })
}

test "cards and the roll follow with no pause, at the slowest speed that ends in time" (seed: u64) {
  for_each_case(seed, (case, credits) => {
    timed = credits.schedule
    var opening = List<Still>(), closing = List<Still>(), frame = 0
    for notice in case.plan.notices {
      :opening_card(card) = notice else continue
      opening.push(Still { start: frame, end: frame + card.frames, title: card.title })
      frame += card.frames
    }

    frame += timed.cards.sum(card => card.end - card.start)
    var speed = 0
    if timed.roll.last() is some(last) {
      travel = last.top + last.size + 100
      left = case.plan.timing.frames - frame - timed.closing.sum(still => still.end - still.start)
      while speed * left < travel { speed += 1 }
      expect timed.roll.all(line => line.start == frame + line.top / speed)
      frame += travel.ceil_div(speed)
    }

    for notice in case.plan.notices {
      :closing_card(card) = notice else continue
      closing.push(Still { start: frame, end: frame + card.frames, title: card.title })
      frame += card.frames
    }

    expect (timed.opening, timed.closing) == (opening, closing)
    expect (timed.pixels_per_frame, timed.frames) == (speed, frame)
  })
}
