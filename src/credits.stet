// The library's entry point, which shares the running time of the credits among a production's
// people.

import json { Json }
import ./award { award }
import ./obstacle { Obstacle, Refusal }
import ./plan { Person, Plan }
import ./production { Production, is_valid }
import ./promise { Promise }
import ./roll { Layout, Roll }
import ./schedule { Schedule, schedule }
import ./secure { find_refusals, secure }
import ./tighten { choose_layouts }
import ./typeset { typeset }

pub data Omission { person: Person, reason: Obstacle }

// A promise that isn't kept. Promises are numbered from 1, as the plan lists them. If the
// reason is :out_of_order, `rivals` has the numbers of the promises that it contradicts.
pub data Conflict { number: Int, promise: Promise, reason: Obstacle, rivals: List<Int> }

// What a section was given. `lines` counts its lines of names, and `credited` includes its cards.
pub data Share { section: Text, columns: Int, lines: Int, credited: Int, submitted: Int }

pub data Credits {
  schedule: Schedule,
  shares: List<Share>,  // in the plan's order
  conflicts: List<Conflict>,
  omissions: List<Omission>,  // most weeks first
}

pub Credits is Json

spec fn are_kept_or_reported(
  promises: [Promise],
  people: [Person],
  timed: Schedule,
  conflicts: [Conflict],
) -> Bool {
  every at, promise in promises {
    promise.is_kept(timed, people)
      != any conflict in conflicts { conflict.number == at + 1 and conflict.promise == promise }
  }
}

// Fails with a `production.Mistake` if the plan and the people don't match up.
pub fn allocate(plan: Plan, people: [Person]) -> Credits {
  claim succeeds == is_valid(plan, people)
  claim if succeeds { result.schedule.is_in_time(plan.timing) }
  claim if succeeds { result.schedule.is_readable(plan.timing) }
  claim if succeeds {
    are_kept_or_reported(plan.promises, people, result.schedule, result.conflicts)
  }

  claim if succeeds {
    every person in people {
      result.schedule.shows(person.id)
        != any omitted in result.omissions { omitted.person == person }
    }
  }

  production = Production.new(plan, people)
  refusals = find_refusals(production)
  var reserved = secure(production, refusals)
  award(production, edit reserved.roll)

  layouts = choose_layouts(reserved.roll)
  timed = schedule(plan.timing, reserved.cards, typeset(reserved.roll, layouts))
  Credits {
    shares: find_shares(production, reserved.roll, layouts),
    conflicts: find_conflicts(plan.promises, people, refusals, timed),
    omissions: find_omissions(people, reserved.roll, timed),
    schedule: timed,
  }
}

fn find_shares(production: Production, roll: Roll, layouts: [Layout]) -> List<Share> {
  List.filled_by(layouts.size, at => Share {
    section: production.plan.sections[at].name,
    columns: layouts[at].columns,
    lines: layouts[at].lines,
    credited: production.members[at].count(person => not roll.is_waiting(person)),
    submitted: production.members[at].size,
  })
}

// This goes by what the finished list shows, and takes only the reasons from the earlier steps.
fn find_conflicts(
  promises: [Promise],
  people: [Person],
  refusals: Map<Size, Refusal>,
  timed: Schedule,
) -> List<Conflict> {
  claim are_kept_or_reported(promises, people, timed, result)

  var conflicts = List<Conflict>()
  for at, promise in promises {
    if promise.is_kept(timed, people) { continue }
    refusal = refusals.get(at) else panic("a promise was accepted and then broken")
    rivals = refusal.promises.filter(other => other != at).map(other => other + 1).sorted()
    conflicts.push(Conflict { number: at + 1, promise, reason: refusal.reason, rivals })
  }

  conflicts
}

// This too goes by the finished list, so that no slip in an earlier step can hide someone.
fn find_omissions(people: [Person], roll: Roll, timed: Schedule) -> List<Omission> {
  claim every person in people {
    timed.shows(person.id) != any omitted in result { omitted.person == person }
  }

  shown = timed.shown_ids()
  var omissions = List<Omission>()
  for at, person in people {
    if shown.has(person.id) { continue }
    reason = roll.obstacle(at) else panic("someone was left out though there's room for them")
    omissions.push(Omission { person, reason })
  }

  omissions.sorted_by(omitted => -omitted.person.weeks)
}
