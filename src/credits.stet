// The library's entry point, which shares the running time of the credits among a production's
// people.

import json { Json }
import ./award { award }
import ./plan { Person, Plan }
import ./production { Production }
import ./roll { Obstacle, Roll, Run }
import ./schedule { Schedule, schedule }
import ./tighten { choose_columns }

pub data Omission { person: Person, reason: Obstacle }

pub data Credits {
  schedule: Schedule,
  omissions: List<Omission>,  // most weeks first
}

pub Credits is Json

// Fails with a `production.Mistake` if the plan and the people don't match up.
pub fn allocate(plan: Plan, people: [Person]) -> Credits {
  claim if succeeds { result.schedule.is_in_time(plan.timing) }
  claim if succeeds { result.schedule.is_readable(plan.timing) }
  claim if succeeds {
    every person in people {
      result.schedule.shows(person.id)
        != any omitted in result.omissions { omitted.person == person }
    }
  }

  production = Production.new(plan, people)
  var runs = List<Run>()
  for at, role in production.roles {
    runs.push(Run { role: at, size: production.name_size(role.section), people: role.people })
  }

  runs.sort_by(run => production.roles[run.role].section)

  var roll = Roll.new(production, runs, plan.timing.room(0))
  award(production, edit roll)

  timed = schedule(plan.timing, [], roll.lines(choose_columns(production, roll)))
  Credits { omissions: find_omissions(people, roll, timed), schedule: timed }
}

// This goes by what the finished list shows, so that no slip in an earlier step can hide someone.
fn find_omissions(people: [Person], roll: Roll, timed: Schedule) -> List<Omission> {
  claim every person in people {
    timed.shows(person.id) != any omitted in result { omitted.person == person }
  }

  shown = timed.shown_ids()
  var omissions = List<Omission>()
  for at, person in people {
    if shown.has(person.id) { continue }
    reason = roll.obstacle(at) else panic("someone was left out though there's room for them")
    omissions.push(Omission { person, reason })
  }

  omissions.sorted_by(omitted => -omitted.person.weeks)
}
