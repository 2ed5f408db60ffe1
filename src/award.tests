import ./credits { allocate }
import ./plan { Person, Plan, Policy, Section }
import ./promise { Promise }
import ./samples { min_lines, person, plan_of }
import ./timing { Count }

// Art has 12 people of 50 weeks, and Fx has 10 of 20, so Art did three quarters of the work.
// Returns how many of each are credited when there's room for `lines` lines of names.
fn credited(policy: Policy, lines: Count, fx: Section = Section { name: "Fx" }) -> (Int, Int) {
  var people = List<Person>()
  for n in 0..12 { people.push(person("art {n}", "Art", 50)) }
  for n in 0..10 { people.push(person("fx {n}", "Fx", 20)) }

  plan = Plan { ..plan_of(140 + 10 * lines, [Section { name: "Art" }, fx]), policy }
  ids = allocate(plan, people).schedule.shown_ids()
  (ids.count(id => id.starts_with("art")), ids.count(id => id.starts_with("fx")))
}

test "lines are shared in proportion to weeks" {
  expect credited(:proportional, 4) == (3, 1)
  expect credited(:proportional, 12) == (9, 3)
}

test "a tie between sections goes to the one that's listed first" {
  expect credited(:proportional, 6) == (5, 1)
}

test "lines that a section can't use go to the others" {
  expect credited(:proportional, 20) == (12, 8)
  expect credited(:proportional, 12, Section { name: "Fx", allowance: 1 }) == (11, 1)
}

test "a share is counted in lines, so more columns credit more people" {
  expect credited(:proportional, 8, Section { name: "Fx", columns: [3] }) == (6, 6)
}

test "by most weeks, a section of short stays can get nothing" {
  expect credited(:most_weeks, 8) == (10, 0)
  expect credited(:most_weeks, 14) == (12, 2)
}

type Weeks = Count where 1 <= it <= 60
type Team = List<Weeks> where 1 <= it.size <= 8
type Lines = Count where it <= 24

// This doesn't follow the method's steps. It says what's fair of the outcome, in any method that
// rounds each share to the nearest line.
test "no line could move to another section and leave their shares closer" (
  teams: [Team; 3],
  lines: Lines,
) {
  var people = List<Person>(), sections = List<Section>(), promises = List<Promise>()
  for at, team in teams {
    sections.push(Section { name: "S{at}" })
    for n, weeks in team { people.push(person("{at} {n}", "S{at}", weeks)) }

    // A first line costs two headings as well, so each section is promised one.
    promises.push(min_lines("S{at}", 1))
  }

  shares = allocate(Plan { ..plan_of(190 + 10 * lines, sections), promises }, people).shares
  expect shares.sum(share => share.lines) == min(3 + lines, people.size)
  for giver, gives in shares {
    for taker, takes in shares {
      if giver == taker or gives.lines == 1 or takes.credited == takes.submitted { continue }

      // The gap between their lines for each week, over a common denominator.
      (a, b) = (teams[giver].sum(weeks => Int(weeks)), teams[taker].sum(weeks => Int(weeks)))
      expect (gives.lines * b - takes.lines * a).abs()
        <= ((gives.lines - 1) * b - (takes.lines + 1) * a).abs()
    }
  }
}
