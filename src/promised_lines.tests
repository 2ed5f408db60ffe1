import ./credits { Credits, allocate }
import ./plan { Label, Person, Plan, Section }
import ./promise { Promise }
import ./readouts { name_rows, refused, whole_roll }
import ./samples {
  art_and_fx, before, credit, first, in_default_style, min_lines, min_size, person, plan_of,
  with_two_roles,
}
import ./timing { Count }

test "promised lines go to a section's longest-serving, ahead of the policy" {
  expect name_rows(art_and_fx(160, [])) == "a b / c d"
  expect name_rows(art_and_fx(160, [min_lines("Fx", 1)])) == "a b / x"
  expect name_rows(art_and_fx(160, [min_lines("Fx", 1), credit("y")])) == "a b / y"
}

test "promised lines aren't needed once everyone in the section is credited" {
  expect art_and_fx(140, [min_lines("Art", 9)]).conflicts.is_empty()
  expect refused(art_and_fx(139, [min_lines("Art", 9)])) == [(1, :no_room)]
}

test "promised lines can't exceed an allowance" {
  expect refused(art_and_fx(999, [min_lines("Fx", 2)])) == [(1, :over_allowance)]
}

test "promised lines are filled from fewer roles if that's the only way that they fit" {
  expect name_rows(with_two_roles(150, [min_lines("Fx", 2)])) == "l / x y"

  credits = with_two_roles(149, [min_lines("Fx", 2)])
  expect name_rows(credits) == "x y / z" and credits.conflicts.is_empty()
}

test "a section's promised lines go by weeks, even if another section's can't" {
  var people: List<Person> = [
    person("s", "Fx", 90, "Supervisor"),
    person("x", "Fx", 2),
    person("y", "Fx", 1),
  ]
  for id in ["a", "b", "c"] {
    people.append([person(id, "Art"), person("lead {id}", "Art", 9, "Lead {id}")])
  }

  var promises: List<Promise> = [min_lines("Fx", 2), min_lines("Art", 3)]
  is_art_first = each(false, true)
  if is_art_first { promises.reverse() }

  // There's time for one more heading, which goes to the earlier promise.
  sections = [Section { name: "Fx", allowance: 2 }, Section { name: "Art", allowance: 3 }]
  credits = allocate(Plan { ..plan_of(200, sections), promises }, people)
  rows = if is_art_first { "x / y / a / b / lead a" } else { "s / x / a / b / c" }
  expect name_rows(credits) == rows and credits.conflicts.is_empty()
}

// Lantern is promised three lines, and the policy would give all of the room to Story.
fn story_and_lantern(frames: Count, allowance: Count?, later: [Promise] = []) -> Credits {
  sections = [Section { name: "Story" }, Section { name: "Lantern", allowance }]
  in_default_style(frames, sections, [min_lines("Lantern", 3)] + later, [
    person("Ann", "Story", 90),
    person("Bob", "Story", 80),
    person("Cy", "Story", 70),
    person("Di", "Story", 60),
    person("Ed", "Story", 50),
    person("Vi", "Lantern", 9),
    person("Wu", "Lantern", 8),
    person("Xi", "Lantern", 7),
  ])
}

test "a vendor that's promised more than its allowance still gets its allowance" {
  credits = story_and_lantern(375, allowance: 2)
  expect name_rows(credits) == "Ann / Bob / Vi / Wu" and credits.schedule.frames == 374
  expect refused(credits) == [(1, :over_allowance)]
}

test "a vendor that's promised more than there's time for gets the time that there is" {
  credits = story_and_lantern(330, allowance: none)
  expect name_rows(credits) == "Vi / Wu" and credits.schedule.frames == 322
  expect refused(credits) == [(1, :no_room)]
}

test "someone whose own promise is in conflict comes before lines that are" {
  credits = story_and_lantern(365, allowance: 2, later: [min_size("Ed", 2000)])
  expect name_rows(credits) == "Ed / Vi" and credits.schedule.frames == 357
  expect refused(credits) == [(1, :over_allowance), (2, :taller_than_screen)]
}

test "sections whose lines are in conflict go in the order of their promises" {
  (art, fx) = (min_lines("Art", 2), min_lines("Fx", 2))
  expect name_rows(art_and_fx(139, [art, fx])) == "a b"
  expect name_rows(art_and_fx(139, [fx, art])) == "x"
}

test "lines in conflict pass over someone whose heading doesn't fit" {
  sections = [Section { name: "Art" }, Section { name: "Fx" }]
  plan = Plan { ..plan_of(170, sections), promises: [credit("a"), min_lines("Fx", 3)] }
  credits = allocate(plan, [
    person("a", "Art", 90),
    person("b", "Art", 80),
    person("x", "Fx", 3),
    person("l", "Fx", 2, "Lead"),
    person("y", "Fx", 1),
    person("z", "Fx", 1),
  ])
  expect name_rows(credits) == "a / x / y" and refused(credits) == [(2, :no_room)]
}

// The longest-serving have roles of their own. Each id ends with `mark`.
fn crew(section: Label, mark: Str = "") -> List<Person> {
  [
    person("Sue{mark}", section, 90, "Supervisor"),
    person("Pat{mark}", section, 80, "Producer"),
    person("Ann{mark}", section, 3),
    person("Bob{mark}", section, 2),
    person("Cy{mark}", section, 1),
  ]
}

const lantern = Section { name: "Lantern", allowance: 3 }

test "promised lines go by weeks as far as there's time for the headings" {
  for (frames, rows, used) in [
    (341, "Ann / Bob / Cy", 331),
    (342, "Sue / Ann / Bob", 342),
    (352, "Sue / Ann / Bob", 342),
    (353, "Sue / Pat / Ann", 353),
  ] {
    credits = in_default_style(frames, [lantern], [min_lines("Lantern", 3)], crew("Lantern"))
    expect name_rows(credits) == rows and credits.schedule.frames == used
    expect credits.conflicts.is_empty()
  }
}

test "the next in weeks is tried when someone's heading would cost a promised line" {
  var people = crew("Lantern")
  people.append([
    person("Quin", "Lantern", 70, "Producer"),
    person("Ray", "Lantern", 60, "Producer"),
    person("Di", "Lantern", 1),
  ])

  credits = in_default_style(331, [lantern], [min_lines("Lantern", 3)], people)
  expect name_rows(credits) == "Pat / Quin / Ray" and credits.schedule.frames == 331
  expect credits.conflicts.is_empty()
}

test "the earliest promise of lines has first choice of the time for headings" {
  credits = in_default_style(
    424,
    [lantern, Section { name: "Kite", allowance: 3 }],
    [min_lines("Kite", 3), min_lines("Lantern", 3)],
    crew("Lantern") + crew("Kite", " K"),
  )
  expect name_rows(credits) == "Sue / Ann / Bob / Sue K / Pat K / Ann K"
  expect credits.schedule.frames == 424 and credits.conflicts.is_empty()
}

// Fx has one person for each of these roles, with ids from p0 and falling weeks.
fn fx_roll(frames: Count, roles: [Label], take promises: List<Promise>) -> Text {
  people = List.filled_by(roles.size, n => person("p{n}", "Fx", 9 - n, roles[n]))
  credits = allocate(Plan { ..plan_of(frames, [Section { name: "Fx" }]), promises }, people)
  expect credits.conflicts.is_empty()
  whole_roll(credits)
}

test "promised lines come from a role without a heading, if a larger one's doesn't fit" {
  expect fx_roll(130, ["Lead", "Lead", "Lead", "Fx", "Fx"], [min_lines("Fx", 2)]) == "FX / p3 / p4"
}

test "promised lines come from a later role, if an earlier one would bring back a heading" {
  expect fx_roll(150, ["Lead", "Lead", "Fx", "Fx", "Artist"], [min_lines("Fx", 3)])
    == "FX / p2 / p3 / Artist: / p4"
}

test "promised lines pass over a role without a heading, if an earlier one is needed anyway" {
  // The first promise alone would be cheapest with p3.
  promises: List<Promise> = [min_lines("Fx", each(1, 3)), min_lines("Fx", 3)]
  expect fx_roll(150, ["Lead", "Lead", "Lead", "Fx"], promises) == "FX / Lead: / p0 / p1 / p2"
}
