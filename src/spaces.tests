import ./credits { Credits, allocate }
import ./plan { Label, Layouts, Plan, Section }
import ./promise { Promise }
import ./readouts { name_rows, omitted, refused }
import ./samples { before, credit, first, min_lines, min_size, own_line, person, plan_of }
import ./timing { Count, Positive, Timing }

// A vendor with five people, in the default style.
fn lantern(
  take promises: List<Promise>,
  allowance: Count? = none,
  frames: Count = 1000,
  take columns: Layouts = [3],
  take role_of_di: Label = "Artist",
) -> Credits {
  plan = Plan {
    timing: Timing { frames, max_pixels_per_second: 96 },
    sections: [Section { name: "Lantern FX", columns, allowance }],
    promises,
  }

  allocate(plan, [
    person("Ann", "Lantern FX", 50),
    person("Bob", "Lantern FX", 40),
    person("Cy", "Lantern FX", 30),
    person("Di", "Lantern FX", 20, role_of_di),
    person("Ed", "Lantern FX", 10),
  ])
}

test "spaces ahead of a line alone are filled when the allowance is used up" {
  credits = lantern([first("Ann"), own_line("Bob")], allowance: 2)
  expect name_rows(credits) == "Ann Cy Di / Bob" and credits.conflicts.is_empty()
  expect omitted(credits) == [("Ed", :over_allowance)]
}

test "spaces ahead of a line alone are filled when time runs short" {
  credits = lantern([before("Ann", "Bob"), own_line("Bob")], frames: 322)
  expect name_rows(credits) == "Ann Cy Di / Bob" and credits.conflicts.is_empty()
  expect credits.schedule.frames == 322 and credits.schedule.pixels_per_frame == 4
  expect omitted(credits) == [("Ed", :no_room)]
}

test "a space is room for a promised credit" {
  credits = lantern([own_line("Bob"), credit("Ed"), first("Ann")], allowance: 2)
  expect name_rows(credits) == "Ann Cy Ed / Bob" and credits.conflicts.is_empty()
  expect omitted(credits) == [("Di", :over_allowance)]
}

test "someone who has to follow the line alone is passed over" {
  credits = lantern([own_line("Bob"), before("Ann", "Bob"), before("Bob", "Cy")])
  expect name_rows(credits) == "Ann Di Ed / Bob / Cy"
  expect credits.conflicts.is_empty() and credits.omissions.is_empty()
}

test "a promise that's in conflict keeps nobody from a space" {
  credits = lantern([own_line("Bob"), before("Ann", "Bob"), before("Bob", "Cy")], allowance: 2)
  expect name_rows(credits) == "Ann Cy Di / Bob" and refused(credits) == [(3, :over_allowance)]
  expect omitted(credits) == [("Ed", :over_allowance)]
}

test "spaces ahead of larger type are filled, in a loose layout and with time to spare" {
  credits = lantern([first("Ann"), min_size("Bob", 48)], columns: [2, 3])
  expect name_rows(credits) == "Ann Cy / Bob / Di Ed" and credits.shares[0].columns == 2
  expect credits.conflicts.is_empty() and credits.omissions.is_empty()
}

test "a space doesn't go to another role" {
  credits = lantern([first("Ann"), own_line("Bob")], allowance: 2, role_of_di: "Coordinator")
  expect name_rows(credits) == "Ann Cy Ed / Bob" and credits.conflicts.is_empty()
  expect omitted(credits) == [("Di", :over_allowance)]
}

test "filling a space saves the line between two lines alone" {
  credits = lantern(
    [own_line("Bob"), own_line("Di"), before("Ann", "Bob"), before("Cy", "Di")],
    allowance: 3,
  )
  expect name_rows(credits) == "Ann Cy Ed / Bob / Di"
  expect credits.conflicts.is_empty() and credits.omissions.is_empty()
}

// Unfilled, the artists take five lines, "a / b / c / d / e", and filled they take three. The
// section's other roles have one person each.
fn with_promised_lines(frames: Count, lines: Positive, roles: [Label]) -> Credits {
  var people = ["a", "b", "c", "d", "e"].map(id => person(id, "Fx", 9))
  for role in roles { people.push(person(role, "Fx", 1, role)) }

  promises: List<Promise> = [
    own_line("b"),
    own_line("d"),
    before("a", "b"),
    before("c", "d"),
    min_lines("Fx", lines),
  ]
  allocate(Plan { ..plan_of(frames, [Section { name: "Fx", columns: [3] }]), promises }, people)
}

test "promised lines go to more people, when filling spaces has saved some" {
  credits = with_promised_lines(190, 5, ["x", "y", "z"])
  expect name_rows(credits) == "a c e / b / d / x / y" and credits.conflicts.is_empty()
}

test "a name is passed over if nobody else fits in the promised line that it would give up" {
  for (frames, lines, rows) in [
    (160, 4, "a c / b / d / e"),
    (170, 5, "a / b / c / d / e"),
    (180, 5, "a c / b / d / e / x"),
  ] {
    credits = with_promised_lines(frames, lines, ["x", "y", "z"])
    expect name_rows(credits) == rows and credits.conflicts.is_empty()
    expect credits.omissions.all(omission => omission.reason is :no_room)
  }
}

test "nobody is passed over for promised lines once the whole section fits" {
  credits = with_promised_lines(170, 5, ["x"])
  expect name_rows(credits) == "a c e / b / d / x" and credits.conflicts.is_empty()
}

test "nobody is passed over for promised lines that are in conflict" {
  credits = with_promised_lines(169, 5, ["x", "y"])
  expect name_rows(credits) == "a c e / b / d" and refused(credits) == [(5, :no_room)]
}

test "lines held for one promise are given up when another needs the whole section credited" {
  var people = ["a", "b", "c", "d", "e", "f", "g"].map(id => person(id, "Fx"))
  people.append([person("x", "Fx", role: "Lead"), person("y", "Fx", role: "Runner")])

  var promises = List<Promise>()
  for (ahead, alone) in [("a", "b"), ("c", "d"), ("e", "f")] {
    promises.append([own_line(alone), before(ahead, alone)])
  }

  // The larger type would fit beside seven lines of artists, but not beside everyone.
  promises.append([min_lines("Fx", 7), min_lines("Fx", 9), min_size("b", 18)])

  plan = Plan { ..plan_of(200, [Section { name: "Fx", columns: [4] }]), promises }
  credits = allocate(plan, people)
  expect name_rows(credits) == "a c e g / b / d / f / x / y" and refused(credits) == [(9, :no_room)]
}
