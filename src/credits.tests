import ./plan { Section }
import ./readouts { omitted, whole_roll }
import ./samples { person, plan_of }
import ./timing { FrameRate, Timing }

const art = Section { name: "Art" }

test "sections are in the plan's order, and names in the order that they were listed" {
  credits = allocate(plan_of(1000, [Section { name: "Story" }, Section { name: "Empty" }, art]), [
    person("a", "Art", 1),
    person("b", "Story"),
    person("c", "Art", 50),
  ])
  expect whole_roll(credits) == "STORY / Artist: / b / ART / Artist: / a / c"
  expect credits.schedule.frames == 170 and credits.omissions.is_empty()
}

test "those with the fewest weeks are left out, and a tie goes to whoever was listed first" {
  people = [
    person("a", "Art", 1),
    person("b", "Art", 5),
    person("c", "Art", 9),
    person("d", "Art", 5),
  ]
  credits = allocate(plan_of(each(140, 149), [art]), people)
  expect whole_roll(credits) == "ART / Artist: / b / c"
  expect omitted(credits) == [("d", :no_room), ("a", :no_room)]
}

test "someone who needs a heading is passed over for someone who only needs a line" {
  people = [person("a", "Art", 9), person("b", "Art", 5, "Lead"), person("c", "Art", 1)]
  expect omitted(allocate(plan_of(140, [art]), people)) == [("b", :no_room)]
}

test "a vendor's allowance holds however much time there is" {
  credits = allocate(plan_of(9000, [Section { name: "Fx", columns: [2], allowance: 1 }]), [
    person("a", "Fx", 1),
    person("b", "Fx", 2),
    person("c", "Fx", 3),
  ])
  expect whole_roll(credits) == "FX / Artist: / b c"
  expect omitted(credits) == [("a", :over_allowance)]
}

test "with too few frames for one line, everyone is on the omissions list" {
  credits = allocate(plan_of(each(0, 129), [art]), [person("a", "Art")])
  expect credits.schedule.frames == 0 and omitted(credits) == [("a", :no_room)]
}

test "the largest numbers don't overflow" {
  most = 1_000_000
  timing = Timing {
    frames: most,
    max_pixels_per_second: most,
    frame_rate: FrameRate { frames: each(1, most), seconds: most },
    screen_height: most,
  }

  sections = [Section { name: "Art", columns: [1, most], allowance: most, name_size: most }]
  credits =
    allocate(Plan { timing, sections }, [person("a", "Art", most), person("b", "Art", most)])
  expect whole_roll(credits) == "ART / Artist: / a / b"
}

test "nobody at all makes empty credits" {
  credits = allocate(plan_of(500, []), [])
  expect credits.schedule.frames == 0 and credits.omissions.is_empty()
}
