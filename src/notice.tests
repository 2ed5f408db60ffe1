import ./credits { Credits, allocate }
import ./plan { Label, Plan, Section }
import ./promise { Promise }
import ./readouts { refused, without_headings }
import ./samples {
  before, block, card, closing, credit, logo, min_lines, min_size, opening, person, plan_of,
}
import ./schedule { Still }
import ./timing { Count }

// Art has a and b, and Fx has x and y. Weeks fall from a to y, and all four take 180 frames.
fn with_notices(
  frames: Count,
  take notices: List<Notice>,
  take promises: List<Promise> = [],
) -> Credits {
  sections = [Section { name: "Art" }, Section { name: "Fx" }]
  allocate(Plan { ..plan_of(frames, sections), notices, promises, policy: :most_weeks }, [
    person("a", "Art", 9),
    person("b", "Art", 8),
    person("x", "Fx", 2),
    person("y", "Fx", 1),
  ])
}

fn times(stills: [Still]) -> Text {
  stills.map(still => "{still.title} {still.start}-{still.end}").join(", ")
}

test "opening cards come first and closing cards last, as listed and with no pause" {
  notices = [closing("Z", 7), opening("B", 5), closing("Y", 8), opening("A", 6)]
  timed = with_notices(999, notices, [card("a", 20)]).schedule
  expect times(timed.opening) == "B 0-5, A 5-11"
  expect timed.cards.map(each => (each.start, each.end)) == [(11, 31)]
  expect timed.roll[0].start == 32 and timed.roll.last()?.end == 201
  expect times(timed.closing) == "Z 201-208, Y 208-216" and timed.frames == 216
}

test "with no roll, closing cards follow the earlier cards" {
  timed = with_notices(50, [closing("Z", 7), opening("A", 6)], [card("a", 20)]).schedule
  expect times(timed.closing) == "Z 26-33" and timed.frames == 33
  expect timed.roll.is_empty() and timed.pixels_per_frame == 0
}

test "opening and closing cards take their time ahead of the policy and the promises" {
  notices = [opening("A", 10), closing("Z", 20)]
  expect without_headings(with_notices(210, notices)) == "a / b / x / y"
  expect without_headings(with_notices(209, notices)) == "a / b / x"
  expect refused(with_notices(159, notices, [credit("y")])) == [(1, :no_room)]
  expect refused(with_notices(79, notices, [card("a", 50)])) == [(1, :no_room)]
  expect refused(with_notices(80, notices, [card("a", 50)])) == []
}

test "a plan with too few frames for its cards is refused, with the least that they need" {
  notices = [opening("A", 10), closing("Z", 20)]
  expect with_notices(30, notices).schedule.frames == 30
  expect with_notices(each(0, 29), notices) fails :too_few_frames(30)
}

test "no two notices share a title, whatever their kinds" {
  expect with_notices(999, [opening("A", 1), closing("A", 2)]) fails :repeated_title("A")
}

const blocks: List<Notice> = [
  block("End 2", 10),
  block("Fx 1", 10, "Fx"),
  block("Art 2", 10, "Art"),
  block("End 1", 10),
  block("Art 1", 10, "Art"),
]

test "blocks are after their section or at the end, as listed, and move with their section" {
  expect without_headings(with_notices(999, blocks))
    == "a / b / [Art 2] / [Art 1] / x / y / [Fx 1] / [End 2] / [End 1]"
  expect without_headings(with_notices(999, blocks, [before("y", "b")]))
    == "x / y / [Fx 1] / a / b / [Art 2] / [Art 1] / [End 2] / [End 1]"
}

test "a block whose section has nobody in the roll stands where it would have been" {
  expect without_headings(with_notices(180, blocks, [credit("x")]))
    == "[Art 2] / [Art 1] / x / [Fx 1] / [End 2] / [End 1]"
}

test "a roll with only a block scrolls, even if it's taller than the screen" {
  credits = with_notices(410, [block("Legal", 300), closing("Z", 10)])
  expect credits.schedule.roll.map(line => (line.top, line.size, line.start, line.end))
    == [(3, 297, 3, 400)]
  expect times(credits.schedule.closing) == "Z 400-410" and credits.omissions.size == 4
}

test "a card that would crowd out a block is a conflict" {
  notices = [block("Legal", 10)]
  expect refused(with_notices(160, notices, [card("a", 50)])) == []
  expect refused(with_notices(159, notices, [card("a", 50)])) == [(1, :no_room)]
}

test "the least frames include the time for the blocks to cross the screen" {
  expect with_notices(each(0, 159), blocks + [opening("A", 10)]) fails :too_few_frames(160)
}

test "a block or a logo for an unknown section is refused" {
  expect with_notices(999, [
    each(block("A", 10, "Sound"), logo("A", 10, "Sound")),
  ]) fails :unknown_section("Sound")
}

// Only the last card is shorter than the line that it saves, and the larger type would take its
// time.
test "beside a block, the search for a helpful card doesn't try to replace the roll" {
  ids: List<Label> = ["a", "b", "c", "d", "e", "f", "g", "h", "i", "j", "k", "l"]
  cards = ids.map(id => card(id, if id == "l" { 5 } else { 40 }))
  promises = ids.map(id => credit(id)) + [min_size("a", 13)] + cards
  plan = Plan { ..plan_of(245, [Section { name: "Art" }]), notices: [block("Legal", 10)], promises }

  expect allocate(plan, ids.map(id => person(id, "Art"))).conflicts[0].number == 13
}

const logos: List<Notice> = [logo("Fx 2", 10, "Fx"), logo("Fx 1", 20, "Fx")]

test "logos are under their section's names and ahead of its blocks, and move with it" {
  notices = [block("Song", 10, "Fx")] + logos
  expect without_headings(with_notices(999, notices)) == "a / b / x / y / (Fx 2) / (Fx 1) / [Song]"
  expect without_headings(with_notices(999, notices, [before("y", "b")]))
    == "x / y / (Fx 2) / (Fx 1) / [Song] / a / b"
}

test "a section's first line needs room for all of its logos, and its second doesn't" {
  expect without_headings(with_notices(210, logos)) == "a / b / x / y / (Fx 2) / (Fx 1)"
  expect without_headings(with_notices(200, logos)) == "a / b / x / (Fx 2) / (Fx 1)"
  expect with_notices(200, logos).logos_not_shown.is_empty()
  expect without_headings(with_notices(199, logos)) == "a / b"
  expect with_notices(199, logos).logos_not_shown == ["Fx 2", "Fx 1"]
}

test "a promised line needs room for the logos too" {
  promise = each(credit("y"), min_lines("Fx", 1))
  expect refused(with_notices(160, logos, [promise])) == []
  expect refused(with_notices(159, logos, [promise])) == [(1, :no_room)]
}

test "a logo that isn't shown takes no room" {
  credits = with_notices(140, [logo("Huge", 1_000_000, "Art")])
  expect without_headings(credits) == "x / y" and credits.logos_not_shown == ["Huge"]
}

test "a solo card doesn't bring its section's logos" {
  credits = with_notices(999, logos, [card("x"), card("y")])
  expect without_headings(credits) == "a / b" and credits.logos_not_shown == ["Fx 2", "Fx 1"]
}

// The card is longer than x's line and headings, but shorter than those and the logos.
test "a promise is kept by a later card that saves its section's logos" {
  promises = [credit("a"), credit("x"), card("b", 40), card("x", 40)]
  credits = with_notices(170, logos, promises)
  expect without_headings(credits) == "a" and refused(credits) == [(3, :no_room)]
}
