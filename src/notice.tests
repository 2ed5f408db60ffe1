import ./credits { Credits, allocate }
import ./obstacle { Obstacle }
import ./plan { Plan, Section }
import ./promise { Promise }
import ./samples { card, closing, credit, opening, outline, person, plan_of }
import ./schedule { Still }
import ./timing { Count }

// Art has a and b, and Fx has x and y. Weeks fall from a to y, and all four take 180 frames.
fn with_notices(
  frames: Count,
  take notices: List<Notice>,
  take promises: List<Promise> = [],
) -> Credits {
  sections = [Section { name: "Art" }, Section { name: "Fx" }]
  allocate(Plan { ..plan_of(frames, sections), notices, promises, policy: :most_weeks }, [
    person("a", "Art", 9),
    person("b", "Art", 8),
    person("x", "Fx", 2),
    person("y", "Fx", 1),
  ])
}

// The roll without its headings.
fn Credits.lines(self) -> Text {
  contents = @schedule.roll.map(line => line.content)
  outline(contents.filter(content => content is not :section(_) | :role(_)))
}

fn Credits.refused(self) -> List<(Int, Obstacle)> {
  @conflicts.map(conflict => (conflict.number, conflict.reason))
}

fn times(stills: [Still]) -> Text {
  stills.map(still => "{still.title} {still.start}-{still.end}").join(", ")
}

test "opening cards come first and closing cards last, as listed and with no pause" {
  notices = [closing("Z", 7), opening("B", 5), closing("Y", 8), opening("A", 6)]
  timed = with_notices(999, notices, [card("a", 20)]).schedule
  expect times(timed.opening) == "B 0-5, A 5-11"
  expect timed.cards.map(each => (each.start, each.end)) == [(11, 31)]
  expect timed.roll[0].start == 32 and timed.roll.last()?.end == 201
  expect times(timed.closing) == "Z 201-208, Y 208-216" and timed.frames == 216
}

test "with no roll, closing cards follow the earlier cards" {
  timed = with_notices(50, [closing("Z", 7), opening("A", 6)], [card("a", 20)]).schedule
  expect times(timed.closing) == "Z 26-33" and timed.frames == 33
  expect timed.roll.is_empty() and timed.pixels_per_frame == 0
}

test "opening and closing cards take their time ahead of the policy and the promises" {
  notices = [opening("A", 10), closing("Z", 20)]
  expect with_notices(210, notices).lines() == "a / b / x / y"
  expect with_notices(209, notices).lines() == "a / b / x"
  expect with_notices(159, notices, [credit("y")]).refused() == [(1, :no_room)]
  expect with_notices(79, notices, [card("a", 50)]).refused() == [(1, :no_room)]
  expect with_notices(80, notices, [card("a", 50)]).refused() == []
}

test "a plan with too few frames for its cards is refused, with the least that they need" {
  notices = [opening("A", 10), closing("Z", 20)]
  expect with_notices(30, notices).schedule.frames == 30
  expect with_notices(each(0, 29), notices) fails :too_few_frames(30)
}

test "no two notices share a title, whatever their kinds" {
  expect with_notices(999, [opening("A", 1), closing("A", 2)]) fails :repeated_title("A")
}
