// At most four pixels a frame.
fn timing_of(frames: Count) -> Timing {
  Timing { frames, max_pixels_per_second: 100, screen_height: 100 }
}

fn card(frames: Positive) -> UntimedCard {
  UntimedCard { name: Name { id: "a", name: "Ann", role: "Lead", section: "Art", size: 9 }, frames }
}

const heading = UntimedLine { content: :section(Titled { title: "Art" }), gap: 5, size: 10 }

test "the roll follows the cards" {
  timed = schedule(timing_of(63), [card(10), card(20)], [heading, heading])
  expect timed.cards.map(each => (each.start, each.end)) == [(0, 10), (10, 30)]
  expect timed.roll.map(line => (line.top, line.start, line.end)) == [(5, 31, 59), (20, 35, 63)]
  expect timed.frames == 63 and timed.pixels_per_frame == 4
}

test "spare time slows the roll" {
  timed = schedule(timing_of(129), [], [heading, heading])
  expect timed.frames == 65 and timed.pixels_per_frame == 2
}

test "cards alone need no time for a roll" {
  timed = schedule(timing_of(10), [card(10)], [])
  expect timed.frames == 10 and timed.pixels_per_frame == 0
  expect schedule(timing_of(0), [], []).frames == 0
}
