const seven_minutes = Timing { frames: 10_080, max_pixels_per_second: 100 }

test "the top speed is rounded down to whole pixels" {
  expect seven_minutes.top_speed() == 4
  expect Timing { ..seven_minutes, max_pixels_per_second: 96 }.top_speed() == 4
  expect Timing { ..seven_minutes, max_pixels_per_second: 95 }.top_speed() == 3
}

test "a fractional frame rate is exact" {
  frame_rate = FrameRate { frames: 24_000, seconds: 1001 }

  // 42 pixels a frame is 1006.99 a second.
  expect Timing { frames: 1, max_pixels_per_second: 1007, frame_rate }.top_speed() == 42
  expect Timing { frames: 1, max_pixels_per_second: 1006, frame_rate }.top_speed() == 41
}

test "the room leaves time for the last line to cross the screen" {
  expect seven_minutes.room(80) == 40_000 - 1080
  expect seven_minutes.frames_to_clear(40_000 - 1080, 4) == 10_000
  expect seven_minutes.frames_to_clear(40_001 - 1080, 4) == 10_001
  expect seven_minutes.room(10_000) == 0
}

test "a short roll slows down" {
  expect seven_minutes.slowest_speed(80, 20_000 - 1080) == 2
  expect seven_minutes.slowest_speed(80, 20_001 - 1080) == 3
}

test "a reading limit below one pixel a frame is refused" {
  expect json.decode<Timing>(`{"frames":10,"max_pixels_per_second":23}`) fails json.Error { .. }
  expect json.decode<Timing>(`{"frames":10,"max_pixels_per_second":24}`).top_speed() == 1
}
