// The arithmetic of frames and pixels. The roll moves a whole number of pixels in each frame, since
// type that moves by a fraction of a pixel shimmers.

import json { Json }

// Far above any film's numbers, and low enough that a product of three of them fits in an Int.
const max_number = 1_000_000

pub type Count = Int where 0 <= it <= max_number
pub type Positive = Int where 1 <= it <= max_number

// Pixels a frame.
pub type Speed = Int where 1 <= it <= max_number * max_number

// A ratio, so that 23.976 is exact: 24000 frames in 1001 seconds.
pub data FrameRate { frames: Positive, seconds: Positive = 1 }

pub data Timing {
  frames: Count,                    // the allotted running time
  max_pixels_per_second: Positive,  // the reading limit
  frame_rate: FrameRate = FrameRate { frames: 24 },
  screen_height: Positive = 1080,
}
  where max_pixels_per_second * frame_rate.seconds >= frame_rate.frames,
    "the reading limit has to allow at least one pixel a frame"

pub Timing is Json

pub spec fn Timing.is_readable(self, speed: Int) -> Bool {
  speed * @frame_rate.frames <= @max_pixels_per_second * @frame_rate.seconds
}

// The fastest speed that the reading limit allows.
pub fn Timing.top_speed(self) -> Speed {
  claim @is_readable(result) and not @is_readable(result + 1)

  @max_pixels_per_second * @frame_rate.seconds / @frame_rate.frames
}

// The height of the tallest roll that can enter and leave the screen in the frames that the cards
// don't use.
pub fn Timing.room(self, card_frames: Size) -> Int {
  require card_frames <= @frames

  max((@frames - card_frames) * @top_speed() - @screen_height, 0)
}

// How many frames pass before the first `height` pixels of the roll have left the screen.
pub fn Timing.frames_to_clear(self, height: Size, speed: Speed) -> Int {
  claim (result - 1) * speed < height + @screen_height <= result * speed

  (height + @screen_height).ceil_div(speed)
}

// The slowest speed at which a roll ends in time.
pub fn Timing.slowest_speed(self, card_frames: Size, height: Size) -> Speed {
  proved require card_frames <= @frames and 0 < height <= @room(card_frames)
  claim @is_readable(result)
  claim card_frames + @frames_to_clear(height, result) <= @frames
  claim (result - 1) * (@frames - card_frames) < height + @screen_height

  (height + @screen_height).ceil_div(@frames - card_frames)
}
