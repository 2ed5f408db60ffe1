// Gives frames to cards and lines. The opening cards and then the solo cards come first, one after
// another. The roll then scrolls up from below the screen until its last line has left, and the
// closing cards follow.

import json { Json }
import ./landmarks { are_stills_of }
import ./listing { names_in }
import ./notice { NoticeCard }
import ./plan { Person }
import ./timing { Count, Positive, Speed, Timing }

// A person as they're shown, in type that's `size` pixels tall.
pub data Name { id: Text, name: Text, role: Text, section: Text, size: Positive }

// The name is one of these people's, with their own role and section.
pub spec fn Name.is_among(self, people: [Person]) -> Bool {
  any person in people {
    person.id == @id
      and person.name == @name
      and person.role == @role
      and person.section == @section
  }
}

// A section's or a role's heading, a block or a logo.
pub data Titled { title: Text }

// Names that are read from left to right. The last row of a role may have fewer than its columns.
pub data Row { columns: Positive, names: List<Name> }

pub type Content = section(Titled) | role(Titled) | names(Row) | block(Titled) | logo(Titled)

pub Content is Json { tag = :member("kind") }

pub data UntimedCard { name: Name, frames: Positive }
pub data UntimedLine { content: Content, gap: Count, size: Positive }

// Frames count from 0. A card or a line is on screen from `start` up to, but not including, `end`.
pub data Card { start: Int, end: Int, name: Name }

// An opening or a closing card.
pub data Still { start: Int, end: Int, title: Text }

// `top` is the distance in pixels from the top of the roll to the top of the line's type.
pub data Line { start: Int, end: Int, top: Int, size: Positive, content: Content }

pub data Schedule {
  frames: Int,
  pixels_per_frame: Int,  // 0 if there's no roll
  opening: List<Still> = [],
  cards: List<Card>,
  roll: List<Line>,
  closing: List<Still> = [],
}

// Nothing is on screen outside the allotted frames.
pub spec fn Schedule.is_in_time(self, timing: Timing) -> Bool {
  @frames <= timing.frames
    and (every still in @opening { 0 <= still.start < still.end <= @frames })
    and (every card in @cards { 0 <= card.start < card.end <= @frames })
    and (every line in @roll { 0 <= line.start < line.end <= @frames })
    and (every still in @closing { 0 <= still.start < still.end <= @frames })
}

// The roll is within the reading limit, and each line has the frames to cross the whole screen.
pub spec fn Schedule.is_readable(self, timing: Timing) -> Bool {
  timing.is_readable(@pixels_per_frame) and every line in @roll {
    (line.end - line.start) * @pixels_per_frame >= timing.screen_height + line.size
  }
}

// The roll starts below the screen when the solo cards end, and each line has left the top by its
// `end`.
pub spec fn Schedule.scrolls_clear(self, timing: Timing) -> Bool {
  every line in @roll {
    line.top >= 0
      and (line.end - @roll_start()) * @pixels_per_frame
        >= line.top + line.size + timing.screen_height
  }
}

// Whether the roll could be so many pixels taller, and still end in time at the reading limit.
pub spec fn Schedule.has_time_for(self, timing: Timing, pixels: Int) -> Bool {
  @roll_height() + pixels + timing.screen_height
    <= (timing.frames - @card_frames()) * timing.top_speed()
}

pub spec fn Schedule.roll_start(self) -> Int { @cards.last()?.end else @opening.last()?.end else 0 }

// Those of every kind of card.
pub spec fn Schedule.card_frames(self) -> Int {
  @roll_start() + @closing.sum(still => still.end - still.start)
}

pub spec fn Schedule.roll_height(self) -> Int {
  if @roll.last() is some(line) { line.top + line.size } else { 0 }
}

// Each card has the screen to itself, and each line is below the one before it.
pub spec fn Schedule.has_no_overlap(self) -> Bool {
  (every at in 1..@cards.size { @cards[at - 1].end <= @cards[at].start })
    and (every card in @cards {
      every line in @roll { card.end <= line.start }
    })
    and every at in 1..@roll.size { @roll[at - 1].top + @roll[at - 1].size <= @roll[at].top }
}

// The same for the stills: the opening ones are before all else, and the closing ones after it.
pub spec fn Schedule.has_stills_apart(self) -> Bool {
  are_back_to_back(@opening)
    and are_back_to_back(@closing)
    and (every still in @opening {
      (every card in @cards { still.end <= card.start })
        and (every line in @roll { still.end <= line.start })
        and every last in @closing { still.end <= last.start }
    })
    and every still in @closing {
      (every card in @cards { card.end <= still.start })
        and every line in @roll { line.end <= still.start }
    }
}

spec fn are_back_to_back(stills: [Still]) -> Bool {
  every at in 1..stills.size { stills[at - 1].end == stills[at].start }
}

pub spec fn Content.shown(self) -> [Name] {
  if self is :names(row) { row.names } else { [] }
}

pub spec fn Schedule.contents(self) -> [Content] { @roll.map(line => line.content) }

// Every name, in the order that the audience reads them: the cards, and then each row from left to
// right.
pub spec fn Schedule.reading(self) -> [Name] {
  @cards.map(card => card.name) + names_in(@contents())
}

pub spec fn Schedule.shows(self, id: Str) -> Bool {
  any name in @reading() { name.id == id }
}

pub spec fn Schedule.shows_nobody_twice(self) -> Bool {
  names = @reading()
  every later in 0..names.size {
    every earlier in 0..later { names[earlier].id != names[later].id }
  }
}

pub fn Schedule.shown_ids(self) -> Set<Text> {
  claim every id: Text { result.has(id) == @shows(id) }

  var ids = Set<Text>()
  for name in @names() { ids.add(name.id) }
  ids
}

pub fn Schedule.names(self) -> List<read Name> {
  claim result == @reading()

  var names = List<read Name>()
  for card in @cards { names.push(card.name) }
  for line in @roll {
    :names(row) = line.content else continue
    for name in row.names { names.push(name) }
  }

  names
}

pub fn schedule(
  timing: Timing,
  cards: [UntimedCard],
  lines: [UntimedLine],
  opening: [NoticeCard] = [],
  closing: [NoticeCard] = [],
) -> Schedule {
  spec card_frames =
    opening.sum(card => card.frames) + frames_of(cards) + closing.sum(card => card.frames)
  proved require card_frames <= timing.frames and height_of(lines) <= timing.room(card_frames)
  claim result.is_in_time(timing) and result.is_readable(timing)
  claim result.scrolls_clear(timing) and result.has_no_overlap() and result.has_stills_apart()
  claim result.card_frames() == card_frames and result.roll_height() == height_of(lines)
  claim result.cards.map(card => card.name) == cards.map(card => card.name)
  claim are_stills_of(result.opening, opening) and are_stills_of(result.closing, closing)
  claim result.contents() == contents_of(lines)
  claim every at, line in result.roll { line.size == lines[at].size }

  cards_start = opening.sum(card => card.frames)
  roll_start = cards_start + cards.sum(card => card.frames)
  closing_frames = closing.sum(card => card.frames)
  var speed = 0, roll = List<Line>(), roll_end = roll_start
  if not lines.is_empty() {
    height = lines.sum(line => line.gap + line.size)
    speed = timing.slowest_speed(roll_start + closing_frames, height)
    roll = time_lines(timing, lines, roll_start, speed)
    roll_end += timing.frames_to_clear(height, speed)
  }

  Schedule {
    frames: roll_end + closing_frames,
    pixels_per_frame: speed,
    opening: time_stills(opening, 0),
    cards: time_cards(cards, cards_start),
    roll,
    closing: time_stills(closing, roll_end),
  }
}

pub spec fn contents_of(lines: [UntimedLine]) -> [Content] { lines.map(line => line.content) }

pub spec fn frames_of(cards: [UntimedCard]) -> Int { cards.sum(card => card.frames) }

pub spec fn height_of(lines: [UntimedLine]) -> Int { lines.sum(line => line.gap + line.size) }

fn time_stills(cards: [NoticeCard], first_frame: Size) -> List<Still> {
  spec end = first_frame + cards.sum(card => card.frames)
  claim every still in result { first_frame <= still.start < still.end <= end }
  claim are_stills_of(result, cards)
  claim are_back_to_back(result) and (result.last()?.end else first_frame) == end
  claim result.sum(still => still.end - still.start) == end - first_frame

  var timed = List<Still>(), start: Int = first_frame
  for card in cards {
    timed.push(Still { start, end: start + card.frames, title: card.title })
    start += card.frames
  }

  timed
}

fn time_cards(cards: [UntimedCard], first_frame: Size) -> List<Card> {
  claim every card in result {
    first_frame <= card.start < card.end <= first_frame + frames_of(cards)
  }

  claim every at in 1..result.size { result[at - 1].end == result[at].start }
  claim (result.last()?.end else first_frame) == first_frame + frames_of(cards)
  claim result.map(card => card.name) == cards.map(card => card.name)

  var timed = List<Card>(), start: Int = first_frame
  for card in cards {
    timed.push(Card { start, end: start + card.frames, name: card.name })
    start += card.frames
  }

  timed
}

fn time_lines(timing: Timing, lines: [UntimedLine], first_frame: Size, speed: Speed) -> List<Line> {
  claim every line in result {
    first_frame <= line.start < line.end
      and (line.end - first_frame - 1) * speed < height_of(lines) + timing.screen_height
      and (line.end - line.start) * speed >= timing.screen_height + line.size
  }

  claim every at in 1..result.size { result[at - 1].top + result[at - 1].size <= result[at].top }
  claim result.size == lines.size and every at, line in result {
    line.content == lines[at].content and line.size == lines[at].size
  }

  claim if result.last() is some(last) { last.top + last.size == height_of(lines) }
  claim every line in result {
    line.top >= 0
      and (line.end - first_frame) * speed >= line.top + line.size + timing.screen_height
  }

  var timed = List<Line>(), bottom = 0
  for line in lines {
    top = bottom + line.gap
    bottom = top + line.size
    timed.push(Line {
      start: first_frame + top / speed,
      end: first_frame + timing.frames_to_clear(bottom, speed),
      top,
      size: line.size,
      content: line.content,
    })
  }

  timed
}
