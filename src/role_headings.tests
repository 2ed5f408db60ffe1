// Checks when a role with its section's name goes without a heading, and what that room is used
// for. One small film is run through the command, in the default style.

import server/scenarios
import ./command { Film, header }
import ./credits { Credits }
import ./readouts { refused, short_of_time, whole_roll }

const story = header + "ann,Ann,Story,Artist,90\nbob,Bob,Story,Artist,80\n"
const story_lines = "STORY / Artist: / ann / bob"
const xi = "xi,Xi,Thanks,Consultant,7\n"

fn vi_and_wu(role: Str = "Thanks") -> Text { "vi,Vi,Thanks,{role},9\nwu,Wu,Thanks,{role},8\n" }

// `thanked` has the rows of the people who follow Story's.
fn film(frames: Int, thanked: Str = vi_and_wu(), columns: Str = "1") -> Film {
  sections = "\{\"name\": \"Story\"}, \{\"name\": \"Thanks\", \"columns\": [{columns}]}"
  Film { frames, sections, people: story + thanked }
}

fn Credits.last_tops(self, count: Size) -> List<Int> {
  @schedule.roll.last_items(count).map(line => line.top)
}

// When the roll's last line starts and ends.
fn Credits.last_span(self) -> (Int, Int)? {
  @schedule.roll.last().map(line => (line.start, line.end))
}

test "a role with its section's name has no heading, and its names move up" with scenarios {
  credits = film(363).credits()
  expect whole_roll(credits) == "{story_lines} / THANKS / vi / wu"
  expect credits.schedule.pixels_per_frame == 4 and credits.schedule.frames == 363
  expect credits.last_tops(3) == [272, 314, 348] and credits.last_span() == (87, 363)
  expect credits.schedule.names().map(name => name.role) == ["Artist", "Artist", "Thanks", "Thanks"]
}

test "the report has no line for the heading, and gives the role of those left out" with scenarios {
  stdout = film(362).run().stdout
  expect stdout.contains("wu  Wu  Thanks  Thanks  8 weeks")
  expect stdout.ends_with("32 px  Thanks\n00:00:03:06  00:00:14:19  24 px      Vi\n")
}

test "the role's first name needs room for only the section's heading" with scenarios {
  credits = film(each(362, 355)).credits()
  expect short_of_time(credits) == "wu" and credits.schedule.frames == 355

  shorter = film(354).credits()
  expect short_of_time(shorter) == "vi wu"
  expect whole_roll(shorter) == story_lines and shorter.schedule.frames == 322
}

test "the room that's saved spares a section from tightening" with scenarios {
  expect film(363, columns: "1, 2").credits().shares[1].columns == 1

  credits = film(362, columns: "1, 2").credits()
  expect whole_roll(credits) == "{story_lines} / THANKS / vi wu" and credits.schedule.frames == 355
}

test "the room that's saved slows the roll" with scenarios {
  expect film(484).credits().schedule.pixels_per_frame == 3
  expect film(483).credits().schedule.pixels_per_frame == 4
}

test "the room that's saved keeps a promise" with scenarios {
  promises = `{"kind": "min_lines", "section": "Thanks", "lines": 2}`
  expect whole_roll(Film { ..film(311), promises }.credits()) == "THANKS / vi / wu"

  credits = Film { ..film(310), promises }.credits(exit_code: 1)
  expect refused(credits) == [(1, :no_room)]
  expect whole_roll(credits) == "THANKS / vi" and credits.schedule.frames == 303
}

test "a later role keeps its heading" with scenarios {
  credits = film(383, vi_and_wu() + xi).credits()
  expect whole_roll(credits) == "{story_lines} / THANKS / vi / wu / Consultant: / xi"
  expect credits.last_tops(2) == [396, 426]
}

test "a role in another case, or with another section's name, keeps its heading" with scenarios {
  role = each("thanks", "Story")
  expect whole_roll(film(374, vi_and_wu(role)).credits())
    == "{story_lines} / THANKS / {role}: / vi / wu"
  expect short_of_time(film(373, vi_and_wu(role)).credits()) == "wu"
}

test "a solo card still gives the role, and a logo moves up with the names" with scenarios {
  sample = Film {
    ..film(468),
    promises: `{"kind": "solo_card", "person": "vi"}`,
    notices: `{"kind": "logo", "title": "Lamp", "height": 100, "section": "Thanks"}`,
  }

  credits = sample.credits()
  expect credits.schedule.cards.map(card => (card.start, card.end)) == [(0, 72)]
  expect sample.run().stdout.contains("[card] Thanks: Vi\n")
  expect whole_roll(credits) == "{story_lines} / THANKS / wu / (Lamp)"
  expect credits.last_tops(2) == [314, 402] and credits.last_span() == (172, 468)
}

test "a blank role is still refused" with scenarios {
  run = film(999, vi_and_wu(" ")).run()
  expect run.exit_code == 2 and run.stderr.contains("can't be blank")
}

test "below another role's names, the heading stays and takes its room" with scenarios {
  sample = each(film(394, xi + vi_and_wu()), Film {
    ..film(394, vi_and_wu() + xi),
    promises: `{"kind": "first_in_section", "person": "xi"}`,
  })

  expect whole_roll(sample.credits())
    == "{story_lines} / THANKS / Consultant: / xi / Thanks: / vi / wu"
  expect sample.credits().schedule.frames == 394
}

test "an earlier role with nobody in the roll doesn't bring the heading back" with scenarios {
  thanked = xi + vi_and_wu()
  credits = film(each(363, 393), thanked).credits()
  expect whole_roll(credits) == "{story_lines} / THANKS / vi / wu"
    and short_of_time(credits) == "xi"

  promises = `{"kind": "solo_card", "person": "xi"}`
  expect whole_roll(Film { ..film(435, thanked), promises }.credits()) == whole_roll(credits)
}
