// Checks how the command places, times, reports and refuses notices, on one small film that has
// every kind, in the default style.

import server/scenarios { CommandResult }
import ./command { Film, header }
import ./credits { Credits }
import ./readouts { refused, short_of_time, without_headings }
import ./schedule { Content }

const five_people = header + """
  ann,Ann,Story,Artist,90
  bob,Bob,Story,Artist,80
  cy,Cy,Story,Artist,70
  vi,Vi,Lantern,Artist,9
  wu,Wu,Lantern,Artist,8
  """

const studio = `{"kind": "closing_card", "title": "Studio"}`
const legal = `{"kind": "block", "title": "Legal", "height": 200}`
const songs = `{"kind": "block", "title": "Songs", "height": 300, "after": "Story"}`
const lamp = `{"kind": "logo", "title": "Lamp", "height": 100, "section": "Lantern"}`
const dedication = `{"kind": "opening_card", "title": "Dedication", "frames": 48}`
const five_notices = "{studio}, {legal}, {songs}, {lamp}, {dedication}"
const card_for_ann = `{"kind": "solo_card", "person": "ann"}`

const lantern = Film {
  frames: 764,
  sections: `{"name": "Story"}, {"name": "Lantern"}`,
  promises: card_for_ann,
  notices: five_notices,
  people: five_people,
}

fn Credits.top(self, title: Str) -> Int? {
  @schedule.roll.first_where(line => is_titled(line.content, title))?.top
}

// When a notice starts and ends.
fn Credits.span(self, title: Str) -> (Int, Int)? {
  for still in @schedule.opening + @schedule.closing {
    if still.title == title { return (still.start, still.end) }
  }

  line = try @schedule.roll.first_where(each => is_titled(each.content, title))
  (line.start, line.end)
}

fn is_titled(content: Content, title: Str) -> Bool {
  content is :block(notice) | :logo(notice) and notice.title == title
}

test "the report has each notice in its place" with scenarios {
  stdout = """
    Running time  00:00:31:20, 764 of 764 frames
    Scroll speed  4 pixels a frame, of at most 4
    Credited      5 of 5

    Conflicts: none

    Left out: none

    Sections:
    Story    3 of 3 credited  2 lines  1 column
    Lantern  2 of 2 credited  2 lines  1 column

    Credit list:
    00:00:00:00  00:00:02:00          [opening] Dedication
    00:00:02:00  00:00:05:00  48 px   [card] Artist: Ann
    00:00:05:16  00:00:17:06  32 px   Story
    00:00:06:06  00:00:17:17  20 px     Artist
    00:00:06:13  00:00:18:02  24 px       Bob
    00:00:06:22  00:00:18:10  24 px       Cy
    00:00:07:20  00:00:22:05  300 px  [block] Songs
    00:00:11:15  00:00:23:05  32 px   Lantern
    00:00:12:05  00:00:23:16  20 px     Artist
    00:00:12:12  00:00:24:01  24 px       Vi
    00:00:12:21  00:00:24:09  24 px       Wu
    00:00:13:19  00:00:26:02  100 px  [logo] Lamp
    00:00:15:12  00:00:28:20  200 px  [block] Legal
    00:00:28:20  00:00:31:20          [closing] Studio

    """
  expect lantern.run() == CommandResult { stdout }
}

test "blocks and logos are lines of the roll in the JSON" with scenarios {
  stdout = lantern.run_for_json().stdout
  expect stdout.contains(
    each(
      `{"start":188,"end":533,"top":272,"size":300,"content":{"kind":"block","title":"Songs"}}`,
      `{"start":331,"end":626,"top":844,"size":100,"content":{"kind":"logo","title":"Lamp"}}`,
      `{"start":372,"end":692,"top":1008,"size":200,"content":{"kind":"block","title":"Legal"}}`,
    )
  )
}

test "spare time slows the roll, and the closing card follows it at once" with scenarios {
  credits = Film { ..lantern, frames: 1000 }.credits()
  expect credits.schedule.pixels_per_frame == 3 and credits.schedule.frames == 955
  expect credits.span("Legal") == (456, 883) and credits.span("Studio") == (883, 955)
}

test "one frame less costs a name, unless a section can tighten" with scenarios {
  short = Film { ..lantern, frames: 763 }.credits()
  expect short_of_time(short) == "wu" and short.span("Studio") == (684, 756)

  sections = `{"name": "Story", "columns": [1, 2]}, {"name": "Lantern"}`
  tight = Film { ..lantern, frames: 763, sections }.credits()
  expect without_headings(tight) == "bob cy / [Songs] / vi / wu / (Lamp) / [Legal]"
  expect tight.top("Songs") == 238 and tight.span("Studio") == (684, 756)
}

test "a vendor and its logo are left out together" with scenarios {
  expect without_headings(Film { ..lantern, frames: 756 }.credits())
    == "bob / cy / [Songs] / vi / (Lamp) / [Legal]"

  credits = Film { ..lantern, frames: 755 }.credits()
  expect short_of_time(credits) == "vi wu" and credits.logos_not_shown == ["Lamp"]
  expect credits.top("Legal") == 636 and credits.span("Studio") == (599, 671)
}

test "a promised credit brings its logo" with scenarios {
  promises = card_for_ann + `, {"kind": "credit", "person": "vi"}`
  credits = Film { ..lantern, frames: 755, promises }.credits()
  expect without_headings(credits) == "bob / [Songs] / vi / (Lamp) / [Legal]"
  expect credits.span("Studio") == (675, 747)
}

test "the compulsory notices can take all of the time, but no more" with scenarios {
  credits = Film { ..lantern, frames: 547 }.credits(exit_code: 1)
  expect short_of_time(credits) == "ann bob cy vi wu"
  expect refused(credits) == [(1, :no_room)]
  expect credits.span("Dedication") == (0, 48) and credits.span("Songs") == (64, 409)
  expect credits.span("Legal") == (155, 475) and credits.span("Studio") == (475, 547)

  stderr = "credits: the compulsory notices don't fit: \"frames\" has to be at least 547\n"
  expect Film { ..lantern, frames: 546 }.run() == CommandResult { exit_code: 2, stderr }
}

test "a promise of order moves a section with its notices" with scenarios {
  promises = card_for_ann + `, {"kind": "before", "person": "vi", "other": "bob"}`
  credits = Film { ..lantern, promises }.credits()
  expect without_headings(credits) == "vi / wu / (Lamp) / bob / cy / [Songs] / [Legal]"
  expect (credits.top("Lamp"), credits.top("Songs"), credits.top("Legal")) == (272, 644, 1008)
}

test "notices count toward no allowance or promise of lines" with scenarios {
  credits = Film {
    ..lantern,
    style: `"notice_gap": 20`,
    sections: `{"name": "Story", "allowance": 0}, {"name": "Lantern", "allowance": 1}`,
    promises: `{"kind": "min_lines", "section": "Lantern", "lines": 1}`,
  }.credits()

  expect without_headings(credits) == "[Songs] / vi / (Lamp) / [Legal]"
  expect (credits.top("Songs"), credits.top("Lamp"), credits.top("Legal")) == (20, 514, 634)
  expect credits.schedule.pixels_per_frame == 3 and credits.span("Studio") == (686, 758)
  expect credits.shares[1].lines == 1
}

test "a tall block scrolls with no people at all" with scenarios {
  notices = `{"kind": "block", "title": "Tall", "height": 3000}`
  credits = Film { ..lantern, frames: 1036, promises: "", notices, people: header }.credits()
  expect credits.span("Tall") == (16, 1036) and credits.schedule.pixels_per_frame == 4
}

test "with time for only the cards, there's no roll" with scenarios {
  credits = Film {
    ..lantern,
    frames: 120,
    promises: "",
    notices: "{studio}, {lamp}, {dedication}",
  }.credits()

  expect credits.schedule.roll.is_empty() and credits.logos_not_shown == ["Lamp"]
  expect credits.span("Dedication") == (0, 48) and credits.span("Studio") == (48, 120)
  expect short_of_time(credits) == "ann bob cy vi wu"
}

test "a bad notice is refused, and the message says why" with scenarios {
  (sixth, reason) = each(
    (`"kind": "logo", "title": "X", "height": 1, "section": "Kite"`, `no section named "Kite"`),
    (`"kind": "block", "title": "X", "height": 1, "after": "Kite"`, `no section named "Kite"`),
    (`"kind": "opening_card", "title": "Songs"`, `two notices have the title "Songs"`),
    (`"kind": "block", "title": " ", "height": 1`, `"notices[5].title"`),
    (`"kind": "closing_card", "title": "a\u0092b"`, `"notices[5].title"`),
    (`"kind": "block", "title": "X", "height": 0`, `"notices[5].height"`),
    (`"kind": "logo", "title": "X", "height": 1000001, "section": "Story"`, `"notices[5].height"`),
    (`"kind": "closing_card", "title": "X", "frames": 0`, `"notices[5].frames"`),
    (`"kind": "opening_card", "title": "X", "frames": 1000001`, `"notices[5].frames"`),
    (`"kind": "logo", "title": "X", "height": 1`, `"notices[5].section"`),
    (`"kind": "block", "title": "X", "height": 1, "frames": 1`, `"notices[5].frames"`),
    (`"kind": "song", "title": "X"`, `"notices[5].kind"`),
  )
  run = Film { ..lantern, frames: 2000, notices: "{five_notices}, \{{sixth}}" }.run()
  expect run.exit_code == 2 and run.stdout == "" and run.stderr.contains(reason)
}
