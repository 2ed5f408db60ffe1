# Room in the End Credits

An animated feature can have fourteen hundred names and only seven minutes of credits. This library,
and the small command that drives it, decide who appears in that time and where.

You give it the people and a plan, which has the running time, the departments and outside studios,
and the promises in their contracts. It secures those promises, awards the remaining lines by
policy, and tightens departments into more columns only as far as it has to. Dedications, songs,
logos and legal text are timed along with the names. You get back a timed credit list, the promises
that are in conflict, and everyone who was left out.

## Run it

From the top of the project, build the command and run it on the example's
[plan](example/plan.json) and [people](example/people.csv):

    stet build -o tmp/credits
    tmp/credits example/plan.json example/people.csv

It prints this report, which begins with what the producer has to review. The credit list gives the
times at which each card and line comes on screen and is gone. Cards are stills, and the lines
scroll by in the roll.

    Running time  00:00:26:13, 637 of 640 frames
    Scroll speed  4 pixels a frame, of at most 4
    Credited      17 of 18

    Conflicts:
    promise 6  haddad before okafor  the order contradicts a promise that's kept (promise 1)

    Left out:
    cole  Max Cole  Lantern FX  Effects Artist  4 weeks  the section's line allowance is used up

    Sections:
    Direction   2 of 2 credited  0 lines  1 column
    Story       4 of 4 credited  3 lines  2 columns
    Animation   7 of 7 credited  4 lines  2 columns
    Lantern FX  4 of 5 credited  2 lines  2 columns

    Credit list:
    00:00:00:00  00:00:04:00  48 px  [card] Director: Adaeze Okafor
    00:00:04:00  00:00:07:00  48 px  [card] Producer: Per Lindqvist
    00:00:07:16  00:00:19:06  32 px  Story
    00:00:08:06  00:00:19:17  20 px    Head of Story
    00:00:08:13  00:00:20:08  48 px      Samira Haddad
    00:00:09:07  00:00:20:19  20 px    Story Artist
    00:00:09:15  00:00:21:03  24 px      Tom Bell | Zoë Ito
    00:00:09:23  00:00:21:12  24 px      Pilar Núñez
    00:00:10:21  00:00:22:12  32 px  Animation
    00:00:11:11  00:00:22:23  20 px    Animator
    00:00:11:19  00:00:23:07  24 px      Inès Moreau | Chidi Abara
    00:00:12:03  00:00:23:16  24 px      Wei Chen | Lerato Dube
    00:00:12:12  00:00:24:00  24 px      Rhys Evans | Simran Kaur
    00:00:12:20  00:00:24:09  24 px      João Silva
    00:00:13:18  00:00:25:09  32 px  Lantern FX
    00:00:14:08  00:00:25:20  20 px    Effects Artist
    00:00:14:16  00:00:26:04  24 px      Anna Berg | Jiho Park
    00:00:15:00  00:00:26:13  24 px      Meera Rao | Eli Wolf

Add `--json` to get the same result as JSON. There, frames count from 0, and a card or a line is on
screen from `start` up to, but not including, `end`.

The command exits with 0 if every promise is kept, and with 1 if any is in conflict, as in this
example. It exits with 2 for bad input, and with 3 if the output couldn't be written.

## What you supply

### The people

The people are a CSV file with the columns `id`, `name`, `section`, `role` and `weeks`. A section is
a department or an outside studio, and the weeks are those that the person worked. Someone who's
credited for two roles has two rows, with different ids.

For a list with no job titles, such as Special Thanks, give the section's exact name as the role.
That role's heading is then left out of the roll, and takes no room. List those people first in their
section: below another role's names the heading stays, so that they aren't credited with that role.

### The plan

The plan is a JSON file. Its numbers are whole and at most 1,000,000, and its sizes are in pixels.
The tables give defaults in parentheses.

| Field | What it has |
|-|-|
| `timing` | `frames` allotted, the reading limit `max_pixels_per_second`, `screen_height` (1080) and `frame_rate` (`{"frames": 24}`, and 23.976 is `{"frames": 24000, "seconds": 1001}`) |
| `sections` | The departments and outside studios, in running order. Each has a `name` and its permitted `columns` (`[1]`), and may have its own `name_size` and an `allowance`, which is the most lines of names that it can have |
| `policy` | `proportional` (the default) shares lines among sections by their total weeks, and each seats its longest-serving people. `most_weeks` seats the longest-serving of the whole film |
| `style` | Type sizes, and the gaps above them: `name_size` (24), `name_gap` (10), `role_size` (20), `role_gap` (24), `section_size` (32), `section_gap` (64), `card_size` (48) and `notice_gap` (64) |
| `promises` | The contract promises, with the most binding first |
| `notices` | What the credits hold besides names, if anything. Each has a `kind` and a `title` of its own |

| A promise's `kind` | Its fields | What's promised |
|-|-|-|
| `credit` | `person` | They appear |
| `solo_card` | `person`, `frames` (72) | A card alone, before the roll, for at least that long |
| `own_line` | `person` | A line that they don't share, or a card |
| `min_size` | `person`, `size` | Type at least that large. Type above the section's size takes a line alone |
| `as_large_as` | `person`, `other` | Both appear, and their type is no smaller than the other's |
| `before` | `person`, `other` | Both appear, and they're read first. Rows read from left to right |
| `first_in_section` | `person` | The first name under their section's heading, or a card |
| `min_lines` | `section`, `lines` | At least that many lines of names, or else nobody there is left out |

| A notice's `kind` | Its fields | Where it goes |
|-|-|-|
| `opening_card` | `frames` (72) | A still, before the solo cards |
| `closing_card` | `frames` (72) | A still, once the roll has left the screen |
| `block` | `height`, and optionally `after`, a section | In the roll, after that section. Without `after`, at the roll's very end |
| `logo` | `height`, `section` | In the roll, directly under that section's last line of names, ahead of its blocks |

`frames` and `height` are at least 1, and a block or a logo may be taller than the screen. Cards and
blocks are compulsory, and take their time ahead of every promise. If they don't fit by themselves,
the plan is bad input, and the message gives the least `frames` that they need. A logo is shown
exactly when its section has a line of names in the roll. The report lists any others under "Logos
not shown", which doesn't change the exit code.

In the JSON, `schedule` has the stills in `opening` and `closing`. Blocks and logos are lines of
`roll`, with their height as `size`, and `logos_not_shown` has the titles of the other logos.

## How the time is shared

1. The compulsory notices take their time.
2. The promises are secured. When two can't both be kept, the one that's listed later gives way, and
   is reported as a conflict. Promised lines go to the section's longest-serving people, as far as
   there's time for their role headings.
3. Everyone who's named in a conflict is offered a plain credit: first each `person`, and then each
   `other`.
4. A section whose promise of lines is in conflict is offered lines for its longest-serving people.
5. The policy awards the room that's left.

Where a promise puts a shared line ahead of a line alone, the role's later names move up to fill it,
as in "Ann | Cy | Di / Bob", unless that would break a promise.

[NOTES.md](NOTES.md) has the rules that always hold, and the finer ones, such as those for ties.

## Limits

These are about time and layout:

- The reading limit is rounded down to whole pixels a frame. So at 24 frames a second, a limit of 71
  is no faster than one of 48.
- Widths aren't measured, so permit only as many columns as a section's names fit in.
- Under the proportional policy, sections with no weeks come last, in their listed order.
- Lines alone never change places just to make room, since their order is billing. Nor does a role
  move ahead just to save its heading. If you want either, add a promise of order.

These are about promises:

- A promise of lines to a section with no people counts as kept.
- A promise of lines that's in conflict goes to the longest-serving, and may get fewer lines than
  would fit, since their role headings take room too.
- A section never takes fewer columns just to keep a promise of lines.
- A conflict gives one reason, and may have others. One that's short of time may also need more
  lines than its section's allowance.
- The search for a way to keep a promise counts on later cards only, and tries every choice among up
  to six that might help. A promise that needs some other later promise can lose to one that's
  listed between them.

A feature of 1,400 names takes about 0.03 s, or 1 s if everyone has a promise and half of those
conflict. But the time can grow faster than the names times the promises. With a credit promised to
everyone and then twelve cards, 1,400 names took 5 s, and 3,000 took 33 s. With the cards listed
first, each took under a second.

## Use the library

Another project uses the library by copying its source. Copy the `.stet` files in src/ and its
folders, apart from main.stet, which is the command.

`allocate` in [src/credits.stet](src/credits.stet) takes a `Plan` and the people, and does no input
or output. You can build those as values, or read them from the two files' text, as this function
does:

```stet
import ./credits { allocate }
import ./plan { read_people, read_plan }

fn left_out(plan_json: Str, people_csv: Str) -> List<Text> {
  credits = allocate(read_plan(plan_json), read_people(people_csv))
  credits.omissions.map(omitted => omitted.person.name)
}
```

## What's proved, and what's tested

`stet prove --thorough` checks the proofs, and `stet test --thorough --scripts` runs the tests.

### Proved

These are proved of `allocate`, for every plan and list of people. They're its claims in
[src/credits.stet](src/credits.stet).

- It refuses its input only for a repeated id, section name or title, an unknown person or section,
  a style or section whose names, headings or cards are taller than the screen, or compulsory
  notices that don't fit. It refuses all of those. Where it says how many frames the notices need,
  that's the least that they fit in.
- The cards and the roll fit in the allotted frames, notices included. Each card of any kind has the
  screen to itself, no line overlaps the one above it, and the last has scrolled off before the
  closing cards or the end.
- The roll is never faster than the reading limit, and each line has the frames to cross the whole
  screen at that speed.
- Each opening and closing card is shown once, at its full length and as listed. The opening ones
  are before everything else, and the closing ones after it.
- Each block is in the roll once and at its full height. So is each logo whose section has a line of
  names, and just the other logos are reported. A section's names are followed by its logos and then
  its blocks, each as listed, and blocks without `after` come last. The order of the sections, and
  so the place of a block whose section has nobody in the roll, is only tested.
- A promise is listed as a conflict exactly when the finished list doesn't keep it, by the table of
  promises above. That it couldn't have been kept is only tested.
- Every submitted person is in the credits or on the omissions list, and never on both.
- Each name that's shown is a submitted person's, and is shown once. In the roll it's under their
  own section's and role's headings. The section's heading does for a role of the same name, if no
  other role's comes in between.
- The roll never has the same heading on two lines running.
- No section has more lines of names than its allowance, and no row has more names than columns. A
  row has columns that its section permits, or is a line alone for someone who has a promise of a
  line alone or of size. That a promise of size needed that line is only tested.
- Someone is left out only if their section has used its whole allowance, or the finished list has
  no time for one more line of theirs. That line is counted with a section's and a role's heading.
  A section's first line also counts its logos, and a later one counts a second role heading only
  if the roll leaves out a role's heading in that section. That they wouldn't fit with fewer
  headings, in an empty space or in more columns is only tested. So is that the list wastes no time
  on gaps, type or cards that are larger than they need be.

Two more are proved of the step before the policy, `secure` in [src/secure.stet](src/secure.stet).
When it ends, everyone who's named in a promise that had to give way has a credit, or wouldn't fit
in their section's tightest columns. And a section whose promise of lines had to give way either has
those lines anyway, or has nobody left who'd fit. Who got that room, and that they keep it in the
finished list, is only tested.

The proofs don't rule out every panic. They also don't cover reading the files, or printing the
report and the JSON. So a "submitted person" is one who was read from the file, and that each row
becomes a person is only tested.

### Checked on every call

Every call checks that a promise that the library accepted fits when it's reserved, and is kept in
the finished list. The call panics if a bug ever breaks that.

Given that check, it's proved that a conflict's reason is at least possible for the plan:

- An allowance is blamed only if some section has one, and the order only if some promise is about
  order. Neither has to bear on the promise that's in conflict.
- The screen is blamed only if some promised size is taller than it.
- The time is blamed only if it's too short for every notice, every promised card, and a line for
  everyone and one to spare, each in the plan's largest type and with headings of its own.

Nearly any real film meets one of those, so this proof doesn't rule out a needless conflict.

### Only tested

The rest is only tested, with examples and a whole feature. These are also tested on small random
productions, against a slow model that's written from the rules (src/lineup.tests, src/model.tests
and src/seating.tests):

- The order and sizes of names, the solo cards' lengths, and who takes each empty space.
- Who gets promised lines, whether the promise is kept or in conflict, and who each policy credits.
- That a conflict couldn't have been kept. The model is told which promises the library accepted,
  and fails to keep the conflict beside those, and also beside just the earlier ones with any choice
  of the later cards. It tries every number of people from each role, but only in each section's
  tightest columns and in the one order that NOTES.md gives. Another order, a looser layout or some
  other choice of later promises can sometimes keep a conflict (see [Limits](#limits)).

These are tested without that model:

- That the search for later cards passes over none that would help.
- That no section has more columns than it needs.
- The gaps between lines, and so that a heading that's left out takes no room.
- The frame at which each line comes on screen, that the roll is as slow as the time allows, and
  that closing cards follow with no pause.
- Which promises a conflict is said to contradict, and each section's totals.
- Reading the files, and printing the report and the JSON.

## Fine points of the files

In the people's file, white space of any kind around a cell is trimmed, inside or outside its
quotes, though a line break outside them ends the row. A row with nothing but white space and commas
is skipped.

Two stray quotes, such as those typed for "ditto", can turn someone's row into part of a cell. So a
cell in any column, used or not, is bad input if it holds a line break and at least as many commas
as there are between the header row's cells. The message names the line where its row begins. Other
notes of several lines are accepted. This rule doesn't catch every stray quote. Four or more can
still hide a row, if some of them pair up within a line.

In both files, sections and roles are read in Unicode's composed form (NFC), so "Décor" is the same
however its accent was typed. Ids, names and titles are left as they are. None of these may hold a
control character, or U+200B, U+2028, U+2029, U+202A to U+202E, U+2060, U+2066 to U+2069 or U+FEFF.
Other look-alikes still differ, such as a Latin and a Cyrillic "A", or a space and a no-break space.
Only reading the files composes sections and roles, so values that you build yourself are compared
exactly.
