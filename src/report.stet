// The credits as text for the producer, with what needs a decision ahead of the list itself.

import unicode
import ./credits { Conflict, Credits, Omission, Share }
import ./notice { Notice }
import ./plan { Plan }
import ./schedule { Content, Schedule, Still }
import ./timing { FrameRate, Timing }

pub fn report(credits: Credits, plan: Plan) -> Text {
  var parts: List<Text> = [
    summary(credits, plan.timing),
    conflicts_table(credits.conflicts),
    omissions_table(credits.omissions),
  ]
  if not credits.logos_not_shown.is_empty() {
    parts.push(logos_table(credits.logos_not_shown, plan.notices))
  }

  parts.push(shares_table(credits.shares))
  parts.push(credit_list(credits.schedule, plan.timing.frame_rate))
  parts.join("\n")
}

fn summary(credits: Credits, timing: Timing) -> Text {
  frames = credits.schedule.frames
  speed = credits.schedule.pixels_per_frame
  credited = credits.schedule.shown_ids().size
  """
    Running time  {timecode(frames, timing.frame_rate)}, {frames} of {timing.frames} frames
    Scroll speed  {speed.with_noun("pixel", "pixels")} a frame, of at most {timing.top_speed()}
    Credited      {credited} of {credited + credits.omissions.size}

    """
}

fn conflicts_table(conflicts: [Conflict]) -> Text {
  var rows = List<List<Text>>()
  for conflict in conflicts {
    var reason: Text = conflict.reason.text
    if not conflict.rivals.is_empty() {
      reason.add(" (" + conflict.rivals.map(number => "promise {number}").join(", ") + ")")
    }

    rows.push(["promise {conflict.number}", conflict.promise.text(), reason])
  }

  titled("Conflicts", rows)
}

fn omissions_table(omissions: [Omission]) -> Text {
  var rows = List<List<Text>>()
  for omitted in omissions {
    person = omitted.person
    weeks = person.weeks.with_noun("week", "weeks")
    rows.push([person.id, person.name, person.section, person.role, weeks, omitted.reason.text])
  }

  titled("Left out", rows)
}

fn logos_table(titles: [Text], notices: [Notice]) -> Text {
  not_shown = Set.of(titles)
  var rows = List<List<Text>>()
  for notice in notices {
    if notice is :logo(logo) and not_shown.has(logo.title) { rows.push([logo.title, logo.section]) }
  }

  titled("Logos not shown", rows)
}

fn shares_table(shares: [Share]) -> Text {
  var rows = List<List<Text>>()
  for share in shares {
    rows.push([
      share.section,
      "{share.credited} of {share.submitted} credited",
      share.lines.with_noun("line", "lines"),
      share.columns.with_noun("column", "columns"),
    ])
  }

  titled("Sections", rows)
}

fn credit_list(timed: Schedule, rate: FrameRate) -> Text {
  var rows = timed.opening.map(still => still_row("opening", still, rate))
  for card in timed.cards {
    text = "[card] {card.name.role}: {card.name.name}"
    rows.push([timecode(card.start, rate), timecode(card.end, rate), "{card.name.size} px", text])
  }

  for line in timed.roll {
    text = line_text(line.content)
    rows.push([timecode(line.start, rate), timecode(line.end, rate), "{line.size} px", text])
  }

  for still in timed.closing { rows.push(still_row("closing", still, rate)) }

  titled("Credit list", rows)
}

// A still has no size.
fn still_row(kind: Str, still: Still, rate: FrameRate) -> List<Text> {
  [timecode(still.start, rate), timecode(still.end, rate), "", "[{kind}] {still.title}"]
}

fn line_text(content: Content) -> Text {
  match content {
    :section(heading) => heading.title
    :role(heading) => "  {heading.title}"
    :names(row) => "    " + row.names.map(name => name.name).join(" | ")
    :block(block) => "[block] {block.title}"
    :logo(logo) => "[logo] {logo.title}"
  }
}

fn titled(title: Str, rows: [List<Text>]) -> Text {
  if rows.is_empty() { "{title}: none\n" } else { "{title}:\n{unicode.format_table(rows, [])}" }
}

// Non-drop-frame timecode, which counts 23.976 frames a second as 24.
fn timecode(frame: Int, rate: FrameRate) -> Text {
  base = rate.frames.ceil_div(rate.seconds)
  seconds = frame / base
  [seconds / 3600, seconds / 60 % 60, seconds % 60, frame % base].map(n => n.zero_pad(2)).join(":")
}

expect timecode(10_079, FrameRate { frames: 24 }) == "00:06:59:23"
expect timecode(86_425, FrameRate { frames: 24_000, seconds: 1001 }) == "01:00:01:01"
