// Answers that may surprise a coordinator but are meant, each of which README.md describes. They're
// run through the command, in the default style.

import server/scenarios
import ./command { Film, header }
import ./readouts { name_rows, refused, short_of_time, whole_roll }

const ann = header + "ann,Ann,Story,Artist,9\n"

test "a promise of lines to a section with no people counts as kept" with scenarios {
  film = Film {
    frames: 400,
    sections: `{"name": "Story"}, {"name": "Lantern"}`,
    promises: `{"kind": "min_lines", "section": "Lantern", "lines": 8}`,
    people: ann,
  }

  credits = film.credits()
  expect credits.conflicts.is_empty() and credits.schedule.frames == 314
  expect film.run().stdout.contains("Lantern  0 of 0 credited  0 lines")
}

// The longest-serving have roles of their own.
const fx_people = header + """
  ann,Ann,FX,Supervisor,90
  bob,Bob,FX,Producer,80
  cy,Cy,FX,Lead,70
  di,Di,FX,Artist,9
  ed,Ed,FX,Artist,8
  flo,Flo,FX,Artist,7
  gus,Gus,FX,Artist,6
  hal,Hal,FX,Artist,5
  ivy,Ivy,FX,Artist,4
  """

fn fx_promised_six_lines(frames: Int, sections: Str = `{"name": "FX"}`) -> Film {
  promises = `{"kind": "min_lines", "section": "FX", "lines": 6}`
  Film { frames, sections, promises, people: fx_people }
}

test "lines in conflict go to the longest-serving, though more lines would fit" with scenarios {
  kept = fx_promised_six_lines(356).credits()
  expect name_rows(kept) == "di / ed / flo / gus / hal / ivy" and kept.schedule.frames == 356

  short = fx_promised_six_lines(355).credits(exit_code: 1)
  expect refused(short) == [(1, :no_room)]
  expect name_rows(short) == "ann / bob / cy" and short.schedule.frames == 353
}

test "a conflict gives one reason, and may have others" with scenarios {
  sections = `{"name": "FX", "allowance": 4}`
  short = fx_promised_six_lines(330, sections).credits(exit_code: 1)
  expect refused(short) == [(1, :no_room)]
  expect name_rows(short) == "ann" and short.schedule.frames == 314

  long = fx_promised_six_lines(1000, sections).credits(exit_code: 1)
  expect refused(long) == [(1, :over_allowance)]
  expect name_rows(long) == "ann / bob / cy / di" and long.schedule.frames == 744
}

test "sections with no weeks come last, in their listed order" with scenarios {
  people = header + """
    ann,Ann,Story,Artist,9
    bob,Bob,Story,Artist,8
    cy,Cy,Thanks,Thanks,0
    di,Di,Thanks,Thanks,0
    ed,Ed,Thanks,Thanks,0
    flo,Flo,Thanks,Thanks,0
    gus,Gus,Thanks,Thanks,0
    hal,Hal,Babies,Babies,0
    """
  (story, thanks, babies) = (`{"name": "Story"}`, `{"name": "Thanks"}`, `{"name": "Babies"}`)

  thanks_first = Film { frames: 388, sections: "{story}, {thanks}, {babies}", people }.credits()
  expect short_of_time(thanks_first) == "gus hal" and thanks_first.schedule.frames == 380

  babies_first = Film { frames: 388, sections: "{story}, {babies}, {thanks}", people }.credits()
  expect name_rows(babies_first) == "ann / bob / hal / cy" and babies_first.schedule.frames == 387
}

test "a role doesn't move ahead to save its heading, even to keep a promise" with scenarios {
  (xi, vi) = ("xi,Xi,Thanks,Consultant,9\n", "vi,Vi,Thanks,Thanks,8\n")
  film = Film {
    frames: 322,
    sections: `{"name": "Thanks"}`,
    promises: `{"kind": "credit", "person": "xi"}, {"kind": "credit", "person": "vi"}`,
    people: header + xi + vi,
  }

  xi_first = film.credits(exit_code: 1)
  expect refused(xi_first) == [(2, :no_room)]
  expect name_rows(xi_first) == "xi" and xi_first.schedule.frames == 314

  vi_first = Film { ..film, people: header + vi + xi }.credits()
  expect whole_roll(vi_first) == "THANKS / vi / Consultant: / xi"
  expect vi_first.schedule.frames == 322
}

test "the reading limit is rounded down to whole pixels a frame" with scenarios {
  film = Film { frames: 450, people: ann }
  at_25 = Film { ..film, frame_rate: `"frames": 25` }.run().stdout
  expect at_25.contains("00:00:16:18, 418 of 450 frames")
  expect at_25.contains("3 pixels a frame, of at most 3")

  at_23_976 = Film { ..film, frame_rate: `"frames": 24000, "seconds": 1001` }.run().stdout
  expect at_23_976.contains("00:00:17:10, 418 of 450 frames")
  expect at_23_976.contains("3 pixels a frame, of at most 4")

  slow = Film { ..film, frames: 700, max_pixels_per_second: each(48, 71) }.run().stdout
  expect slow.contains("2 pixels a frame, of at most 2")
}
