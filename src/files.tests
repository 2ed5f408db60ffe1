// Files as people type and paste them, run through the command in the default style.

import json { Json }
import server/scenarios { CommandResult, run_command }
import ./credits { Credits }
import ./main

// `sections` is a piece of the plan's JSON.
data Files { people: Text, frames: Int = 400, sections: Text = `{"name": "Story"}` }

fn Files.run(self) -> CommandResult {
  plan = """
    \{"timing": \{"frames": {@frames}, "max_pixels_per_second": 96}, "sections": [{@sections}]}
    """
  var result = CommandResult {}
  scenarios.run(main.main, autostart: false, files: [("plan", plan), ("people", @people)], () => {
    result = run_command("plan people --json")
  })

  result
}

// The text of the roll, and its frames. Everyone has to be in it.
fn Files.roll(self) -> (Text, Int) {
  run = @run()
  expect run.exit_code == 0 and run.stderr == ""
  credits = json.decode_strict<Credits>(run.stdout)
  expect credits.omissions.is_empty()
  lines = credits.schedule.roll.map(line => match line.content {
    :section(heading) | :role(heading) | :block(heading) | :logo(heading) => heading.title
    :names(row) => row.names.map(name => name.name).join(" | ")
  })

  (lines.join(" / "), credits.schedule.frames)
}

fn Files.is_refused_on(self, line: Int) -> Bool {
  run = @run()
  run.exit_code == 2 and run.stdout == "" and run.stderr.contains(", on line {line}")
}

test "two quotes that are typed for ditto are refused, in any column" with scenarios {
  in_notes = """
    id,name,section,role,weeks,note
    a,Ann,Story,Artist,9,freelance
    b,Bob,Story,Artist,8,"
    c,Cy,Story,Artist,7,"
    """
  in_roles = """
    id,name,section,weeks,role
    a,Ann,Story,9,Artist
    b,Bob,Story,8,"
    c,Cy,Story,7,"
    """
  expect Files { people: each(in_notes, in_roles) }.is_refused_on(3)
}

test "a note may have several lines or many commas" with scenarios {
  people = """
    id,name,section,role,weeks,note
    a,Ann,Story,Artist,9,
    b,Bob,Story,Artist,8,"Left in May,
    back for reels 2, 3, 4, 5"
    c,Cy,Story,Artist,7,"Reels 1, 2, 3, 4, 5, 6"
    """
  expect Files { people }.roll() == ("Story / Artist / Ann / Bob / Cy", 331)
}
