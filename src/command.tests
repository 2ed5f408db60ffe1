// Runs the command on a film's two files, on a simulated machine.

import json
import server/scenarios { CommandResult, run_command }
import ./credits { Credits }
import ./main

pub const header = "id,name,section,role,weeks\n"

// `people` is the CSV file. Each other text goes between its field's brackets in the plan's JSON,
// and an empty one leaves the field out.
pub data Film {
  frames: Int,
  max_pixels_per_second: Int = 96,
  frame_rate: Text = "",
  style: Text = "",
  sections: Text = `{"name": "Story"}`,
  promises: Text = "",
  notices: Text = "",
  people: Text,
}

fn Film.plan(self) -> Text {
  var timing = "\"frames\": {@frames}, \"max_pixels_per_second\": {@max_pixels_per_second}"
  if not @frame_rate.is_empty() { timing.add(", \"frame_rate\": \{{@frame_rate}}") }

  var plan = "\"timing\": \{{timing}}, \"sections\": [{@sections}]"
  if not @style.is_empty() { plan.add(", \"style\": \{{@style}}") }
  if not @promises.is_empty() { plan.add(", \"promises\": [{@promises}]") }
  if not @notices.is_empty() { plan.add(", \"notices\": [{@notices}]") }
  "\{{plan}}"
}

// The files are named "plan" and "people".
pub fn Film.run(self, arguments: Str = "plan people") -> CommandResult {
  var result = CommandResult {}
  scenarios.run(
    main.main,
    autostart: false,
    files: [("plan", @plan()), ("people", @people)],
    () => { result = run_command(arguments) },
  )

  result
}

pub fn Film.run_for_json(self) -> CommandResult { @run("plan people --json") }

pub fn Film.credits(self, exit_code: Int = 0) -> Credits {
  run = @run_for_json()
  expect run.exit_code == exit_code and run.stderr == ""
  json.decode_strict<Credits>(run.stdout)
}
