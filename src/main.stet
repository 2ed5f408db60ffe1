// credits PLAN PEOPLE [--json]

import cli
import io
import json
import system
import ./credits { allocate }
import ./plan { Person, Plan, read_people, read_plan }
import ./report { report }

// Shares the running time of a film's end credits, and prints the timed list and who's left out.
data Options {
  plan: cli.File,    // the timing, sections and promises, as JSON
  people: cli.File,  // CSV with the columns id, name, section, role and weeks
  json: Bool,        // print JSON in place of the producer's report
}

Options is cli.Cli { plan as "PLAN", people as "PEOPLE" }

const has_conflicts: u8 = 1
const bad_input: u8 = 2
const output_lost: u8 = 3

data Unreadable { message: Text }

fn load_plan(path: Path) -> Plan {
  source = io.read(path) catch e { fail Unreadable { message: "{e}" } }
  read_plan(source) catch e {
    fail Unreadable { message: "in the plan, {e.public_message()}" }
  }
}

fn load_people(path: Path) -> List<Person> {
  source = io.read_text(path) catch e { fail Unreadable { message: "{e}" } }
  read_people(source) catch e { fail Unreadable { message: "in the people, {e}" } }
}

fn stop(exit_code: u8, message: Str) -> u8 {
  io.report(exit_code, "credits: {system.unquoted_line(message)}")
}

fn main() -> u8 {
  options = cli.read<Options>("credits") catch e { return cli.report(e) }
  plan = load_plan(options.plan.path()) catch e { return stop(bad_input, e.message) }
  people = load_people(options.people.path()) catch e { return stop(bad_input, e.message) }
  credits = allocate(plan, people) catch e { return stop(bad_input, e.text()) }

  output = if options.json { json.encode(credits) + "\n" } else { report(credits, plan) }
  io.write_stdout(output) catch e { return stop(output_lost, "the output is incomplete: {e}") }

  if credits.conflicts.is_empty() { 0 } else { has_conflicts }
}
