// Files as people type and paste them, run through the command in the default style.

import server/scenarios
import ./command { Film, header }

// The text of the roll, and its frames. Everyone has to be in it.
fn Film.roll(self) -> (Text, Int) {
  credits = @credits()
  expect credits.omissions.is_empty()
  lines = credits.schedule.roll.map(line => match line.content {
    :section(titled) | :role(titled) | :block(titled) | :logo(titled) => titled.title
    :names(row) => row.names.map(name => name.name).join(" | ")
  })

  (lines.join(" / "), credits.schedule.frames)
}

fn Film.is_refused_on(self, line: Int) -> Bool {
  run = @run_for_json()
  run.exit_code == 2 and run.stdout == "" and run.stderr.contains(", on line {line}")
}

test "two quotes that are typed for ditto are refused, in any column" with scenarios {
  in_notes = """
    id,name,section,role,weeks,note
    a,Ann,Story,Artist,9,freelance
    b,Bob,Story,Artist,8,"
    c,Cy,Story,Artist,7,"
    """
  in_roles = """
    id,name,section,weeks,role
    a,Ann,Story,9,Artist
    b,Bob,Story,8,"
    c,Cy,Story,7,"
    """
  expect Film { frames: 400, people: each(in_notes, in_roles) }.is_refused_on(3)
}

test "a note may have several lines or many commas" with scenarios {
  people = """
    id,name,section,role,weeks,note
    a,Ann,Story,Artist,9,
    b,Bob,Story,Artist,8,"Left in May,
    back for reels 2, 3, 4, 5"
    c,Cy,Story,Artist,7,"Reels 1, 2, 3, 4, 5, 6"
    """
  expect Film { frames: 400, people }.roll() == ("Story / Artist / Ann / Bob / Cy", 331)
}

const composed = "D\u{e9}cor"
const decomposed = "De\u{301}cor"

test "a role that's typed in two ways has one heading" with scenarios {
  people = header + "a,Ann,Story,{composed},9\nb,Bob,Story,{decomposed},8\n"
  expect Film { frames: 322, people }.roll() == ("Story / {composed} / Ann / Bob", 322)
}

test "a section that's typed in two ways is one section, and its role has no heading"
    with scenarios {
  people = header + "a,Ann,{composed},{composed},9\nb,Bob,{decomposed},{decomposed},8\n"
  sections = "\{\"name\": \"{decomposed}\"}"
  expect Film { frames: 322, people, sections }.roll() == ("{composed} / Ann / Bob", 311)
}

fn ann_and(row: Str) -> Film {
  Film { frames: 400, people: header + "a,Ann,Story,Artist,9\n{row}\n" }
}

test "an invisible mark in a role or a name is refused" with scenarios {
  row = each(
    "b,Bob,Story,Artist\u{200b},8",
    "b,\u{200b},Story,Artist,8",
    "b,\u{202a}Bob,Story,Artist,8",
  )
  expect ann_and(row).is_refused_on(3)
}

test "a name with a non-joiner or a combining accent is shown unchanged" with scenarios {
  name = each("Bo\u{200c}b", "Be\u{301}b")
  expect ann_and("b,{name},Story,Artist,8").roll().0 == "Story / Artist / Ann / {name}"
}

test "white space outside quotes and rows of white space are passed over" with scenarios {
  row = `a, "Ann Lee, ACE", Story, Editor, 9`
  rows = each(
    row,
    row.replace(`",`, `" ,`),
    row.replace(` "`, "\u{a0}\""),
    row + "\n   ",
    row + "\n\u{a0}",
    row + "\n , , , ,\u{a0}",
  )
  expect Film { frames: 400, people: header + rows }.roll()
    == ("Story / Editor / Ann Lee, ACE", 314)
}
