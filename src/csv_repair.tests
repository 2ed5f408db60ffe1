import random
import ./plan { Person, read_people }

// Unicode's White_Space property, from the standard's list.
const white_space = "\t\n\u{b}\u{c}\r \u{85}\u{a0}\u{1680}\u{2000}\u{2001}\u{2002}\u{2003}\u{2004}"
  + "\u{2005}\u{2006}\u{2007}\u{2008}\u{2009}\u{200a}\u{2028}\u{2029}\u{202f}\u{205f}\u{3000}"

fn padding(edit rng: random.Rng) -> Text {
  kinds = white_space.char_list()
  var text = ""
  for _ in 0..rng.below(3) { text.push_char(kinds[rng.below(kinds.size)]) }
  text
}

fn padded_row(edit rng: random.Rng, cells: [Str]) -> Text {
  var padded = List<Text>(), row = ""
  for cell in cells { padded.push(padding(edit rng) + cell + padding(edit rng)) }
  csv.add_exact_row(edit row, padded, ',')
  row
}

test "any white space around any cell is trimmed, and what's inside stays" (seed: u64) {
  var rng = random.new(seed)
  (name, role) = ("Zoë\u{a0}\"Z\"  Ito, ACE", "Lead\u{3000}Editor")
  source = "\u{feff}"
    + padded_row(edit rng, ["id", "name", "section", "role", "weeks"])
    + padded_row(edit rng, ["z", name, "Story", role, "12"])
  expect read_people(source) == [Person { id: "z", name, section: "Story", role, weeks: 12 }]
}

test "a cell of only white space is refused, on the line where its row starts" (seed: u64) {
  var rng = random.new(seed)
  above = padded_row(edit rng, ["id", "name", "section", "role", "weeks", "note"])
    + padded_row(edit rng, ["a", "Ann", "Story", "Artist", "3", "two\nlines"])
    + "\n".repeat(rng.below(2))
  source = above + padded_row(edit rng, ["b", "", "Story", "Artist", "2", ""])
  _ = read_people(source) catch csv.RecordError(e) {
    expect (e.column.trim(), e.line) == ("name", above.count("\n") + 1)
    return
  }

  expect false
}

// Rows of cells for the people p0 and up, under a header that has its columns in any order.
fn random_sheet(edit rng: random.Rng, people: Size) -> List<List<Text>> {
  var header: List<Text> = ["id", "name", "section", "role", "weeks"]
  for n in 0..rng.below(3) { header.push("note {n}") }
  rng.shuffle(edit header)

  var sheet: List<List<Text>> = [header]
  for n in 0..people {
    sheet.push(header.map(column => if column == "id" { "p{n}" } else { "7" }))
  }

  sheet
}

test "wherever two stray quotes are typed, every row is a person or the file is refused" (
  seed: u64,
) {
  var rng = random.new(seed)
  for _ in 0..50 {
    var sheet = random_sheet(edit rng, 3)
    for _ in 0..2 {
      (row, column) = (1 + rng.below(3), rng.below(sheet[0].size))
      edit cell = sheet[row][column]
      cell = match rng.below(3) {
        0 => "\""
        1 => "\"{cell}"
        else => "{cell}\""
      }
    }

    source = sheet.map(row => row.join(",")).join(if rng.below(2) == 0 { "\n" } else { "\r\n" })
    people = read_people(source) catch _ { continue }
    expect people.size == 3
  }
}

test "a cell of several lines needs fewer commas than there are between the header's cells" {
  (line_break, title) = (each("\n", "\r\n", "\r"), each("note", `"note, if any"`))
  above = "id,name,section,role,weeks,{title}\na,Ann,Story,Artist,9,\"two\nlines\"\n"
  expect read_people(above + "b,Bob,Story,Artist,8,\",,,,{line_break}\"").size == 2
  expect read_people(above + "b,Bob,Story,Artist,8,\",,,,,{line_break}\"") fails csv.RecordError {
    line: 4,
    ..,
  }
}

test "a stray quote in the header can't hide the first row" {
  expect read_people(
    "id,name,section,role,weeks,\"\na,Ann,Story,Artist,9,\""
  ) fails csv.RecordError { line: 1, .. }
}

fn padding_within_line(edit rng: random.Rng) -> Text {
  padding(edit rng).replace("\n", "").replace("\r", "")
}

// The row as someone might type it, with needless quotes and white space, and blank rows above it.
fn typed_row(edit rng: random.Rng, cells: [Text]) -> Text {
  var lines = List<List<Text>>()
  for _ in 0..rng.below(3) { lines.push(List.filled(1 + rng.below(9), "")) }

  var quoted = List<Text>()
  for cell in cells {
    is_bare = not cell.has(',') and not cell.has('"') and not cell.has('\n') and rng.below(2) == 0
    quoted.push(if is_bare { cell } else { "\"" + cell.replace("\"", "\"\"") + "\"" })
  }

  var text = ""
  for line in lines + [quoted] {
    var padded = List<Text>()
    for cell in line {
      padded.push(padding_within_line(edit rng) + cell + padding_within_line(edit rng))
    }

    text.add(padded.join(",") + if rng.below(2) == 0 { "\n" } else { "\r\n" })
  }

  text
}

test "spare white space changes neither who's read nor the line that a message names" (seed: u64) {
  var rng = random.new(seed)
  name = "\"Z\" , \"Y\" \"X\" Ito, ACE"
  source = "\u{feff}".repeat(rng.below(2))
    + typed_row(edit rng, ["id", "", "name", "section", "role", "weeks", "note", ""])
    + typed_row(edit rng, ["z", "", name, "Story", "Editor", "12", "two\n , \nlines", ""])
  expect read_people(source)
    == [Person { id: "z", name, section: "Story", role: "Editor", weeks: 12 }]

  with_bad_row = source + typed_row(edit rng, ["y", "", "Yu", "Story", "Editor", "many", "", ""])
  _ = read_people(with_bad_row) catch csv.RecordError(e) {
    expect (e.column.trim(), e.line) == ("weeks", with_bad_row.count("\n"))
    return
  }

  expect false
}

test "white space doesn't excuse a misplaced quote" {
  name = each(`"Ann" "Lee"`, `Ann "Lee"`, `"Ann" Lee`, "\r\"Ann\"")
  expect read_people(
    "id,name,section,role,weeks\n , \na, {name} ,Story,Artist,1"
  ) fails csv.ParseError { line: 3, .. }
}

test "a column keeps the number of spaces that the header has around it" {
  header = "id,\u{a0} name\t,section,role,weeks,note, note,  note\n"
  expect read_people(header + "a,Ann,Story,Artist,1,,,").size == 1
  expect read_people(header + "a,,Story,Artist,1,,,") fails csv.RecordError {
    column: "  name ",
    ..,
  }
}
