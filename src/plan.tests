import random

const timing_json = `"timing": {"frames": 100, "max_pixels_per_second": 96}`

fn plan_with(section: Str) -> Plan { read_plan("\{{timing_json}, \"sections\": [{section}]}") }

test "a section has one column and no allowance unless it says otherwise" {
  expect plan_with(`{"name": "Story"}`).sections
    == [Section { name: "Story", columns: [1], allowance: none, name_size: none }]
}

test "an empty style or list is the same as none" {
  fields = "{timing_json}, \"sections\": []"
  expect read_plan("\{{fields}, \"style\": \{}, \"promises\": [], \"notices\": []}")
    == read_plan("\{{fields}}")
}

test "a misspelled field or an impossible layout is refused" {
  section = each(
    `{"name": "Story", "alowance": 3}`,
    `{"name": "Story", "allowance": -1}`,
    `{"name": "Story", "columns": []}`,
    `{"name": "Story", "columns": [0]}`,
    `{"name": " "}`,
  )
  expect plan_with(section) fails json.Error { .. }
}

test "people are read by column name, as a spreadsheet exports them" {
  source =
    "\u{feff}weeks,id,role,name,section,note\r\n12, z1 ,Editor,\"Zoë Ito, ACE\",Story,new\r\n"
  expect read_people(source)
    == [Person { id: "z1", name: "Zoë Ito, ACE", section: "Story", role: "Editor", weeks: 12 }]
}

test "a bad row is refused with its line" {
  row = each("a,Ann,Story,Artist,-1", "a,,Story,Artist,1", "a,\"An\nn\",Story,Artist,1")
  expect read_people("id,name,section,role,weeks\n{row}\n") fails csv.RecordError { line: 2, .. }
}

// Unicode's White_Space property, from the standard's list.
const white_space = "\t\n\u{b}\u{c}\r \u{85}\u{a0}\u{1680}\u{2000}\u{2001}\u{2002}\u{2003}\u{2004}"
  + "\u{2005}\u{2006}\u{2007}\u{2008}\u{2009}\u{200a}\u{2028}\u{2029}\u{202f}\u{205f}\u{3000}"

fn padding(edit rng: random.Rng) -> Text {
  kinds = white_space.char_list()
  var text = ""
  for _ in 0..rng.below(3) { text.push_char(kinds[rng.below(kinds.size)]) }
  text
}

fn padded_row(edit rng: random.Rng, cells: [Str]) -> Text {
  var padded = List<Text>(), row = ""
  for cell in cells { padded.push(padding(edit rng) + cell + padding(edit rng)) }
  csv.add_exact_row(edit row, padded, ',')
  row
}

test "any white space around any cell is trimmed, and what's inside stays" (seed: u64) {
  var rng = random.new(seed)
  (name, role) = ("Zoë\u{a0}\"Z\"  Ito, ACE", "Lead\u{3000}Editor")
  source = "\u{feff}"
    + padded_row(edit rng, ["id", "name", "section", "role", "weeks"])
    + padded_row(edit rng, ["z", name, "Story", role, "12"])
  expect read_people(source) == [Person { id: "z", name, section: "Story", role, weeks: 12 }]
}

test "a cell of only white space is refused, on the line where its row starts" (seed: u64) {
  var rng = random.new(seed)
  above = padded_row(edit rng, ["id", "name", "section", "role", "weeks", "note"])
    + padded_row(edit rng, ["a", "Ann", "Story", "Artist", "3", "two\nlines"])
    + "\n".repeat(rng.below(2))
  source = above + padded_row(edit rng, ["b", "", "Story", "Artist", "2", ""])
  _ = read_people(source) catch csv.RecordError(e) {
    expect (e.column.trim(), e.line) == ("name", above.count("\n") + 1)
    return
  }

  expect false
}

test "every control character is refused, in the people and in the plan" {
  for code in 0..=0x9f {
    if code is 0x20..=0x7e { continue }
    for cell in ["p1", "Ann", "Story", "Artist"] {
      row = "p1,Ann,Story,Artist,1".replace(cell, "\"a{Char(u8(code))}b\"")
      expect read_people("id,name,section,role,weeks\n{row}") fails csv.RecordError { line: 2, .. }
    }

    expect plan_with("\{\"name\": \"a\\u{code.hex(4)}b\"}") fails json.Error { .. }
  }
}

// Rows of cells for the people p0 and up, under a header that has its columns in any order.
fn random_sheet(edit rng: random.Rng, people: Size) -> List<List<Text>> {
  var header: List<Text> = ["id", "name", "section", "role", "weeks"]
  for n in 0..rng.below(3) { header.push("note {n}") }
  rng.shuffle(edit header)

  var sheet: List<List<Text>> = [header]
  for n in 0..people {
    sheet.push(header.map(column => if column == "id" { "p{n}" } else { "7" }))
  }

  sheet
}

test "wherever two stray quotes are typed, every row is a person or the file is refused" (
  seed: u64,
) {
  var rng = random.new(seed)
  for _ in 0..50 {
    var sheet = random_sheet(edit rng, 3)
    for _ in 0..2 {
      (row, column) = (1 + rng.below(3), rng.below(sheet[0].size))
      edit cell = sheet[row][column]
      cell = match rng.below(3) {
        0 => "\""
        1 => "\"{cell}"
        else => "{cell}\""
      }
    }

    source = sheet.map(row => row.join(",")).join(if rng.below(2) == 0 { "\n" } else { "\r\n" })
    people = read_people(source) catch _ { continue }
    expect people.size == 3
  }
}

test "a cell of several lines needs fewer commas than there are between the header's cells" {
  (line_break, title) = (each("\n", "\r\n", "\r"), each("note", `"note, if any"`))
  above = "id,name,section,role,weeks,{title}\na,Ann,Story,Artist,9,\"two\nlines\"\n"
  expect read_people(above + "b,Bob,Story,Artist,8,\",,,,{line_break}\"").size == 2
  expect read_people(above + "b,Bob,Story,Artist,8,\",,,,,{line_break}\"") fails csv.RecordError {
    line: 4,
    ..,
  }
}

test "a stray quote in the header can't hide the first row" {
  expect read_people(
    "id,name,section,role,weeks,\"\na,Ann,Story,Artist,9,\""
  ) fails csv.RecordError { line: 1, .. }
}

// A plan with every kind of promise and notice, in which each id and title ends with `mark`.
fn plan_of_labels(section: Str, mark: Str) -> Text {
  """
    \{
      {timing_json},
      "sections": [\{"name": "{section}"}],
      "promises": [
        \{"kind": "credit", "person": "credit{mark}"},
        \{"kind": "solo_card", "person": "card{mark}"},
        \{"kind": "own_line", "person": "line{mark}"},
        \{"kind": "min_size", "person": "size{mark}", "size": 9},
        \{"kind": "as_large_as", "person": "large{mark}", "other": "small{mark}"},
        \{"kind": "before", "person": "early{mark}", "other": "late{mark}"},
        \{"kind": "first_in_section", "person": "first{mark}"},
        \{"kind": "min_lines", "section": "{section}", "lines": 1}
      ],
      "notices": [
        \{"kind": "opening_card", "title": "opening{mark}"},
        \{"kind": "closing_card", "title": "closing{mark}"},
        \{"kind": "block", "title": "block{mark}", "height": 1, "after": "{section}"},
        \{"kind": "block", "title": "last{mark}", "height": 1},
        \{"kind": "logo", "title": "logo{mark}", "height": 1, "section": "{section}"}
      ]
    }
    """
}

// Each list has spellings that Unicode holds to be the same text, with the composed one first.
const spellings: List<List<Text>> = [
  ["\u{e9}", "e\u{301}"],
  ["\u{c5}", "A\u{30a}", "\u{212b}"],
  ["\u{1ec7}", "e\u{323}\u{302}", "e\u{302}\u{323}", "\u{ea}\u{323}"],
  ["\u{d55c}", "\u{1112}\u{1161}\u{11ab}", "\u{d558}\u{11ab}"],
  ["\u{fb01}"],  // A ligature only looks like its letters.
]

test "however sections and roles are spelled they're read composed, and nothing else is" (
  seed: u64,
) {
  var rng = random.new(seed), composed = "", typed = ""
  for _ in 0..=rng.below(4) {
    same = spellings[rng.below(spellings.size)]
    composed.add(same[0])
    typed.add(same[rng.below(same.size)])
  }

  expect read_people("id,name,section,role,weeks\n{typed},{typed},{typed},{typed},1")
    == [Person { id: typed, name: typed, section: composed, role: composed, weeks: 1 }]
  expect read_plan(plan_of_labels(typed, typed))
    == json.decode_strict<Plan>(plan_of_labels(composed, typed))
}

test "of the marks and spaces, just the listed ones are refused, in the people and in the plan" {
  refused = "\u{200b}\u{2028}\u{2029}\u{202a}\u{202b}\u{202c}\u{202d}\u{202e}\u{2060}"
    + "\u{2066}\u{2067}\u{2068}\u{2069}\u{feff}"
  code = each(each(0x2000..0x2070), 0xad, 0xfe0f, 0xfeff)
  mark = Char.of(u32(code)) else panic("it's a character")
  (label, is_refused) = ("a{mark}b", refused.contains("{mark}"))

  for cell in ["p1", "Ann", "Story", "Artist"] {
    source = "id,name,section,role,weeks\n" + "p1,Ann,Story,Artist,1".replace(cell, label)
    if is_refused {
      expect read_people(source) fails csv.RecordError { line: 2, .. }
    } else {
      expect read_people(source) succeeds
    }
  }

  for source in [plan_of_labels(label, ""), plan_of_labels("Story", label)] {
    if is_refused {
      expect read_plan(source) fails json.Error { .. }
    } else {
      expect read_plan(source) succeeds
    }
  }
}

fn padding_within_line(edit rng: random.Rng) -> Text {
  padding(edit rng).replace("\n", "").replace("\r", "")
}

// The row as someone might type it, with needless quotes and white space, and blank rows above it.
fn typed_row(edit rng: random.Rng, cells: [Text]) -> Text {
  var lines = List<List<Text>>()
  for _ in 0..rng.below(3) { lines.push(List.filled(1 + rng.below(9), "")) }

  var quoted = List<Text>()
  for cell in cells {
    is_bare = not cell.has(',') and not cell.has('"') and not cell.has('\n') and rng.below(2) == 0
    quoted.push(if is_bare { cell } else { "\"" + cell.replace("\"", "\"\"") + "\"" })
  }

  var text = ""
  for line in lines + [quoted] {
    var padded = List<Text>()
    for cell in line {
      padded.push(padding_within_line(edit rng) + cell + padding_within_line(edit rng))
    }

    text.add(padded.join(",") + if rng.below(2) == 0 { "\n" } else { "\r\n" })
  }

  text
}

test "spare white space changes neither who's read nor the line that a message names" (seed: u64) {
  var rng = random.new(seed)
  name = "\"Z\" , \"Y\" \"X\" Ito, ACE"
  source = "\u{feff}".repeat(rng.below(2))
    + typed_row(edit rng, ["id", "", "name", "section", "role", "weeks", "note", ""])
    + typed_row(edit rng, ["z", "", name, "Story", "Editor", "12", "two\n , \nlines", ""])
  expect read_people(source)
    == [Person { id: "z", name, section: "Story", role: "Editor", weeks: 12 }]

  with_bad_row = source + typed_row(edit rng, ["y", "", "Yu", "Story", "Editor", "many", "", ""])
  _ = read_people(with_bad_row) catch csv.RecordError(e) {
    expect (e.column.trim(), e.line) == ("weeks", with_bad_row.count("\n"))
    return
  }

  expect false
}

test "white space doesn't excuse a misplaced quote" {
  name = each(`"Ann" "Lee"`, `Ann "Lee"`, `"Ann" Lee`, "\r\"Ann\"")
  expect read_people(
    "id,name,section,role,weeks\n , \na, {name} ,Story,Artist,1"
  ) fails csv.ParseError { line: 3, .. }
}
