import random

const timing_json = `"timing": {"frames": 100, "max_pixels_per_second": 96}`

fn plan_with(section: Str) -> Plan { read_plan("\{{timing_json}, \"sections\": [{section}]}") }

test "a section has one column and no allowance unless it says otherwise" {
  expect plan_with(`{"name": "Story"}`).sections
    == [Section { name: "Story", columns: [1], allowance: none, name_size: none }]
}

test "an empty style or list is the same as none" {
  fields = "{timing_json}, \"sections\": []"
  expect read_plan("\{{fields}, \"style\": \{}, \"promises\": [], \"notices\": []}")
    == read_plan("\{{fields}}")
}

test "a misspelled field or an impossible layout is refused" {
  section = each(
    `{"name": "Story", "alowance": 3}`,
    `{"name": "Story", "allowance": -1}`,
    `{"name": "Story", "columns": []}`,
    `{"name": "Story", "columns": [0]}`,
    `{"name": " "}`,
  )
  expect plan_with(section) fails json.Error { .. }
}

test "people are read by column name, as a spreadsheet exports them" {
  source =
    "\u{feff}weeks,id,role,name,section,note\r\n12, z1 ,Editor,\"Zoë Ito, ACE\",Story,new\r\n"
  expect read_people(source)
    == [Person { id: "z1", name: "Zoë Ito, ACE", section: "Story", role: "Editor", weeks: 12 }]
}

test "a bad row is refused with its line" {
  row = each("a,Ann,Story,Artist,-1", "a,,Story,Artist,1", "a,\"An\nn\",Story,Artist,1")
  expect read_people("id,name,section,role,weeks\n{row}\n") fails csv.RecordError { line: 2, .. }
}

test "every control character is refused, in the people and in the plan" {
  for code in 0..=0x9f {
    if code is 0x20..=0x7e { continue }
    for cell in ["p1", "Ann", "Story", "Artist"] {
      row = "p1,Ann,Story,Artist,1".replace(cell, "\"a{Char(u8(code))}b\"")
      expect read_people("id,name,section,role,weeks\n{row}") fails csv.RecordError { line: 2, .. }
    }

    expect plan_with("\{\"name\": \"a\\u{code.hex(4)}b\"}") fails json.Error { .. }
  }
}

// A plan with every kind of promise and notice, in which each id and title ends with `mark`.
fn plan_of_labels(section: Str, mark: Str) -> Text {
  """
    \{
      {timing_json},
      "sections": [\{"name": "{section}"}],
      "promises": [
        \{"kind": "credit", "person": "credit{mark}"},
        \{"kind": "solo_card", "person": "card{mark}"},
        \{"kind": "own_line", "person": "line{mark}"},
        \{"kind": "min_size", "person": "size{mark}", "size": 9},
        \{"kind": "as_large_as", "person": "large{mark}", "other": "small{mark}"},
        \{"kind": "before", "person": "early{mark}", "other": "late{mark}"},
        \{"kind": "first_in_section", "person": "first{mark}"},
        \{"kind": "min_lines", "section": "{section}", "lines": 1}
      ],
      "notices": [
        \{"kind": "opening_card", "title": "opening{mark}"},
        \{"kind": "closing_card", "title": "closing{mark}"},
        \{"kind": "block", "title": "block{mark}", "height": 1, "after": "{section}"},
        \{"kind": "block", "title": "last{mark}", "height": 1},
        \{"kind": "logo", "title": "logo{mark}", "height": 1, "section": "{section}"}
      ]
    }
    """
}

// Each list has spellings that Unicode holds to be the same text, with the composed one first.
const spellings: List<List<Text>> = [
  ["\u{e9}", "e\u{301}"],
  ["\u{c5}", "A\u{30a}", "\u{212b}"],
  ["\u{1ec7}", "e\u{323}\u{302}", "e\u{302}\u{323}", "\u{ea}\u{323}"],
  ["\u{d55c}", "\u{1112}\u{1161}\u{11ab}", "\u{d558}\u{11ab}"],
  ["\u{fb01}"],  // A ligature only looks like its letters.
]

test "however sections and roles are spelled they're read composed, and nothing else is" (
  seed: u64,
) {
  var rng = random.new(seed), composed = "", typed = ""
  for _ in 0..=rng.below(4) {
    same = spellings[rng.below(spellings.size)]
    composed.add(same[0])
    typed.add(same[rng.below(same.size)])
  }

  expect read_people("id,name,section,role,weeks\n{typed},{typed},{typed},{typed},1")
    == [Person { id: typed, name: typed, section: composed, role: composed, weeks: 1 }]
  expect read_plan(plan_of_labels(typed, typed))
    == json.decode_strict<Plan>(plan_of_labels(composed, typed))
}

test "of the marks and spaces, just the listed ones are refused, in the people and in the plan" {
  refused = "\u{200b}\u{2028}\u{2029}\u{202a}\u{202b}\u{202c}\u{202d}\u{202e}\u{2060}"
    + "\u{2066}\u{2067}\u{2068}\u{2069}\u{feff}"
  code = each(each(0x2000..0x2070), 0xad, 0xfe0f, 0xfeff)
  mark = Char.of(u32(code)) else panic("it's a character")
  (label, is_refused) = ("a{mark}b", refused.contains("{mark}"))

  for cell in ["p1", "Ann", "Story", "Artist"] {
    source = "id,name,section,role,weeks\n" + "p1,Ann,Story,Artist,1".replace(cell, label)
    if is_refused {
      expect read_people(source) fails csv.RecordError { line: 2, .. }
    } else {
      expect read_people(source) succeeds
    }
  }

  for source in [plan_of_labels(label, ""), plan_of_labels("Story", label)] {
    if is_refused {
      expect read_plan(source) fails json.Error { .. }
    } else {
      expect read_plan(source) succeeds
    }
  }
}
