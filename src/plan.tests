const timing_json = `"timing": {"frames": 100, "max_pixels_per_second": 96}`

fn plan_with(section: Str) -> Plan { read_plan("\{{timing_json}, \"sections\": [{section}]}") }

test "a section has one column and no allowance unless it says otherwise" {
  expect plan_with(`{"name": "Story"}`).sections
    == [Section { name: "Story", columns: [1], allowance: none, name_size: none }]
}

test "a misspelled field or an impossible layout is refused" {
  section = each(
    `{"name": "Story", "alowance": 3}`,
    `{"name": "Story", "allowance": -1}`,
    `{"name": "Story", "columns": []}`,
    `{"name": "Story", "columns": [0]}`,
    `{"name": " "}`,
  )
  expect plan_with(section) fails json.Error { .. }
}

test "people are read by column name, as a spreadsheet exports them" {
  source =
    "\u{feff}weeks,id,role,name,section,note\r\n12, z1 ,Editor,\"Zoë Ito, ACE\",Story,new\r\n"
  expect read_people(source)
    == [Person { id: "z1", name: "Zoë Ito, ACE", section: "Story", role: "Editor", weeks: 12 }]
}

test "a bad row is refused with its line" {
  row = each("a,Ann,Story,Artist,-1", "a,,Story,Artist,1", "a,\"An\nn\",Story,Artist,1")
  expect read_people("id,name,section,role,weeks\n{row}\n") fails csv.RecordError { line: 2, .. }
}
