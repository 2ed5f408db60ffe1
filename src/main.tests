import server/scenarios { CommandResult }
import ./command { Film }

const people_csv = """
  id,name,section,role,weeks
  a,Ann Lee,Fx,Artist,40
  b,Bo Diaz,Fx,Artist,1
  z,Zoë Ito,Fx,Artist,12
  """

const fx = Film {
  frames: 450,
  max_pixels_per_second: 80,
  sections: `{"name": "Fx", "columns": [1, 2], "allowance": 1}`,
  people: people_csv,
}

test "the producer's report" with scenarios {
  stdout = """
    Running time  00:00:17:10, 418 of 450 frames
    Scroll speed  3 pixels a frame, of at most 3
    Credited      2 of 3

    Conflicts: none

    Left out:
    b  Bo Diaz  Fx  Artist  1 week  the section's line allowance is used up

    Sections:
    Fx  2 of 3 credited  1 line  2 columns

    Credit list:
    00:00:00:21  00:00:16:08  32 px  Fx
    00:00:01:16  00:00:16:23  20 px    Artist
    00:00:02:02  00:00:17:10  24 px      Ann Lee | Zoë Ito

    """
  expect fx.run() == CommandResult { stdout }
}

test "the same credits as JSON" with scenarios {
  doc = json.parse(fx.run_for_json().stdout)
  expect doc.at("schedule").at("frames").int() == 418

  line = doc.at("schedule").at("roll").item(2)
  expect (line.at("start").int(), line.at("end").int(), line.at("top").int()) == (50, 418, 150)
  expect line.at("content").at("kind").text() == "names"
  expect line.at("content").at("names").item(1).json()
    == `{"id":"z","name":"Zoë Ito","role":"Artist","section":"Fx","size":24}`

  omitted = doc.at("omissions").item(0)
  expect omitted.at("person").at("id").text() == "b"
  expect omitted.at("reason").text() == "over_allowance"
}

test "a conflict is reported beside the list, and the exit code says so" with scenarios {
  promises = `
    {"kind": "solo_card", "person": "a", "frames": 24},
    {"kind": "solo_card", "person": "b", "frames": 450},
    {"kind": "before", "person": "z", "other": "a"}
    `
  film = Film { ..fx, promises }
  run = film.run()
  expect run.exit_code == 1
  expect run.stdout.contains(
    "promise 2  a solo card of 450 frames for b  there's no room in the running time\n"
  )
  expect run.stdout.contains("the order contradicts a promise that's kept (promise 1)\n")
  expect run.stdout.contains("00:00:00:00  00:00:01:00  48 px  [card] Artist: Ann Lee\n")
  expect run.stdout.contains("Bo Diaz | Zoë Ito\n")
}

test "opening and closing cards are in the report and the JSON" with scenarios {
  notices = `
    {"kind": "closing_card", "title": "Studio"},
    {"kind": "opening_card", "title": "For Jo", "frames": 24}
    `
  film = Film { ..fx, notices }
  list = """
    Credit list:
    00:00:00:00  00:00:01:00    [opening] For Jo
    00:00:01:00  00:00:04:00    [closing] Studio

    """
  expect film.run().stdout.ends_with(list)

  timed = json.parse(film.run_for_json().stdout)
  expect timed.at("schedule").at("opening").json() == `[{"start":0,"end":24,"title":"For Jo"}]`
  expect timed.at("schedule").at("closing").json() == `[{"start":24,"end":96,"title":"Studio"}]`
}

test "logos that aren't shown follow those who are left out" with scenarios {
  notices = `
    {"kind": "logo", "title": "Spark", "height": 900, "section": "Fx"},
    {"kind": "block", "title": "Legal", "height": 200},
    {"kind": "logo", "title": "Lamp", "height": 1, "section": "Fx"}
    `
  film = Film { ..fx, notices }
  ending = """
    no room in the running time

    Logos not shown:
    Spark  Fx
    Lamp   Fx

    Sections:
    Fx  0 of 3 credited  0 lines  1 column

    Credit list:
    00:00:00:21  00:00:18:16  200 px  [block] Legal

    """
  expect film.run().stdout.ends_with(ending)
  expect film.run_for_json().stdout.ends_with(`"logos_not_shown":["Spark","Lamp"]}` + "\n")
}

test "a plan without notices has three empty lists in its JSON" with scenarios {
  doc = json.parse(fx.run_for_json().stdout)
  expect doc.at("schedule").at(each("opening", "closing")).json() == "[]"
  expect doc.at("logos_not_shown").json() == "[]"
}

fn refusal(message: Str) -> CommandResult {
  CommandResult { exit_code: 2, stderr: "credits: {message}\n" }
}

test "a missing file is named" with scenarios {
  expect fx.run("plan x") == refusal(`"x": no such file or folder`)
}

test "a mistake in the plan is located" with scenarios {
  film = Film { ..fx, frames: -1 }
  expect film.run() == refusal(`in the plan, "timing.frames": must be 0 to 1000000`)
}

test "a mistake in the people is located" with scenarios {
  film = Film { ..fx, people: people_csv.replace("40", "many") }
  expect film.run() == refusal("in the people, weeks: must be a whole number, on line 2")
}

test "a cell that could hide a row is located" with scenarios {
  film = Film { ..fx, people: people_csv.replace("Artist,1", "\",1") }
  message = "in the people, column 4: has a line break and enough commas to hide a row"
  expect film.run() == refusal("{message} (look for a stray quote), on line 3")
}

test "a person in an unknown section is refused, and not dropped" with scenarios {
  film = Film { ..fx, people: people_csv + "\nc,Cy,Sound,Mixer,3" }
  expect film.run() == refusal(`the plan has no section named "Sound"`)
}

const story_csv = """
  id,name,section,role,weeks
  a,Ann,Story,Artist,3
  b,Bob,Story,Artist,2
  c,Cy,Story,Artist,1
  """

const story = Film {
  frames: 1000,
  sections: `{"name": "Story", "columns": [3]}`,
  people: story_csv,
}

test "an invisible space around a cell changes nothing" with scenarios {
  pasted = each(
    "b,Bob,Story,Artist\u{a0},2",
    "b,Bob,Story\u{a0},Artist,2",
    "b,Bob,Story,Artist,2\u{a0}",
    "b,\u{a0}Bob,Story,Artist,2",
    "b,Bob,Story,\u{3000}Artist\u{202f},2",
  )
  run = Film { ..story, people: story_csv.replace("b,Bob,Story,Artist,2", pasted) }.run()
  expect run == story.run()
  expect run.stdout.count("Artist") == 1 and run.stdout.contains(" Ann | Bob | Cy\n")
}

test "a name with a wrongly converted apostrophe is refused" with scenarios {
  film = Film { ..story, people: story_csv.replace("Ann", "Ann O\u{92}Neil") }
  expect film.run()
    == refusal("in the people, name: can't be blank, or contain a control character, on line 2")
}

test "a name with a no-break space and a real apostrophe is shown unchanged" with scenarios {
  name = "Zoë\u{a0}O’Neil"
  film = Film { ..story, people: story_csv.replace("Ann", name) }
  run = film.run(each("plan people", "plan people --json"))
  expect run.exit_code == 0 and run.stdout.contains(name)
}
