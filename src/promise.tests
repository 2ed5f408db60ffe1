import ./samples
import ./schedule { Card, Line, Name, Row }

fn name(take id: Text, size: Positive = 8, take section: Text = "Art") -> Name {
  Name { id, name: "Someone", role: "Artist", section, size }
}

fn line(columns: Positive, take names: List<Name>) -> Line {
  Line { start: 0, end: 1, top: 0, size: 8, content: :names(Row { columns, names }) }
}

// A list that was made by hand, so that the judgments are tested apart from the planner.
const timed = Schedule {
  frames: 500,
  pixels_per_frame: 1,
  cards: [Card { start: 10, end: 60, name: name("card", 20) }],
  roll: [
    line(1, [name("alone", 20)]),
    line(2, [name("left"), name("right")]),
    line(2, [name("last")]),
    line(1, [name("fx", 9, "Fx")]),
  ],
}

// The people for whom a promise is kept, out of those in the list and one who isn't.
fn kept_for(promise_to: fn(Label) -> Promise) -> Text {
  ids: List<Label> = ["card", "alone", "left", "right", "last", "fx", "absent"]
  ids.filter(id => promise_to(id).is_kept(timed, [])).join(" ")
}

test "placement is judged by where a name is" {
  expect kept_for(person => :credit(Holder { person })) == "card alone left right last fx"
  expect kept_for(person => :own_line(Holder { person })) == "card alone fx"
  expect kept_for(person => :solo_card(SoloCard { person, frames: 50 })) == "card"
  expect kept_for(person => :solo_card(SoloCard { person, frames: 51 })) == ""
}

test "size is judged by the type that's shown" {
  expect kept_for(person => :min_size(MinSize { person, size: 9 })) == "card alone fx"
  expect Promise.as_large_as(Pair { person: "alone", other: "card" }).is_kept(timed, [])
  expect not Promise.as_large_as(Pair { person: "left", other: "fx" }).is_kept(timed, [])
  expect not Promise.as_large_as(Pair { person: "card", other: "absent" }).is_kept(timed, [])
}

test "order is judged from the cards down the roll, and from left to right" {
  expect kept_for(person => :before(Pair { person, other: "unlisted" })) == ""
  expect Promise.before(Pair { person: "card", other: "alone" }).is_kept(timed, [])
  expect Promise.before(Pair { person: "left", other: "right" }).is_kept(timed, [])
  expect not Promise.before(Pair { person: "last", other: "right" }).is_kept(timed, [])
  expect kept_for(person => :first_in_section(Holder { person })) == "card alone fx"
}

test "a section's lines are counted without its cards, unless nobody is left out" {
  everyone = [
    samples.person("card", "Art"),
    samples.person("absent", "Art"),
    samples.person("fx", "Fx"),
  ]
  expect samples.min_lines("Art", 3).is_kept(timed, everyone)
  expect not samples.min_lines("Art", 4).is_kept(timed, everyone)
  expect samples.min_lines("Fx", 4).is_kept(timed, everyone)
}
