import ./credits { allocate }
import ./plan { Person, Section }
import ./samples { outline, person, plan_of }
import ./timing { Count }

// Story has two people, and Art has six. Their headings take 40 frames.
fn laid_out(frames: Count, art: Section) -> Text {
  var people: List<Person> = [person("s", "Story"), person("t", "Story")]
  for id in ["a", "b", "c", "d", "e", "f"] { people.push(person(id, "Art")) }
  credits = allocate(plan_of(frames, [Section { name: "Story", columns: [1, 2] }, art]), people)
  outline(credits.schedule.roll.map(line => line.content).filter(content => content is :names(_)))
}

test "the section that saves the most is tightened, and only as far as is needed" {
  art = Section { name: "Art", columns: [3, 1, 2] }
  expect laid_out(220, art) == "s / t / a / b / c / d / e / f"
  expect laid_out(219, art) == "s / t / a b / c d / e f"
  expect laid_out(189, art) == "s t / a b / c d / e f"
  expect laid_out(179, art) == "s t / a b c / d e f"
}

test "people are left out only once every section is at its tightest" {
  expect laid_out(169, Section { name: "Art", columns: [1, 3] }) == "s t / a b c"
}

test "a layout that saves nothing is skipped" {
  expect laid_out(169, Section { name: "Art", columns: [3, 4, 5, 6] }) == "s t / a b c d e f"
  expect laid_out(170, Section { name: "Art", columns: [3, 4, 5] }) == "s t / a b c / d e f"
}

test "a vendor is tightened to fit its allowance, even with time to spare" {
  expect laid_out(999, Section { name: "Art", columns: [1, 2, 3], allowance: 3 })
    == "s / t / a b / c d / e f"
}

// Art saves one line with a third column, and three more with a fourth. Story saves two with a
// second.
test "a section isn't left tight when a later step in another has made room for it" {
  var people = ["s", "t", "u", "v"].map(id => person(id, "Story"))
  for role, size in [4, 4, 4, 3] {
    for n in 0..size {
      people.push(person("{role} {n}", "Art", role: "Role {role}"))
    }
  }

  sections = [
    Section { name: "Story", columns: [1, 2] },
    Section { name: "Art", columns: [2, 3, 4] },
  ]
  expect allocate(plan_of(250, sections), people).shares.map(share => share.columns) == [1, 4]
}
