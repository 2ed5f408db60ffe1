import random
import ./credits { allocate }
import ./plan { Person, Section }
import ./readouts { name_rows }
import ./samples { person, plan_of }
import ./timing { Count, Positive }

// Story has two people, and Art has six. Their headings take 40 frames.
fn laid_out(frames: Count, art: Section) -> Text {
  var people: List<Person> = [person("s", "Story"), person("t", "Story")]
  for id in ["a", "b", "c", "d", "e", "f"] { people.push(person(id, "Art")) }
  credits = allocate(plan_of(frames, [Section { name: "Story", columns: [1, 2] }, art]), people)
  name_rows(credits)
}

test "the section that saves the most is tightened, and only as far as is needed" {
  art = Section { name: "Art", columns: [3, 1, 2] }
  expect laid_out(220, art) == "s / t / a / b / c / d / e / f"
  expect laid_out(219, art) == "s / t / a b / c d / e f"
  expect laid_out(189, art) == "s t / a b / c d / e f"
  expect laid_out(179, art) == "s t / a b c / d e f"
}

test "people are left out only once every section is at its tightest" {
  expect laid_out(169, Section { name: "Art", columns: [1, 3] }) == "s t / a b c"
}

test "a layout that saves nothing is skipped" {
  expect laid_out(169, Section { name: "Art", columns: [3, 4, 5, 6] }) == "s t / a b c d e f"
  expect laid_out(170, Section { name: "Art", columns: [3, 4, 5] }) == "s t / a b c / d e f"
}

test "a vendor is tightened to fit its allowance, even with time to spare" {
  expect laid_out(999, Section { name: "Art", columns: [1, 2, 3], allowance: 3 })
    == "s / t / a b / c d / e f"
}

// Art saves one line with a third column, and three more with a fourth. Story saves two with a
// second.
test "a section isn't left tight when a later step in another has made room for it" {
  var people = ["s", "t", "u", "v"].map(id => person(id, "Story"))
  for role, size in [4, 4, 4, 3] {
    for n in 0..size {
      people.push(person("{role} {n}", "Art", role: "Role {role}"))
    }
  }

  sections = [
    Section { name: "Story", columns: [1, 2] },
    Section { name: "Art", columns: [2, 3, 4] },
  ]
  expect allocate(plan_of(250, sections), people).shares.map(share => share.columns) == [1, 4]
}

// Each section has a few roles of one size and one that's smaller, so that a step to more columns
// may save a line in that role alone, and the next step a line in all the others.
test "no section could have fewer columns and still fit" (seed: u64) {
  var rng = random.new(seed), people = List<Person>(), sections = List<Section>()
  var role_sizes = List<List<Int>>()
  for at in 0..3 {
    usual = 2 + rng.below(5)
    role_sizes.push(List.filled(rng.below(6), usual) + [usual - 1])
    fewest = 1 + rng.below(4)
    columns = List<Positive>.filled_by(2 + rng.below(3), step => fewest + step)
    sections.push(Section { name: "S{at}", columns })
    for role, size in role_sizes[at] {
      for n in 0..size {
        people.push(person("{at} {role} {n}", "S{at}", role: "Role {role}"))
      }
    }
  }

  // The roll's speed is one pixel a frame, so each line takes 10 frames.
  for most_lines in 0..=people.size {
    frames = 100 + 10 * (most_lines + role_sizes.sum(sizes => 1 + sizes.size))
    credits = allocate(plan_of(frames, sections), people)
    if not credits.omissions.is_empty() { continue }

    spare_lines = most_lines - credits.shares.sum(share => share.lines)
    for at, share in credits.shares {
      for looser in sections[at].columns.filter(columns => columns < share.columns) {
        expect role_sizes[at].sum(size => size.ceil_div(looser)) > share.lines + spare_lines
      }
    }
  }
}
