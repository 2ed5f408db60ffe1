import ./plan { Section }
import ./samples { credit, min_lines, person, plan_of }

const two_sections =
  plan_of(500, [Section { name: "Story" }, Section { name: "Art", name_size: 7 }])

test "people are grouped by section and role" {
  production = Production.new(two_sections, [
    person("a", "Art"),
    person("b", "Story"),
    person("c", "Art", role: "Lead"),
    person("d", "Art"),
  ])
  expect production.roles == [
    Role { title: "Artist", section: 1 },
    Role { title: "Artist", section: 0 },
    Role { title: "Lead", section: 1 },
  ]
  expect production.role_of == [0, 1, 2, 0] and production.members == [[1], [0, 2, 3]]
  expect production.section_of(1) == 0 and production.section_of(2) == 1
  expect production.name_size(0) == 8 and production.name_size(1) == 7
}

test "people and sections have to match up" {
  expect Production.new(two_sections, [
    person("a", "Art"),
    person("a", "Story"),
  ]) fails :repeated_id("a")
  expect Production.new(two_sections, [person("a", "Sound")]) fails :unknown_section("Sound")
  expect Production.new(
    plan_of(500, [Section { name: "Art" }, Section { name: "Art" }]),
    [],
  ) fails :repeated_section("Art")
}

test "a promise to an unknown person or section is refused" {
  expect Production.new(Plan { ..two_sections, promises: [credit("b")] }, [
    person("a", "Art"),
  ]) fails :unknown_person("b")
  expect Production.new(
    Plan { ..two_sections, promises: [min_lines("Sound", 1)] },
    [],
  ) fails :unknown_section("Sound")
}

test "type has to fit on the screen" {
  expect Production.new(plan_of(500, [Section { name: "Art", name_size: 100 }]), []) succeeds
  expect Production.new(
    plan_of(500, [Section { name: "Art", name_size: 101 }]),
    [],
  ) fails :type_taller_than_screen(101)
}
