import ./credits { Credits, allocate }
import ./plan { Label, Plan, Section }
import ./promise { Promise }
import ./readouts { name_rows, refused, solo_cards, type_sizes }
import ./samples {
  art_and_fx, as_large_as, before, card, credit, first, in_default_style, min_lines, min_size,
  own_line, person, plan_of,
}
import ./timing { Count }

test "a promised credit comes before longer service" {
  credits = art_and_fx(160, [credit("d"), credit("y")])
  expect name_rows(credits) == "a d / y" and credits.conflicts.is_empty()
}

test "cards are in the order of their promises, and take time from the roll" {
  credits = art_and_fx(229, [card("d", 20), card("a", 30), card("d", 60), own_line("a")])
  expect solo_cards(credits) == [("d", 60), ("a", 30)]
  expect name_rows(credits) == "b c" and credits.conflicts.is_empty()
}

test "a line alone heads its role" {
  expect name_rows(art_and_fx(999, [own_line("c")])) == "c / a b / d / x"
}

test "someone whose card is refused still gets a credit ahead of the policy" {
  credits = art_and_fx(130, [card("y", 131)])
  expect name_rows(credits) == "y" and refused(credits) == [(1, :no_room)]
}

test "larger type takes a line alone, and type that's large enough stays as it is" {
  credits = art_and_fx(999, [min_size("b", 12), min_size("c", 8), min_size("d", 3)])
  expect name_rows(credits) == "b / a c / d / x" and type_sizes(credits) == "b=12 a=8 c=8 d=8 x=8"
}

test "size follows a chain of promises back to a card" {
  credits = art_and_fx(999, [as_large_as("y", "c"), as_large_as("c", "a"), card("a")])
  expect type_sizes(credits) == "a=18 c=18 b=8 d=8 y=18" and credits.conflicts.is_empty()
}

test "two people who are promised each other's size are equal" {
  credits = art_and_fx(999, [as_large_as("a", "b"), as_large_as("b", "a"), min_size("a", 30)])
  expect type_sizes(credits) == "a=30 b=30 c=8 d=8 x=8" and credits.conflicts.is_empty()
}

// Ann's role has to come first, so Cy can't be before Bob.
fn leads_and_artists(frames: Count, later: [Promise] = []) -> Credits {
  promises: List<Promise> = [first("Ann"), before("Cy", "Bob")]
  in_default_style(frames, [Section { name: "Story" }], promises + later, [
    person("Ann", "Story", 9, "Lead"),
    person("Bob", "Story", 1, "Lead"),
    person("Cy", "Story", 8),
    person("Di", "Story", 7),
  ])
}

test "both people in a comparison that's in conflict come before the policy, if they fit" {
  credits = leads_and_artists(342)
  expect name_rows(credits) == "Ann / Bob / Cy" and credits.schedule.frames == 342
  expect refused(credits) == [(2, :out_of_order)]

  shorter = leads_and_artists(341)
  expect name_rows(shorter) == "Ann / Cy" and shorter.schedule.frames == 333
}

test "a comparison's other person comes after the holder of a later conflict" {
  credits = leads_and_artists(342, [min_size("Di", 2000)])
  expect name_rows(credits) == "Ann / Cy / Di"
  expect refused(credits) == [(2, :out_of_order), (3, :taller_than_screen)]
}

test "a comparison's other person comes before lines that are in conflict" {
  credits = leads_and_artists(342, [min_lines("Story", 4)])
  expect name_rows(credits) == "Ann / Bob / Cy"
  expect refused(credits) == [(2, :out_of_order), (3, :no_room)]
}

test "the other people in comparisons go in the order of their promises" {
  // There's time for one name besides a, but not for a to match the larger type of Fx.
  (earlier, later): (Label, Label) = each(("x", "y"), ("y", "x"))
  sections = [Section { name: "Art" }, Section { name: "Fx", name_size: 20 }]
  promises: List<Promise> = [as_large_as("a", earlier), as_large_as("a", later)]
  people = [person("a", "Art"), person("b", "Art", 9), person("x", "Fx"), person("y", "Fx")]
  credits = allocate(Plan { ..plan_of(172, sections), promises }, people)
  expect name_rows(credits) == "a / {earlier}"
    and refused(credits) == [(1, :no_room), (2, :no_room)]
}
