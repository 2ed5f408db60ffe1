import random
import ../credits { allocate }
import ../plan { Label, Plan, Section, Style }
import ../promise { Promise }
import ../readouts { name_rows, refused, solo_cards }
import ../samples {
  art_and_fx, as_large_as, before, card, credit, min_lines, min_size, own_line, person, plan_of,
}
import ../timing { Count, Timing }

test "a card frees a line for an earlier promise, ahead of a later one" {
  credits = art_and_fx(180, [credit("x"), credit("y"), card("x", 50), card("a", 50)])
  expect name_rows(credits) == "y" and refused(credits) == [(4, :no_room)]
}

test "a promise that needs a later card is ahead of the promises between them" {
  credits = art_and_fx(180, [credit("x"), credit("y"), card("a", 50), card("x", 50)])
  expect solo_cards(credits) == [("x", 50)] and name_rows(credits) == "y"
  expect refused(credits) == [(3, :no_room)]
}

test "a card that has to follow a later card doesn't give way to a later promise of order" {
  credits = art_and_fx(999, [before("a", "b"), card("b"), before("c", "b"), card("a")])
  expect solo_cards(credits) == [("a", 50), ("b", 50)]
  expect credits.conflicts.map(conflict => (conflict.number, conflict.rivals)) == [(3, [2])]
}

// Either card alone would take the other holder's type up to a line of their own.
test "two cards that need each other aren't lost to an unrelated conflict" {
  promises: List<Promise> = [
    credit("c"),
    as_large_as("a", "b"),
    as_large_as("b", "a"),
    card("a"),
    card("b"),
    min_size("z", 101),
  ]
  sections = [Section { name: "Fx", columns: [3], allowance: 1 }, Section { name: "Art" }]
  people = [person("a", "Fx"), person("b", "Fx"), person("c", "Fx"), person("z", "Art")]
  credits = allocate(Plan { ..plan_of(999, sections), promises }, people)
  expect solo_cards(credits) == [("a", 50), ("b", 50)]
  expect refused(credits) == [(6, :taller_than_screen)]
}

type Allowance = Count where it <= 4

test "lines that later cards free go to the earliest promises that gave way" (
  seed: u64,
  has_card: [Bool; 6],
  allowance: Allowance,
) {
  var ids: List<Label> = ["a", "b", "c", "d", "e", "f"], rng = random.new(seed)
  people = ids.map(id => person(id, "Fx"))
  holders =
    people.filter(each => ids.find(each.id) is some(at) and has_card[at]).map(each => each.id)
  rng.shuffle(edit ids)

  promises = ids.map(id => credit(id)) + holders.map(id => card(id))
  plan = Plan { ..plan_of(9999, [Section { name: "Fx", allowance }]), promises }
  losers = ids.filter(id => not holders.has(id))
  expect allocate(plan, people).conflicts.map(conflict => conflict.promise)
    == losers[min(allowance, losers.size)..].map(id => credit(id))
}

test "with far too many cards to try every choice, those that are needed are still found" {
  people = List.filled_by(60, n => person("p{n}", "Fx"))
  promises = people.map(each => credit(each.id)) + people[..50].map(each => card(each.id))
  plan = Plan { ..plan_of(9999, [Section { name: "Fx", allowance: 2 }]), promises }
  expect allocate(plan, people).conflicts.map(conflict => conflict.promise)
    == people[52..].map(each => credit(each.id))
}

test "a later card keeps a promise by saving two role headings, ahead of a promise in between" {
  var plan = plan_of(190, [Section { name: "Fx" }])
  plan.style.role_gap = 34
  plan.promises = [credit("x"), credit("l"), card("y", 60), card("l", 70)]
  people = [person("l", "Fx", 1, "Lead"), person("x", "Fx", 1, "Fx"), person("y", "Fx")]
  credits = allocate(plan, people)
  expect solo_cards(credits) == [("l", 70)] and refused(credits) == [(3, :no_room)]
}

test "a later card keeps a promise by letting a name move up, ahead of a promise in between" {
  promises: List<Promise> = [
    own_line("Bob"),
    own_line("Cy"),
    before("Ann", "Bob"),
    before("Cy", "Di"),
    before("Ann", "Cy"),
    card("Cy", 72),
  ]
  plan = Plan {
    timing: Timing { frames: 451, max_pixels_per_second: 96 },
    style: Style { name_size: 138, card_size: 138 },
    sections: [Section { name: "Cast", columns: [2] }],
    promises,
  }

  ids: List<Label> = ["Ann", "Bob", "Cy", "Di"]
  credits = allocate(plan, ids.map(id => person(id, "Cast", 9, "Voice")))
  expect refused(credits) == [(5, :out_of_order)]
  expect solo_cards(credits) == [("Cy", 72)] and name_rows(credits) == "Ann Di / Bob"
  expect credits.schedule.frames == 451
}

// Matching the star's card takes x ahead of the other lines alone, and a can then join b.
test "a later card keeps a promise within another section's allowance" {
  promises: List<Promise> = [
    own_line("A"),
    own_line("B"),
    own_line("C"),
    before("C", "b"),
    before("b", "B"),
    before("B", "x"),
    as_large_as("x", "star"),
    before("a", "A"),
    before("x", "star"),
    card("star"),
  ]
  ids: List<Label> = ["x", "A", "B", "C", "a", "b"]
  sections = [Section { name: "Art", columns: [2], allowance: 5 }, Section { name: "Fx" }]
  people = ids.map(id => person(id, "Art")) + [person("star", "Fx")]
  credits = allocate(Plan { ..plan_of(999, sections), promises }, people)
  expect name_rows(credits) == "C / b a / B / x / A" and refused(credits) == [(9, :out_of_order)]
}

// Matching the star's card takes a line each, so Art can do without its other roles.
test "a later card keeps a promise of lines under fewer headings" {
  ids: List<Label> = ["a", "b", "c", "d"]
  var plan = plan_of(300, [Section { name: "Art", columns: [4] }, Section { name: "Fx" }])
  (plan.style.role_gap, plan.style.card_size) = (34, 9)
  plan.promises = ids.map(id => as_large_as(id, "star"))
  plan.promises.append([min_lines("Art", 4), before("a", "star"), card("star", 100)])

  var people = ids.map(id => person(id, "Art")) + [person("star", "Fx")]
  for n in 0..3 { people.push(person("extra {n}", "Art", role: "Role {n}")) }
  credits = allocate(plan, people)
  expect name_rows(credits) == "a / b / c / d" and refused(credits) == [(6, :out_of_order)]
}

// The star's card might reorder Fx, but only takes the time that the other cards need.
test "a card that's unlikely to help doesn't use up the tries of those that do" {
  people = List.filled_by(12, n => person("p{n}", "Fx"))
  var promises: List<Promise> = [before("p10", "p11"), as_large_as("p11", "star")]
  promises.append(people[..10].map(each => credit(each.id)))
  promises.append([card("star", 400)] + people[..10].map(each => card(each.id)))

  sections = [Section { name: "Fx", allowance: 2 }, Section { name: "Art" }]
  plan = Plan { ..plan_of(670, sections), promises }
  expect refused(allocate(plan, people + [person("star", "Art")])) == [(13, :no_room)]
}
