import ./credits { Credits, allocate }
import ./plan { Plan, Section }
import ./promise { Promise }
import ./readouts { whole_roll }
import ./samples { before, card, first, own_line, person, plan_of }

// Art has a lead and three artists, and Fx has two artists. There's time for everyone.
fn with_promises(take promises: List<Promise>) -> Credits {
  sections = [Section { name: "Art", columns: [3] }, Section { name: "Fx", columns: [3] }]
  allocate(Plan { ..plan_of(999, sections), promises }, [
    person("l", "Art", role: "Lead"),
    person("a", "Art"),
    person("b", "Art"),
    person("c", "Art"),
    person("x", "Fx"),
    person("y", "Fx"),
  ])
}

fn Credits.order(self) -> Text { @schedule.names().map(name => name.id).join(" ") }

fn Credits.rivalries(self) -> List<(Int, List<Int>)> {
  @conflicts.map(conflict => (conflict.number, conflict.rivals))
}

test "a promise of order moves a name, a role or a section" {
  expect with_promises([]).order() == "l a b c x y"
  expect with_promises([before("c", "b")]).order() == "l a c b x y"
  expect with_promises([before("b", "l")]).order() == "a b c l x y"
  expect with_promises([before("y", "b")]).order() == "x y l a b c"
}

test "first position moves both the name and its role" {
  expect with_promises([first("c"), first("y")]).order() == "c a b l y x"
}

test "a name can be promised a place ahead of a line alone" {
  credits = with_promises([own_line("a"), before("c", "a")])
  expect whole_roll(credits) == "ART / Lead: / l / Artist: / c b / a / FX / Artist: / x y"
}

test "cards are reordered, whichever promise is listed first" {
  credits = with_promises([before("y", "a"), card("a"), card("y"), before("a", "y")])
  expect credits.order() == "y a l b c x" and credits.rivalries() == [(4, [1])]
}

test "the last promise of a loop gives way, and names the others" {
  credits = with_promises([before("c", "b"), before("x", "y"), before("b", "a"), before("a", "c")])
  expect credits.order() == "l c b a x y" and credits.rivalries() == [(4, [1, 3])]
  expect with_promises([first("a"), first("b")]).rivalries() == [(2, [1])]
}

test "a section isn't split to keep a promise" {
  expect with_promises([before("a", "x"), before("x", "b")]).rivalries() == [(2, [1])]
}

test "nobody in the roll can come before a card" {
  expect with_promises([card("a"), before("b", "a")]).rivalries() == [(2, [1])]
}

test "a colleague's card doesn't take away first position" {
  credits = with_promises([first("b"), card("a"), first("a")])
  expect credits.order() == "a b c l x y" and credits.conflicts.is_empty()
}

test "names and cards that move ahead of the same person keep their own order" {
  moves: List<Promise> = [before("c", "a"), before("b", "a")]
  expect with_promises(moves).order() == "l b c a x y"
  expect with_promises(moves + [card("a"), card("b"), card("c")]).order() == "b c a l x y"
}

test "sections that move ahead of the same one keep the plan's order" {
  sections = ["Art", "Story", "Sound"].map(name => Section { name })
  plan = Plan { ..plan_of(999, sections), promises: [before("m", "a"), before("s", "a")] }
  people = [person("a", "Art"), person("s", "Story"), person("m", "Sound")]
  expect allocate(plan, people).order() == "s m a"
}

test "no line is wasted on a name that no promise puts ahead of a line alone" {
  promises: List<Promise> = [
    own_line("b"),
    own_line("c"),
    before("a", "b"),
    before("c", "d"),
    before("d", "b"),
  ]
  plan = Plan { ..plan_of(999, [Section { name: "Fx", columns: [3], allowance: 3 }]), promises }
  credits = allocate(plan, ["a", "b", "c", "d"].map(id => person(id, "Fx")))
  expect credits.order() == "c a d b" and credits.conflicts.is_empty()
}
