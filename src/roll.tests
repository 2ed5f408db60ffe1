import ./plan { Section }
import ./production { Production }
import ./readouts { outline }
import ./samples { person, plan_of }
import ./typeset { typeset }

// Art has three artists and a lead, and then a vendor has two artists and one line.
fn studio() -> Production {
  Production.new(
    plan_of(0, [Section { name: "Art", columns: [2, 1] }, Section { name: "Fx", allowance: 1 }]),
    [
      person("a", "Art"),
      person("b", "Art"),
      person("c", "Art"),
      person("d", "Art", role: "Lead"),
      person("e", "Fx"),
      person("f", "Fx"),
    ],
  )
}

fn empty_roll(production: Production, room: Size) -> Roll {
  var order = RunningOrder.new(production, [0, 1], [0, 1, 2])
  for at in 0..6 { order.add(at, 8, false) }
  Roll.new(order, room)
}

test "a seat costs a line and its headings, or nothing in a line that has space" {
  production = studio()
  var roll = empty_roll(production, 1000), heights = List<Int>()
  for at in 0..5 {
    expect roll.seat(at) is none
    heights.push(roll.height)
  }

  expect heights == [30, 30, 40, 60, 90]
  expect typeset(roll, [roll.lay_out(0, 2), roll.lay_out(1, 1)]).sum(line => line.gap + line.size)
    == 90
}

test "a full roll refuses a new line, and still fills an open one" {
  production = studio()
  var roll = empty_roll(production, 49)
  expect roll.seat(0) is none
  expect roll.seat(3) == :no_room
  expect roll.seat(1) is none and roll.seat(2) is none
  expect roll.height == 40 and roll.is_waiting(3)
}

test "a vendor stops at its allowance, and a second seat for one person changes nothing" {
  production = studio()
  var roll = empty_roll(production, 1000)
  expect roll.seat(4) is none and roll.seat(4) is none
  expect roll.seat(5) == :over_allowance
  expect roll.line_counts == [0, 1]
}

test "lines are in running order, with no heading for a role that has nobody" {
  production = studio()
  var roll = empty_roll(production, 1000)
  for at in [5, 2, 1, 0] { expect roll.seat(at) is none }
  expect outline(typeset(roll, [roll.lay_out(0, 2), roll.lay_out(1, 1)]).map(line => line.content))
    == "ART / Artist: / a b / c / FX / Artist: / f"
}
