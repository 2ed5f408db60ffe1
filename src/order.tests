fn rules_of(pairs: [(Size, Size)]) -> List<Precedence> {
  List.filled_by(pairs.size, at => Precedence {
    earlier: pairs[at].0,
    later: pairs[at].1,
    promise: at,
  })
}

test "an item moves just far enough ahead" {
  expect put_in_order(4, []) == [0, 1, 2, 3]
  expect put_in_order(4, rules_of([(3, 1), (0, 2)])) == [0, 3, 1, 2]
  expect put_in_order(4, rules_of([(1, 2)]), [2, 3, 2]) == [1, 2, 3, 0]
}

test "a loop is reported without the promises that only lead to it" {
  expect put_in_order(4, rules_of([(1, 0), (2, 1), (3, 2), (1, 3)])) fails Refusal {
    reason: :out_of_order,
    promises: [1, 2, 3],
    section: none,
  }
}

type Item = Size where it < 5
type Pairs = List<(Item, Item)> where it.size <= 8

test "the order keeps every rule, or else there really is a loop" (pairs: Pairs) {
  rules = rules_of(pairs.map(((earlier, later)) => (Size(earlier), Size(later))))
  order = put_in_order(5, rules) catch refusal {
    for at, promise in refusal.promises {
      following = refusal.promises[(at + 1) % refusal.promises.size]
      expect rules[promise].earlier == rules[following].later
    }

    expect not refusal.promises.is_empty()
    return
  }

  expect order.sorted() == [0, 1, 2, 3, 4]
  for rule in rules {
    expect order.find(rule.earlier) is some(at) and order[at + 1..].has(rule.later)
  }
}

type Favored = List<Item> where it.size <= 3

test "neighbors are in their usual order, unless a rule is between those two" (
  pairs: Pairs,
  favored: Favored,
) {
  rules = rules_of(pairs.map(((earlier, later)) => (Size(earlier), Size(later))))
  usual = favored.map(item => Size(item)) + [0, 1, 2, 3, 4]
  order = put_in_order(5, rules, usual[..favored.size]) catch _ { return }
  for at in 1..5 {
    (a, b) = (order[at - 1], order[at])
    expect usual.first_where(item => item == a or item == b) == a
      or rules.any(rule => rule.earlier == a and rule.later == b)
  }
}
