// Puts sections, roles or people in an order that keeps promises.

part proofs/order

import ./obstacle { Refusal }

// A promise, by its position in the plan's list, needs one item ahead of another.
pub data Precedence { earlier: Size, later: Size, promise: Size }

// The list has each item from 0 up to `count`, once.
pub spec fn is_each_once(items: [Size], count: Int) -> Bool {
  (every item in items { item < count })
    and every item in 0..count { items.count(each => each == item) == 1 }
}

// Orders the items from 0 up to `count`, with the `favored` ones first. An item moves only to get
// ahead of one that it has to precede, and those that move keep their own order as far as they can.
// If the rules form a loop, this fails with its promises.
pub fn put_in_order(count: Size, rules: [Precedence], favored: [Size] = []) -> List<Size> {
  claim if succeeds { is_each_once(result, count) }
  claim if fails refusal { refusal.reason is :out_of_order and not rules.is_empty() }

  var rank = List<Int>.filled_by(count, item => favored.size + item)
  for at, item in reverse favored { rank[item] = at }

  // `successors` counts each item's rules whose later item has no place yet.
  var predecessors = List.filled(count, List<Size>()), successors = List.filled(count, Size(0))
  for rule in rules {
    predecessors[rule.later].push(rule.earlier)
    successors[rule.earlier] += 1
  }

  // The order is built from its end, each time with the last item that needn't precede any other.
  var backward = List<Size>()
  var ready = List<Size>.filled_by(count, item => item).filter(item => successors[item] == 0)
  ready.sort_by(item => rank[item])
  while ready.pop() is some(item) {
    invariant has_free_items(backward + ready, successors) and successors.size == count

    backward.push(item)
    for predecessor in predecessors[item] {
      successors[predecessor] -= 1
      if successors[predecessor] == 0 {
        ready.insert(ready.partition_point(other => rank[other] < rank[predecessor]), predecessor)
      }
    }
  }

  if successors.any(left => left > 0) {
    fail contradiction(rules.filter(rule => successors[rule.later] > 0))
  }

  backward.reversed()
}

// The later item of each rule is the earlier one of another, so following them leads into a loop.
fn contradiction(rules: [Precedence]) -> Refusal {
  claim result.reason is :out_of_order and not rules.is_empty()

  var rule_from = Map<Size, Precedence>()
  for rule in reverse rules { rule_from[rule.earlier] = rule }

  var item = rules[0].later, path = List<Size>(), step_at = Map<Size, Size>()
  loop {
    if step_at.get(item) is some(start) {
      return Refusal { reason: :out_of_order, promises: path[start..].reversed() }
    }

    rule = rule_from.get(item) else panic("an item without a place has a successor without one")
    step_at[item] = path.size
    path.push(rule.promise)
    item = rule.later
  }
}
