// Puts sections, roles or people in an order that keeps promises.

part proofs/order

import ./obstacle { Refusal }

// A promise, by its position in the plan's list, needs one item ahead of another.
pub data Precedence { earlier: Size, later: Size, promise: Size }

type Progress = unseen | waiting | placed

// An item that's waiting for those ahead of it. `followed` counts the rules that it has looked at.
data Visit { item: Size, followed: Size = 0 }

// The list has each item from 0 up to `count`, once.
pub spec fn is_each_once(items: [Size], count: Int) -> Bool {
  (every item in items { item < count })
    and every item in 0..count { items.count(each => each == item) == 1 }
}

// Orders the items from 0 up to `count`, with the `favored` ones first. An item moves only to get
// ahead of one that it has to precede. If the rules form a loop, this fails with its promises.
pub fn put_in_order(count: Size, rules: [Precedence], favored: [Size] = []) -> List<Size> {
  claim if succeeds { is_each_once(result, count) }
  claim if fails refusal { refusal.reason is :out_of_order and not rules.is_empty() }

  var rules_for = List.filled(count, List<Precedence>())
  for rule in rules { rules_for[rule.later].push(rule) }

  var order = List<Size>(), progress = List.filled(count, Progress.unseen), path = List<Visit>()
  starts = favored + List<Size>.filled_by(count, item => item)
  for at, start in starts {
    invariant path.is_empty() and progress.size == count and lists_placed(order, progress)
    invariant every done in 0..at { starts[done] < count and progress[starts[done]] is :placed }

    if progress[start] is :placed { continue }
    path.push(Visit { item: start })
    while path.pop() is some(visit) {
      invariant progress.size == count and lists_placed(order, progress) and is_open(path, progress)
      invariant if path.is_empty() { progress[start] is :placed } else { path[0].item == start }

      rule = rules_for[visit.item].get(visit.followed) else {
        progress[visit.item] = :placed
        order.push(visit.item)
        continue
      }

      progress[visit.item] = :waiting
      path.push(Visit { ..visit, followed: visit.followed + 1 })
      match progress[rule.earlier] {
        :unseen => path.push(Visit { item: rule.earlier })
        :waiting => fail contradiction(path, rule.earlier, rules_for)
        :placed => {}
      }
    }
  }

  order
}

// The end of the path has led back to `repeated`.
fn contradiction(path: [Visit], repeated: Size, rules_for: [List<Precedence>]) -> Refusal {
  from =
    path.find_where(visit => visit.item == repeated) else panic("waiting items are on the path")
  promises = path[from..].map(visit => rules_for[visit.item][visit.followed - 1].promise)
  Refusal { reason: :out_of_order, promises }
}
