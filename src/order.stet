// Puts sections, roles or people in an order that keeps promises.

import ./obstacle { Refusal }

// A promise, by its position in the plan's list, needs one item ahead of another.
pub data Precedence { earlier: Size, later: Size, promise: Size }

type Progress = unseen | waiting | placed

// An item that's waiting for those ahead of it. `followed` counts the rules that it has looked at.
data Visit { item: Size, followed: Size = 0 }

// The list has each item from 0 up to `count`, once.
pub spec fn is_each_once(items: [Size], count: Int) -> Bool {
  (every item in items { item < count })
    and every item in 0..count { items.count(each => each == item) == 1 }
}

pub proof fn sum_in_any_order(items: [Size], count: Int, f: fn(Int) -> Int) {
  require is_each_once(items, count) and count >= 0
  claim items.sum(item => f(item)) == range_list(0, count).sum(f)

  sum_below(items, count, f)
}

proof fn sum_below(items: [Size], end: Int, f: fn(Int) -> Int) {
  require end >= 0 and every item in 0..end { items.count(each => each == item) == 1 }
  claim items.sum(item => if item < end { f(item) } else { 0 }) == range_list(0, end).sum(f)
  decreases end

  if end > 0 {
    sum_below(items, end - 1, f)
    prove items.count(each => each == end - 1) == 1
    sum_differs_once(
      items,
      end - 1,
      item => if item < end { f(item) } else { 0 },
      item => if item < end - 1 { f(item) } else { 0 },
    )
  }
}

// Two sums differ by just one item's worth, if that item is in the list once.
pub proof fn sum_differs_once(items: [Size], item: Size, f: fn(Size) -> Int, g: fn(Size) -> Int) {
  require every each in items { each == item or f(each) == g(each) }
  claim items.sum(f) - items.sum(g) == items.count(each => each == item) * (f(item) - g(item))

  if items.size > 0 { sum_differs_once(items[..items.size - 1], item, f, g) }
}

pub proof fn is_there_once(items: [Size], count: Int, item: Size) {
  require is_each_once(items, count) and item < count
  claim items.count(each => each == item) == 1
}

pub proof fn is_next_once(items: [Size], at: Size, count: Int) {
  require is_each_once(items, count) and at < items.size
  claim items[at] < count and items[..at].count(each => each == items[at]) == 0

  item = items[at]
  prove items.count(each => each == item) == 1
}

// Orders the items from 0 up to `count`, with the `favored` ones first. An item moves only to get
// ahead of one that it has to precede. If the rules form a loop, this fails with its promises.
pub fn put_in_order(count: Size, rules: [Precedence], favored: [Size] = []) -> List<Size> {
  claim if succeeds { is_each_once(result, count) }
  claim if fails refusal { refusal.reason is :out_of_order and not rules.is_empty() }

  var rules_for = List.filled(count, List<Precedence>())
  for rule in rules { rules_for[rule.later].push(rule) }

  var order = List<Size>(), progress = List.filled(count, Progress.unseen), path = List<Visit>()
  starts = favored + List<Size>.filled_by(count, item => item)
  for at, start in starts {
    invariant path.is_empty() and progress.size == count and lists_placed(order, progress)
    invariant every done in 0..at { starts[done] < count and progress[starts[done]] is :placed }

    if progress[start] is :placed { continue }
    path.push(Visit { item: start })
    while path.pop() is some(visit) {
      invariant progress.size == count and lists_placed(order, progress) and is_open(path, progress)
      invariant if path.is_empty() { progress[start] is :placed } else { path[0].item == start }

      rule = rules_for[visit.item].get(visit.followed) else {
        progress[visit.item] = :placed
        order.push(visit.item)
        continue
      }

      progress[visit.item] = :waiting
      path.push(Visit { ..visit, followed: visit.followed + 1 })
      match progress[rule.earlier] {
        :unseen => path.push(Visit { item: rule.earlier })
        :waiting => fail contradiction(path, rule.earlier, rules_for)
        :placed => {}
      }
    }
  }

  order
}

spec fn lists_placed(order: [Size], progress: [Progress]) -> Bool {
  (every item in order { item < progress.size })
    and every item, state in progress { order.count(each => each == item) == Int(state is :placed) }
}

// No item on the path is placed or repeated, and each is waiting for the next.
spec fn is_open(path: [Visit], progress: [Progress]) -> Bool {
  every at, visit in path {
    visit.item < progress.size and progress[visit.item] is not :placed and every below in 0..at {
      path[below].item != visit.item and progress.get(path[below].item) == :waiting
    }
  }
}

// The end of the path has led back to `repeated`.
fn contradiction(path: [Visit], repeated: Size, rules_for: [List<Precedence>]) -> Refusal {
  from =
    path.find_where(visit => visit.item == repeated) else panic("waiting items are on the path")
  promises = path[from..].map(visit => rules_for[visit.item][visit.followed - 1].promise)
  Refusal { reason: :out_of_order, promises }
}
