part of order

pub proof fn sum_in_any_order(items: [Size], count: Int, f: fn(Int) -> Int) {
  require is_each_once(items, count) and count >= 0
  claim items.sum(item => f(item)) == range_list(0, count).sum(f)

  sum_below(items, count, f)
}

proof fn sum_below(items: [Size], end: Int, f: fn(Int) -> Int) {
  require end >= 0 and every item in 0..end { items.count(each => each == item) == 1 }
  claim items.sum(item => if item < end { f(item) } else { 0 }) == range_list(0, end).sum(f)
  decreases end

  if end > 0 {
    sum_below(items, end - 1, f)
    prove items.count(each => each == end - 1) == 1
    sum_differs_once(
      items,
      end - 1,
      item => if item < end { f(item) } else { 0 },
      item => if item < end - 1 { f(item) } else { 0 },
    )
  }
}

// Two sums differ by just one item's worth, if that item is in the list once.
pub proof fn sum_differs_once(items: [Size], item: Size, f: fn(Size) -> Int, g: fn(Size) -> Int) {
  require every each in items { each == item or f(each) == g(each) }
  claim items.sum(f) - items.sum(g) == items.count(each => each == item) * (f(item) - g(item))

  if items.size > 0 { sum_differs_once(items[..items.size - 1], item, f, g) }
}

pub proof fn is_there_once(items: [Size], count: Int, item: Size) {
  require is_each_once(items, count) and item < count
  claim items.count(each => each == item) == 1
}

pub proof fn is_next_once(items: [Size], at: Size, count: Int) {
  require is_each_once(items, count) and at < items.size
  claim items[at] < count and items[..at].count(each => each == items[at]) == 0

  item = items[at]
  prove items.count(each => each == item) == 1
}

// The list has just the items with no successors, once each.
spec fn has_free_items(items: [Size], successors: [Size]) -> Bool {
  (every item in items { item < successors.size })
    and every item, left in successors { items.count(each => each == item) == Int(left == 0) }
}
