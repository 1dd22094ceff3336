// An order is a list that holds each item once.

import ./similarities { Item }

// The part `order[start..end]` of an order. These are positions, and not items.
pub data Stretch { start: Size, end: Size }

// Whether the positions from `first` to `last` are all in this stretch.
pub fn Stretch.spans(self, first: Int, last: Int) -> Bool { @start <= first and last < @end }

// The items in the order of the table's rows.
pub fn as_given(size: Size) -> List<Item> {
  claim result.size == size and every at, item in result { item == at }
  claim has_each_once(result, size)

  List.filled_by(size, item => item)
}

// For each item, where it is in the order.
pub fn positions(order: [Item]) -> List<Size> {
  proved require every item in order { 0 <= item < order.size }

  claim result.size == order.size
  claim if has_each_once(order, order.size) {
    every at, item in order { result[item] == at }
  }

  var position = List.filled(order.size, Size(0))
  for at, item in order { position[item] = at }
  position
}

pub spec fn has_each_once(order: [Item], size: Int) -> Bool {
  order.size == size
    and (every item in order { 0 <= item < size })
    and (every item in 0..size { order.has(item) })
    and order.all_distinct(item => item)
}

// Rearranging an order leaves it an order.
pub proof fn still_each_once(before: [Item], after: [Item], size: Int) {
  require is_permutation(after, before)

  claim if has_each_once(before, size) { has_each_once(after, size) }
}

pub proof fn is_rearranged_range(order: [Item]) {
  require has_each_once(order, order.size)

  claim is_permutation(order, range_list(0, order.size))

  all = range_list(0, order.size)
  prove every item in order + all { order.count_of(item) == all.count_of(item) } by {
    counted_once(order, item)
    counted_once(all, item)
  }
}

proof fn counted_once(items: [Item], item: Item) {
  require items.all_distinct(other => other)
  decreases items.size

  claim items.count_of(item) == Int(items.has(item))

  if items.size > 0 { counted_once(items[..items.size - 1], item) }
}

// This is meant for an order that has both items.
pub spec fn comes_before(order: [Item], earlier: Item, later: Item) -> Bool {
  every i in 0..order.size {
    every j in 0..order.size {
      if order[i] == earlier and order[j] == later { i < j }
    }
  }
}
