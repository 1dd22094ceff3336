// An order is a list that holds each item once.

import ./similarities { Item }

// The part `order[start..end]` of an order. These are positions, and not items.
pub data Stretch { start: Size, end: Size }

// Whether the positions from `first` to `last` are all in this stretch.
pub fn Stretch.spans(self, first: Int, last: Int) -> Bool { @start <= first and last < @end }

// Each of the stretches ends before the next one starts.
pub spec fn are_ascending(stretches: [Stretch]) -> Bool {
  every j in 0..stretches.size {
    stretches[j].start <= stretches[j].end
      and every i in 0..j { stretches[i].end <= stretches[j].start }
  }
}

// The items in the order of the table's rows.
pub fn as_given(size: Size) -> List<Item> {
  claim result.size == size and every at, item in result { item == at }
  claim has_each_once(result, size)

  List.filled_by(size, item => item)
}

// Either direction fits the table as well, so this breaks the tie by a fixed rule. A caller can't
// rely on it, since later steps can leave the higher end first.
pub fn lower_end_first(take order: List<Item>) -> List<Item> {
  claim is_permutation(result, old order)
  claim result == old order or result == (old order).reversed()

  if order.size > 1 and order[0] > order[order.size - 1] { order.reverse() }
  order
}

// For each item, where it is in the order.
// allow(slow-guard): the work outweighs the check.
pub fn positions(order: [Item]) -> List<Size> {
  require every item in order { 0 <= item < order.size }

  claim result.size == order.size
  claim if has_each_once(order, order.size) {
    every at, item in order { result[item] == at }
  }

  var position = List.filled(order.size, Size(0))
  for at, item in order { position[item] = at }
  position
}

// `has_each_once`, for a contract. The package has no `proved require`, since every program that
// imported it would have to prove those again.
pub fn is_order(items: [Item], size: Size) -> Bool {
  claim result == has_each_once(items, size)

  if items.size != size { return false }
  var is_seen = List.filled(size, false)
  for at, item in items {
    // The items so far are marked.
    invariant is_seen.size == size
      and every other in 0..size { is_seen[other] == items[..at].has(other) }

    // They're all different and in range, so once there are `size` of them, none is missing.
    invariant items[..at].all_distinct(other => other)
      and every other in items[..at] { 0 <= other < size }

    if not (0 <= item < size) or is_seen[item] { return false }
    is_seen[item] = true
  }

  prove every item in items { range_list(0, size)[item] == item }
  proof pigeonhole(items, item => item, range_list(0, size))
  true
}

pub spec fn has_each_once(order: [Item], size: Int) -> Bool {
  order.size == size
    and (every item in order { 0 <= item < size })
    and (every item in 0..size { order.has(item) })
    and order.all_distinct(item => item)
}

// Rearranging an order leaves it an order.
pub proof fn still_each_once(before: [Item], after: [Item], size: Int) {
  require is_permutation(after, before)

  claim if has_each_once(before, size) { has_each_once(after, size) }
}

pub proof fn is_rearranged_range(order: [Item]) {
  require has_each_once(order, order.size)

  claim is_permutation(order, range_list(0, order.size))

  all = range_list(0, order.size)
  prove every item in order + all { order.count_of(item) == all.count_of(item) } by {
    counted_once(order, item)
    counted_once(all, item)
  }
}

pub proof fn counted_once(items: [Item], item: Item) {
  require items.all_distinct(other => other)
  decreases items.size

  claim items.count_of(item) == Int(items.has(item))

  if items.size > 0 { counted_once(items[..items.size - 1], item) }
}

pub proof fn positions_compare(order: [Item], position: [Size], earlier: Item, later: Item) {
  require has_each_once(order, position.size), every at, item in order { position[item] == at }
  require 0 <= earlier < position.size, 0 <= later < position.size

  claim comes_before(order, earlier, later) == (position[earlier] < position[later])
}

// This is meant for an order that has both items.
pub spec fn comes_before(order: [Item], earlier: Item, later: Item) -> Bool {
  every i in 0..order.size {
    every j in 0..order.size {
      if order[i] == earlier and order[j] == later { i < j }
    }
  }
}

// How many pairs of the rival's items are the other way round in the order.
pub spec fn opposed_pairs(rival: [Item], order: [Item]) -> Int {
  last = rival.last() else return 0
  earlier = rival[..rival.size - 1]
  opposed_pairs(earlier, order) + earlier.count(item => comes_before(order, last, item))
}
