// Why the triples behind a swap can be counted as their mirror images, and why settling ends.

part of swaps

proof fn mirrored_lasts(similarities: Similarities, first: Item, middle: Item, lasts: [Item]) {
  claim lasts.count(last => violates(similarities, first, middle, last))
    == lasts.count(last => violates(similarities, last, middle, first))
}

proof fn inversions_after_swap(order: [Item], at: Int) {
  require 0 <= at < order.size - 1, order[at] > order[at + 1]
  decreases order.size

  claim inversions(order.swapped(at, at + 1)) == inversions(order) - 1

  (earlier, last) = (order[..order.size - 1], order[order.size - 1])
  if at + 2 < order.size {
    inversions_after_swap(earlier, at)
    prove order.swapped(at, at + 1) == earlier.swapped(at, at + 1) + [last]
    prove earlier.swapped(at, at + 1).count(item => item > last)
      == earlier.count(item => item > last)
  } else {
    prove order == order[..at] + [order[at]] + [last]
    prove order.swapped(at, at + 1) == order[..at] + [last] + [order[at]]
  }
}
