// Why a swap of neighbors only changes the triples that hold both of them, and their own pair.

part of swaps

pub proof fn total_after_swap(
  similarities: Similarities,
  ahead: [Item],
  left: Item,
  right: Item,
  behind: [Item],
) {
  decreases behind.size

  claim total(similarities, ahead + [right, left] + behind)
      - total(similarities, ahead + [left, right] + behind)
    == ahead.count(other => violates(similarities, other, right, left))
      - ahead.count(other => violates(similarities, other, left, right))
      + behind.count(other => violates(similarities, right, left, other))
      - behind.count(other => violates(similarities, left, right, other))

  if behind.last() is some(last) {
    rest = behind[..behind.size - 1]
    total_after_swap(similarities, ahead, left, right, rest)
    ending_after_swap(similarities, ahead, left, right, rest, last)
  } else {
    total_with_pair(similarities, ahead, left, right)
    total_with_pair(similarities, ahead, right, left)
  }
}

proof fn total_with_pair(similarities: Similarities, ahead: [Item], left: Item, right: Item) {
  claim total(similarities, ahead + [left, right])
    == total(similarities, ahead)
      + total_ending_in(similarities, ahead, left)
      + total_ending_in(similarities, ahead, right)
      + ahead.count(other => violates(similarities, other, left, right))
}

proof fn ending_after_swap(
  similarities: Similarities,
  ahead: [Item],
  left: Item,
  right: Item,
  behind: [Item],
  last: Item,
) {
  decreases behind.size

  claim total_ending_in(similarities, ahead + [right, left] + behind, last)
      - total_ending_in(similarities, ahead + [left, right] + behind, last)
    == Int(violates(similarities, right, left, last))
      - Int(violates(similarities, left, right, last))

  if behind.size > 0 {
    ending_after_swap(similarities, ahead, left, right, behind[..behind.size - 1], last)
  }
}

proof fn mirrored_lasts(similarities: Similarities, first: Item, middle: Item, lasts: [Item]) {
  claim lasts.count(last => violates(similarities, first, middle, last))
    == lasts.count(last => violates(similarities, last, middle, first))
}

pub proof fn inversions_after_swap(order: [Item], at: Int) {
  require 0 <= at < order.size - 1, order[at] > order[at + 1]
  decreases order.size

  claim inversions(order.swapped(at, at + 1)) == inversions(order) - 1

  (earlier, last) = (order[..order.size - 1], order[order.size - 1])
  if at + 2 < order.size {
    inversions_after_swap(earlier, at)
    prove order.swapped(at, at + 1) == earlier.swapped(at, at + 1) + [last]
    prove earlier.swapped(at, at + 1).count(item => item > last)
      == earlier.count(item => item > last)
  } else {
    prove order == order[..at] + [order[at]] + [last]
    prove order.swapped(at, at + 1) == order[..at] + [last] + [order[at]]
  }
}
