// How many of the violations each item is in. They're counted, and never listed, since there may be
// many millions.

part proofs/blame

import parallel
import ./orders
import ./similarities { Item, Similarities, max_items }
import ./violations { count_firsts, is_violation, total, total_ending_in, violates }

// allow(slow-guard): the work outweighs the check.
pub fn by_item(similarities: Similarities, order: [Item]) -> List<Int> {
  require orders.is_order(order, similarities.size())

  claim result.size == order.size
  claim every at, item in order { result[item] == share(similarities, order, at) }

  position = orders.positions(order)

  // This is what each pass requires.
  prove every item in 0..order.size { position[item] < order.size }
  parallel.map(position, at => of_position(similarities, order, at))
}

// allow(slow-guard): the work outweighs the check.
fn of_position(similarities: Similarities, order: [Item], at: Size) -> Int {
  require at < order.size, similarities.has_items(order)

  claim result == share(similarities, order, at)

  (ahead, item, behind) = (order[..at], order[at], order[at + 1..])
  var found = 0
  for end, middle in ahead {
    invariant found == total_ending_in(similarities, ahead[..end], item)
    invariant found <= end * max_items

    found += count_firsts(similarities, ahead[..end], middle, item)
  }

  for end, last in behind {
    invariant found
      == total(similarities, ahead + [item] + behind[..end])
        - total(similarities, ahead + behind[..end])
    invariant 0 <= found <= (at + 2 * end) * max_items

    proof one_more_behind(similarities, ahead, item, behind[..end], last)
    prove behind[..end + 1] == behind[..end] + [last]
    found += count_firsts(similarities, ahead, item, last)
    found += count_middles(similarities, item, behind[..end], last)
  }

  prove order == ahead + [item] + behind and order.without(at) == ahead + behind
  found
}

// How many of these items would make a violation if they stood between `first` and `last`.
// allow(slow-guard): the work outweighs the check.
fn count_middles(similarities: Similarities, first: Item, middles: [Item], last: Item) -> Int {
  require 0 <= first < similarities.size(), 0 <= last < similarities.size()
  require similarities.has_items(middles)

  claim result == middles.count(middle => violates(similarities, first, middle, last))

  var found = 0
  for middle in middles {
    found += Int(is_violation(similarities, first, middle, last))
  }

  found
}

// The violations that the item at this position is in are those that would go if it were left out.
pub spec fn share(similarities: Similarities, order: [Item], at: Int) -> Int {
  require 0 <= at < order.size

  total(similarities, order) - total(similarities, order.without(at))
}
