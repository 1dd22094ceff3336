// How many of the violations each item is in. They're counted, and never listed, since there may be
// many millions.

import parallel
import ./orders
import ./similarities { Item, Similarities }
import ./violations { count_firsts, is_violation }

// allow(slow-guard): the work outweighs the check.
pub fn by_item(similarities: Similarities, order: [Item]) -> List<Int> {
  require orders.is_order(order, similarities.size())

  parallel.map(orders.positions(order), at => of_position(similarities, order, at))
}

// allow(slow-guard): the work outweighs the check.
fn of_position(similarities: Similarities, order: [Item], at: Size) -> Int {
  require at < order.size, similarities.has_items(order)

  (ahead, item, behind) = (order[..at], order[at], order[at + 1..])
  var found = 0
  for end, middle in ahead {
    found += count_firsts(similarities, ahead[..end], middle, item)
  }

  for end, last in behind {
    found += count_firsts(similarities, ahead, item, last)
    found += behind[..end].count(middle => is_violation(similarities, item, middle, last))
  }

  found
}
