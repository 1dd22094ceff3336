// How far each item could move by itself, with the others keeping their sequence.

import parallel
import ./insertions
import ./orders
import ./precedences { Precedences }
import ./similarities { Item, Similarities }

// The lowest and the highest position that an item can afford. It may not be able to afford all of
// those in between.
pub data Range { lowest: Size, highest: Size }

// allow(slow-guard): the work outweighs the check.
pub fn by_item(
  similarities: Similarities,
  known: Precedences,
  order: [Item],
  allowance: Int,
) -> List<Range> {
  require orders.is_order(order, similarities.size()), allowance >= 0

  parallel.map(orders.positions(order), from => Range {
    lowest: insertions.farthest(similarities, known, order, from, :earlier, allowance),
    highest: insertions.farthest(similarities, known, order, from, :later, allowance),
  })
}
