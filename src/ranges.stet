// How far each item could move by itself, with the others keeping their sequence.

import parallel
import ./allowances { is_affordable }
import ./insertions { moved }
import ./orders
import ./precedences { Precedences, none_broken }
import ./similarities { Item, Similarities }

// The lowest and the highest position that an item can afford. It may not be able to afford all of
// those in between.
pub data Range { lowest: Size, highest: Size }

// allow(slow-guard): the work outweighs the check.
pub fn by_item(
  similarities: Similarities,
  known: Precedences,
  order: [Item],
  allowance: Int,
) -> List<Range> {
  require orders.is_order(order, similarities.size()), allowance >= 0

  claim result.size == order.size
  claim if none_broken(known, order) {
    every from, item in order {
      is_exact(similarities, known, order, allowance, from, result[item])
    }
  }

  position = orders.positions(order)

  // This is what each pass requires.
  prove every item in 0..order.size { position[item] < order.size }
  parallel.map(position, from => of_position(similarities, known, order, allowance, from))
}

// allow(slow-guard): the work outweighs the check.
fn of_position(
  similarities: Similarities,
  known: Precedences,
  order: [Item],
  allowance: Int,
  from: Size,
) -> Range {
  require orders.is_order(order, similarities.size()), allowance >= 0, from < order.size

  claim if none_broken(known, order) {
    is_exact(similarities, known, order, allowance, from, result)
  }

  Range {
    lowest: insertions.farthest(similarities, known, order, from, :earlier, allowance),
    highest: insertions.farthest(similarities, known, order, from, :later, allowance),
  }
}

// The item at `from` is within the range, can afford both of its ends, and can afford no position
// outside it.
pub spec fn is_exact(
  similarities: Similarities,
  known: Precedences,
  order: [Item],
  allowance: Int,
  from: Int,
  range: Range,
) -> Bool {
  opaque

  range.lowest <= from <= range.highest < order.size
    and is_affordable(similarities, known, order, allowance, moved(order, from, range.lowest))
    and is_affordable(similarities, known, order, allowance, moved(order, from, range.highest))
    and every to in 0..order.size {
      if is_affordable(similarities, known, order, allowance, moved(order, from, to)) {
        range.lowest <= to <= range.highest
      }
    }
}
