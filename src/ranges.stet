// How far each item could move by itself, with the others keeping their sequence.

import parallel
import ./allowances { is_affordable }
import ./insertions { Heading, Lineup, moved }
import ./orders
import ./precedences { Precedences, none_broken }
import ./similarities { Item, Similarities }

// The lowest and the highest position that an item can afford. It may not be able to afford all of
// those in between.
pub data Range { lowest: Size, highest: Size }

// allow(slow-guard): the work outweighs the check.
pub fn by_item(
  similarities: Similarities,
  known: Precedences,
  order: [Item],
  allowance: Int,
) -> List<Range> {
  require orders.is_order(order, similarities.size()), allowance >= 0

  claim result.size == order.size
  claim if none_broken(known, order) {
    every from, item in order {
      is_exact(similarities, known, order, allowance, from, result[item])
    }
  }

  position = orders.positions(order)

  // This is what each pass requires.
  prove every item in 0..order.size { position[item] < order.size }
  parallel.map(position, from => of_position(similarities, known, order, allowance, from))
}

// allow(slow-guard): the work outweighs the check.
fn of_position(
  similarities: Similarities,
  known: Precedences,
  order: [Item],
  allowance: Int,
  from: Size,
) -> Range {
  require orders.is_order(order, similarities.size()), allowance >= 0, from < order.size

  claim if none_broken(known, order) {
    is_exact(similarities, known, order, allowance, from, result)
  }

  lineup = Lineup.of(order)
  Range {
    lowest: farthest(similarities, known, lineup, from, :earlier, allowance),
    highest: farthest(similarities, known, lineup, from, :later, allowance),
  }
}

// The farthest position that one item can move to, without breaking a precedence or adding more
// than the allowance to the count. The positions on the way may add more.
fn farthest(
  similarities: Similarities,
  known: Precedences,
  lineup: Lineup,
  from: Int,
  heading: Heading,
  allowance: Int,
) -> Size {
  require lineup.order.size == similarities.size(), 0 <= from < similarities.size(), allowance >= 0

  spec order = lineup.order
  claim result < order.size and if heading is :later { result >= from } else { result <= from }
  claim if none_broken(known, order) {
    is_affordable(similarities, known, order, allowance, moved(order, from, result))
  }

  claim if none_broken(known, order) {
    every to in 0..order.size {
      if is_affordable(similarities, known, order, allowance, moved(order, from, to)) {
        if heading is :later { to <= result } else { to >= result }
      }
    }
  }

  changes = insertions.walk(similarities, known, lineup, from, heading, similarities.size())
  steps = changes.find_last_where(change => change <= allowance) else panic("staying adds nothing")

  // On its side of the item, the walk reaches just the positions that the precedences permit.
  prove every to in 0..order.size {
    if none_broken(known, order) and (to == from or (to > from) == (heading is :later)) {
      none_broken(known, moved(order, from, to)) == ((to - from).abs() < changes.size)
    }
  } by {
    insertions.moved_obeys(known, order, from, to)
  }

  prove every to in 0..order.size {
    if (to > from) == (heading is :later) and (to - from).abs() < changes.size {
      changes[(to - from).abs()] == insertions.effect(similarities, order, from, to)
    }
  }

  from + steps * heading.step
}

// The item at `from` is within the range, can afford both of its ends, and can afford no position
// outside it.
pub spec fn is_exact(
  similarities: Similarities,
  known: Precedences,
  order: [Item],
  allowance: Int,
  from: Int,
  range: Range,
) -> Bool {
  opaque

  range.lowest <= from <= range.highest < order.size
    and is_affordable(similarities, known, order, allowance, moved(order, from, range.lowest))
    and is_affordable(similarities, known, order, allowance, moved(order, from, range.highest))
    and every to in 0..order.size {
      if is_affordable(similarities, known, order, allowance, moved(order, from, to)) {
        range.lowest <= to <= range.highest
      }
    }
}
