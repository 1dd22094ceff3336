// Lets the precedences decide what the table leaves open.
//
// A block is a stretch that can be reversed without changing the count, as the whole order can. In
// an order with no violations, the blocks nest as the nodes of a PQ-tree do, and rearranging them
// gives every other such order. With violations that's only a good guess.

import ./exchanges { Exchange }
import ./opposites { is_sequence }
import ./orders { Stretch }
import ./precedences { Precedence, Precedences }
import ./reversals { Reversals }
import ./similarities { Item, Similarities, max_items }

// How a block divides. If the parts aren't free to go in any order, they can only run forward or
// backward.
data Division { block: Stretch, parts: List<Stretch>, is_free: Bool }

// The index of the part that holds this position of the block.
fn Division.part_at(self, at: Size) -> Size {
  require @parts.size > 0

  claim result < @parts.size

  @parts[1..].partition_point(part => part.start <= at)
}

// Rearranges the order's blocks to suit the precedences. Some may still be broken afterward.
// allow(slow-guard): the work outweighs the check.
pub fn align(similarities: Similarities, known: Precedences, order: [Item]) -> List<Item> {
  require orders.is_order(order, similarities.size())
  require precedences.are_known_in_range(known, order.size)

  claim is_permutation(result, order)
  claim terminates

  rearranged(Reversals.of(similarities, order), known, order, aligned_sequence)
}

// Rearranges the blocks of an order that obeys the precedences, so that it still does, and as many
// pairs of items as possible have changed sides.
// allow(slow-guard): the work outweighs the check.
pub fn oppose(reversals: Reversals, known: Precedences, order: [Item]) -> List<Item> {
  require orders.is_order(order, reversals.size()) and order.size <= max_items
  require precedences.are_known_in_range(known, order.size)

  claim is_permutation(result, order)

  rearranged(reversals, known, order, opposed_sequence)
}

// The exchanges that the order's blocks suggest, from the outside in. If the order has no
// violations, they keep it so, and every item that could be somewhere else is in one of them.
// allow(slow-guard): the work outweighs the check.
pub fn suggest_exchanges(
  reversals: Reversals,
  known: Precedences,
  order: [Item],
) -> List<Exchange> {
  require orders.is_order(order, reversals.size())
  require precedences.are_known_in_range(known, order.size)

  claim every exchange in result { exchange.is_within(order.size) }

  position = orders.positions(order)
  var found = List<Exchange>()
  for division in divisions(reversals, order.size) {
    between = between_parts(known, division, position)
    if division.is_free {
      found.append(exchanges.among_free(between, division.parts))
    } else if between.is_empty() {
      found.push(Exchange { stretch: division.block, parts: division.parts })
    }
  }

  found
}

// `sequence` gives the order in which to put a block's parts, from the precedences between them.
// allow(slow-guard): the work outweighs the check.
fn rearranged(
  reversals: Reversals,
  known: Precedences,
  order: [Item],
  sequence: fn(Precedences, Division) -> List<Int>,
) -> List<Item> {
  require orders.is_order(order, reversals.size()) and order.size <= max_items
  require precedences.are_known_in_range(known, order.size)

  claim is_permutation(result, order)

  position = orders.positions(order)
  var items = copy order

  // The inner blocks go first, so that each block is still where it was when its turn comes.
  for division in reverse divisions(reversals, order.size) {
    invariant is_permutation(items, order) and every item in items { 0 <= item < order.size }

    Stretch { start, end } = division.block
    rank = orders.positions(sequence(between_parts(known, division, position), division))
    items[start..end].sort_by(item => rank[division.part_at(position[item])])
  }

  items
}

// Divides the whole order, and then its parts, down to single items. The blocks can nest as deep as
// the order is long, so this doesn't recurse.
fn divisions(reversals: Reversals, size: Size) -> List<Division> {
  require size == reversals.size()

  claim every division in result { division.is_within(size) }
  claim every division in result { orders.are_ascending(division.parts) }

  var found = List<Division>()

  // Where the shortest block that's been found to start at each position ends.
  var end_of = List.filled(size, size)
  for start in 0..size {
    invariant end_of.size == size and every end in end_of { end <= size }
    invariant every division in found { division.is_within(size) }

    while end_of[start] - start >= 2 {
      invariant end_of.size == size and every end in end_of { end <= size }
      invariant every division in found { division.is_within(size) }
      decreases end_of[start]

      division = divide(reversals, Stretch { start, end: end_of[start] })
      for part in division.parts { end_of[part.start] = part.end }
      found.push(division)
    }
  }

  found
}

fn divide(reversals: Reversals, block: Stretch) -> Division {
  require block.start + 2 <= block.end <= reversals.size()

  // The parts lie within the block, and are shorter than it.
  claim result.block == block and result.parts.size > 0 and result.parts[0].start == block.start
  claim result.parts.size <= block.end - block.start and orders.are_ascending(result.parts)
  claim every part in result.parts {
    block.start <= part.start < part.end <= block.end and part != block
  }

  Stretch { start, end } = block

  // The parts are free if the block can be cut into two blocks.
  var parts = List<Stretch>(), from = start
  for cut in start + 1..end {
    if reversals.change(start, cut) == 0 and reversals.change(cut, end) == 0 {
      parts.push(Stretch { start: from, end: cut })
      from = cut
    }
  }

  if from > start {
    parts.push(Stretch { start: from, end })
    return Division { block, parts, is_free: true }
  }

  // Otherwise they're the longest blocks inside it. A single item is always a block.
  while from < end {
    decreases end - from

    var to = if from == start { end - 1 } else { end }
    while to > from + 1 and reversals.change(from, to) != 0 { to -= 1 }
    parts.push(Stretch { start: from, end: to })
    from = to
  }

  Division { block, parts, is_free: false }
}

// Which parts have to come before which, by their indexes.
// allow(slow-guard): the work outweighs the check.
fn between_parts(known: Precedences, division: Division, position: [Size]) -> Precedences {
  require precedences.are_known_in_range(known, position.size) and division.parts.size > 0

  var between = Set<Precedence>()
  for fact in known {
    (from, to) = (position[fact.earlier], position[fact.later])
    if not division.block.spans(min(from, to), max(from, to)) { continue }
    (earlier, later) = (division.part_at(from), division.part_at(to))
    if earlier != later { between.add(Precedence { earlier, later }) }
  }

  between
}

fn aligned_sequence(between: Precedences, division: Division) -> List<Int> {
  claim is_sequence(result, division.parts.size)

  var preferred = orders.as_given(division.parts.size)
  if 2 * between.count(fact => fact.earlier > fact.later) > between.size { preferred.reverse() }
  if not division.is_free { return preferred }

  // A cycle among parts needn't be one among items. It means that the parts will be broken up.
  precedences.enforce(between, preferred) catch _ { preferred }
}

// allow(slow-guard): the work outweighs the check.
fn opposed_sequence(between: Precedences, division: Division) -> List<Int> {
  require division.is_within(max_items)

  claim is_sequence(result, division.parts.size)

  forward = orders.as_given(division.parts.size)
  if between.is_empty() { return forward.reversed() }
  if not division.is_free { return forward }

  opposites.farthest(between, division.parts.map(part => part.end - part.start))
}

// It's a block of an order of this many items.
fn Division.is_within(self, size: Int) -> Bool {
  @block.start <= @block.end <= size
    and 0 < @parts.size <= size
    and @parts.all(part => part.start < part.end <= size)
}
