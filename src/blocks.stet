// Lets the precedences decide what the table leaves open.
//
// A block is a stretch that can be reversed without changing the count, as the whole order can. In
// an order with no violations, the blocks nest as the nodes of a PQ-tree do, and rearranging them
// gives every other such order. With violations that's only a good guess.

import ./orders
import ./precedences { Precedence, Precedences }
import ./reversals { Reversals }
import ./similarities { Item, Similarities }

// How a block divides. Each part lies between two bounds. If the parts aren't free to go in any
// order, they can only run forward or backward.
data Division { bounds: List<Int>, is_free: Bool }

// Rearranges the order's blocks to suit the precedences. Some may still be broken afterward.
pub fn align(similarities: Similarities, known: Precedences, order: [Item]) -> List<Item> {
  align_block(Reversals.of(similarities, order), known, order, 0, order.size)
}

fn align_block(
  reversals: Reversals,
  known: Precedences,
  order: [Item],
  start: Int,
  end: Int,
) -> List<Item> {
  if end - start < 2 { return copy order[start..end] }

  Division { bounds, is_free } = divide(reversals, start, end)
  parts = List.filled_by(bounds.size - 1, at => {
    // allow(may-not-terminate): each part is shorter than its block.
    align_block(reversals, known, order, bounds[at], bounds[at + 1])
  })

  sequence(between_parts(known, parts, order.size), parts.size, is_free).flat_map(at => parts[at])
}

fn divide(reversals: Reversals, start: Int, end: Int) -> Division {
  // The parts are free if the block can be cut into two blocks.
  var bounds: List<Int> = [start]
  for cut in start + 1..end {
    if reversals.change(start, cut) == 0 and reversals.change(cut, end) == 0 { bounds.push(cut) }
  }

  if bounds.size > 1 { return Division { bounds: bounds + [end], is_free: true } }

  // Otherwise they're the longest blocks inside it. A single item is always a block.
  var from = start
  while from < end {
    var to = if from == start { end - 1 } else { end }
    while reversals.change(from, to) != 0 { to -= 1 }
    bounds.push(to)
    from = to
  }

  Division { bounds, is_free: false }
}

// Which parts have to come before which, by their indexes.
fn between_parts(known: Precedences, parts: [List<Item>], item_count: Size) -> Precedences {
  var part_of: List<Int?> = List.filled(item_count, none)
  for at, items in parts {
    for item in items { part_of[item] = at }
  }

  var between = Set<Precedence>()
  for fact in known {
    earlier = part_of[fact.earlier] else continue
    later = part_of[fact.later] else continue
    if earlier != later { between.add(Precedence { earlier, later }) }
  }

  between
}

// The order in which to put a block's parts.
fn sequence(between: Precedences, part_count: Size, is_free: Bool) -> List<Int> {
  var preferred = orders.as_given(part_count)
  if 2 * between.count(fact => fact.earlier > fact.later) > between.size { preferred.reverse() }
  if not is_free { return preferred }

  // A cycle among parts needn't be one among items. It means that the parts will be broken up.
  precedences.enforce(between, preferred) catch _ { preferred }
}
