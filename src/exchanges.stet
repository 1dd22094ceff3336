// The move that lets neighboring groups trade places without turning any of them round. It shows
// what's still undetermined where a precedence inside a group rules out a reversal.

import ./orders { Stretch }
import ./precedences { Precedences, must_precede }
import ./similarities { Item }

// The parts make up the stretch. Exchanging them puts them in the opposite sequence, and keeps the
// order of the items within each.
pub data Exchange { stretch: Stretch, parts: List<Stretch> }

// The order once the parts have been exchanged.
pub fn Exchange.applied_to(self, order: [Item]) -> List<Item> {
  require @is_within(order.size)

  claim is_permutation(result, order)

  var items = copy order
  for part in @parts {
    invariant is_permutation(items, order)

    items[part.start..part.end].reverse()
  }

  items[@stretch.start..@stretch.end].reverse()
  items
}

// Whether it fits in an order of this many items.
pub fn Exchange.is_within(self, size: Int) -> Bool {
  @stretch.start <= @stretch.end <= size and @parts.all(part => part.start <= part.end <= size)
}

// Exchanges of parts that are free to go in any order, apart from the precedences between their
// indexes. Every part that could be somewhere else is in one of them.
pub fn among_free(between: Precedences, parts: [Stretch]) -> List<Exchange> {
  claim if orders.are_ascending(parts) {
    every exchange in result {
      parts.size > 0 and exchange.is_within(parts[parts.size - 1].end)
    }
  }

  var found = List<Exchange>(), is_covered = List.filled(parts.size, false)
  for at in 1..parts.size {
    if must_precede(between, at - 1, at) { continue }
    found.push(of_two(parts, at - 1, at, at + 1))
    is_covered[at - 1..at + 1].fill(true)
  }

  // A part that's tied to both of its neighbors can still be passed by one from further off.
  for at in 0..parts.size {
    var from = at, to = at + 1
    while from > 0 and not must_precede(between, from - 1, at) { from -= 1 }
    while to < parts.size and not must_precede(between, at, to) { to += 1 }

    if is_covered[from..at].has(false) { found.push(of_two(parts, from, at, at + 1)) }
    if is_covered[at + 1..to].has(false) { found.push(of_two(parts, at, at + 1, to)) }
    is_covered[from..at].fill(true)
    is_covered[at + 1..to].fill(true)
  }

  found
}

// Exchanges `parts[from..cut]`, taken together, with `parts[cut..to]`.
fn of_two(parts: [Stretch], from: Int, cut: Int, to: Int) -> Exchange {
  require 0 <= from < cut < to <= parts.size

  claim if orders.are_ascending(parts) { result.is_within(parts[parts.size - 1].end) }

  (start, middle, end) = (parts[from].start, parts[cut].start, parts[to - 1].end)
  Exchange {
    stretch: Stretch { start, end },
    parts: [Stretch { start, end: middle }, Stretch { start: middle, end }],
  }
}
