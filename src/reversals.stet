// The local move that turns a stretch of the order round. It mends an order that has doubled back
// on itself, which moving one item at a time can't.

import ./orders { Stretch }
import ./precedences { Precedences }
import ./similarities { Item, Similarities }
import ./violations { middle_change }

// For each stretch of one order, what reversing it would add to the count.
pub type Reversals { changes: List<List<Int>> }

// Only the triples that have just two items in a stretch change when it's reversed. Their third
// item is ahead of it or behind it, and behind is ahead in the mirrored order.
pub fn Reversals.of(similarities: Similarities, order: [Item]) -> Reversals {
  size = order.size
  var changes = changes_from_ahead(similarities, order)
  mirrored = changes_from_ahead(similarities, order.reversed())
  for start in 0..size {
    for end in start + 1..=size { changes[start][end] += mirrored[size - end][size - start] }
  }

  Reversals { changes }
}

pub fn Reversals.change(self, start: Size, end: Size) -> Int { @changes[start][end] }

// Works out every stretch in n³ steps in all, by updating running sums as the start moves on.
fn changes_from_ahead(similarities: Similarities, order: [Item]) -> List<List<Int>> {
  size = order.size
  rows = order.map(a => order.map(b => similarities.between(a, b)))
  var changes = List.filled(size, List.filled(size + 1, 0))

  // The change in the triples that end at each position, begin ahead of `start`, and have their
  // middle at `start` or after it.
  var by_last = List.filled(size, 0)
  for start in 0..size {
    for last in start + 1..size {
      changes[start][last + 1] = changes[start][last] + by_last[last]
      by_last[last] += change_of_start(rows[start][..last], rows[last][..last], start)
    }
  }

  changes
}

// When the start moves past an item, the triples that have it in the middle leave a running sum,
// and those that begin with it join. The terms are -1, 0 or 1, so nothing wraps.
simd fn change_of_start(to_start: [F64], to_last: [F64], start: Size) -> Int {
  require start < to_last.size, to_start.size == to_last.size

  across = to_last[start]
  var leaving = 0, joining = 0
  for first in 0..start {
    leaving = leaving +% middle_change(to_start[first], to_last[first], across)
  }

  for middle in start + 1..to_last.size {
    joining = joining +% middle_change(to_start[middle], across, to_last[middle])
  }

  joining - leaving
}

// The stretches of two or more items that can be reversed without breaking a precedence.
pub fn permitted(known: Precedences, order: [Item]) -> List<Stretch> {
  var stretches = List<Stretch>(), limit = order.size
  for start in reverse 0..order.size {
    for last in start + 1..limit {
      if precedences.must_precede(known, order[start], order[last]) {
        limit = last
        break
      }

      stretches.push(Stretch { start, end: last + 1 })
    }
  }

  stretches
}

// The permitted stretches whose reversal leaves the count as it is, by start and then by end.
pub fn neutral(similarities: Similarities, known: Precedences, order: [Item]) -> List<Stretch> {
  reversals = Reversals.of(similarities, order)
  permitted(known, order)
    .filter(stretch => reversals.change(stretch.start, stretch.end) == 0)
    .sorted_by(stretch => (stretch.start, stretch.end))
}

// Reverses the permitted stretches that help most. Returns what that added to the count, which is 0
// if none helped, and otherwise negative.
pub fn improve(similarities: Similarities, known: Precedences, edit order: List<Item>) -> Int {
  reversals = Reversals.of(similarities, order)
  helpful = permitted(known, order)
    .filter(stretch => reversals.change(stretch.start, stretch.end) < 0)
    .sorted_by(stretch => reversals.change(stretch.start, stretch.end))

  // Stretches that don't overlap don't affect each other's changes.
  var done = List<Stretch>()
  for stretch in helpful {
    if done.any(other => other.start < stretch.end and stretch.start < other.end) { continue }
    order[stretch.start..stretch.end].reverse()
    done.push(stretch)
  }

  done.sum(stretch => reversals.change(stretch.start, stretch.end))
}
