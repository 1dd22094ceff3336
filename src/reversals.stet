// The local move that turns a stretch of the order round. It mends an order that has doubled back
// on itself, which moving one item at a time can't.

part proofs/reversals

import ./orders { Stretch }
import ./precedences { Precedences, none_broken }
import ./similarities { Item, Similarities, max_items }
import ./violations { flip, middle_change, total, total_ending_in, violates }

// For each stretch of one order, what reversing it would add to the count.
pub type Reversals { changes: List<List<Int>> }
  claim every row in @changes { row.size == @changes.size + 1 }

// Only the triples that have just two items in a stretch change when it's reversed. Their third
// item is ahead of it or behind it, and behind is ahead in the mirrored order.
// allow(slow-guard): the work outweighs the check.
pub fn Reversals.of(similarities: Similarities, order: [Item]) -> Reversals {
  require similarities.has_items(order)

  claim result.is_for(similarities, order)

  size = order.size
  var changes = changes_from_ahead(similarities, order)
  mirrored = changes_from_ahead(similarities, order.reversed())
  for start in 0..size {
    invariant changes.size == size
    invariant every from in 0..start { is_exact_row(similarities, order, from, changes[from]) }
    invariant every from in start..size {
      is_row_of_entries(similarities, order, from, changes[from])
    }

    edit row = changes[start]
    for end in start + 1..size + 1 {
      invariant row.size == size + 1
      invariant every to in start + 1..end { row[to] == effect(similarities, order, start, to) }
      invariant every to in end..size + 1 { row[to] == entry(similarities, order, start, to) }

      proof effect_from_entries(similarities, order, start, end)
      proof effect_is_bounded(similarities, order, start, end)
      row[end] += mirrored[size - end][size - start]
    }
  }

  Reversals { changes }
}

pub fn Reversals.change(self, start: Size, end: Size) -> Int {
  require start < end <= @size()

  @changes[start][end]
}

// The number of items in the order.
pub fn Reversals.size(self) -> Size { @changes.size }

// Works out every stretch in n³ steps in all, by updating running sums as the start moves on.
fn changes_from_ahead(similarities: Similarities, order: [Item]) -> List<List<Int>> {
  require similarities.has_items(order)

  claim result.size == order.size
  claim every start in 0..order.size {
    is_row_of_entries(similarities, order, start, result[start])
  }

  size = order.size
  rows = order.map(a => order.map(b => similarities.between(a, b)))
  prove is_table_in_order(similarities, order, rows)
  var changes = List<List<Int>>()

  // The change in the triples that end at each position, begin ahead of `start`, and have their
  // middle at `start` or after it.
  var by_last = List.filled(size, 0)
  prove every last in 0..size { running(similarities, order, 0, last) == 0 }
  for start in 0..size {
    invariant changes.size == start and by_last.size == size
    invariant every from in 0..start { is_row_of_entries(similarities, order, from, changes[from]) }
    invariant every at in start..size { by_last[at] == running(similarities, order, start, at) }
    invariant every sum in by_last { sum.abs() <= start * 2 * max_items }

    var row = List.filled(size + 1, 0)
    proof first_entries(similarities, order, start)
    for last in start + 1..size {
      invariant row.size == size + 1 and by_last.size == size
      invariant every end in start + 1..last + 1 {
        row[end] == entry(similarities, order, start, end)
      }

      invariant every at in start + 1..last {
        by_last[at] == running(similarities, order, start + 1, at)
      }

      invariant every at in last..size { by_last[at] == running(similarities, order, start, at) }
      invariant every at, sum in by_last { sum.abs() <= (start + Int(at < last)) * 2 * max_items }
      invariant row[last].abs() <= last * 2 * max_items * max_items

      proof next_entry(similarities, order, start, last)
      proof running_from_rows(similarities, order, rows, start, last)
      row[last + 1] = row[last] + by_last[last]
      by_last[last] += change_of_start(rows[start][..last], rows[last][..last], start)
    }

    changes.push(row)
  }

  changes
}

// When the start moves past an item, the triples that have it in the middle leave a running sum,
// and those that begin with it join. The terms are -1, 0 or 1, so nothing wraps.
simd fn change_of_start(to_start: [F64], to_last: [F64], start: Size) -> Int {
  require start < to_last.size, to_start.size == to_last.size

  claim result.abs() <= 2 * to_last.size
  claim result
    == joined(to_start, to_last, start, to_last.size) - left(to_start, to_last, start, start)

  across = to_last[start]
  var leaving = 0, joining = 0
  for first in 0..start {
    invariant -first <= leaving <= first and leaving == left(to_start, to_last, start, first)

    leaving = leaving +% middle_change(to_start[first], to_last[first], across)
  }

  for middle in start + 1..to_last.size {
    invariant -middle <= joining <= middle and joining == joined(to_start, to_last, start, middle)

    joining = joining +% middle_change(to_start[middle], across, to_last[middle])
  }

  joining - leaving
}

// The stretches of two or more items that can be reversed without breaking a precedence.
pub fn permitted(known: Precedences, order: [Item]) -> List<Stretch> {
  claim every stretch in result {
    stretch.start + 2 <= stretch.end <= order.size
      and is_permitted(known, order, stretch.start, stretch.end)
  }

  claim every start in 0..order.size {
    every end in start + 2..order.size + 1 {
      if is_permitted(known, order, start, end) { result.has(Stretch { start, end }) }
    }
  }

  var stretches = List<Stretch>(), limit = order.size
  for start in reverse 0..order.size {
    // The longest permitted stretch from the latest start ends at the limit.
    invariant start <= limit <= order.size and is_permitted(known, order, start, limit)
    invariant limit == order.size or not is_permitted(known, order, start, limit + 1)

    if order[start + 1..limit].find_where(
      later => precedences.must_precede(known, order[start], later)
    ) is some(at) {
      limit = start + 1 + at
    }

    spec before = stretches
    for last in start + 1..limit {
      invariant every stretch in stretches {
        stretch.start + 2 <= stretch.end <= order.size
          and is_permitted(known, order, stretch.start, stretch.end)
      }

      invariant every stretch in before { stretches.has(stretch) }
      invariant every end in start + 2..last + 1 { stretches.has(Stretch { start, end }) }

      stretches.push(Stretch { start, end: last + 1 })
    }
  }

  stretches
}

// The permitted stretches whose reversal leaves the count as it is, by start and then by end.
pub fn neutral(
  similarities: Similarities,
  known: Precedences,
  order: [Item],
  reversals: Reversals,
) -> List<Stretch> {
  require reversals.size() == order.size

  spec is_exact = reversals.is_for(similarities, order)
  claim are_in_sequence(result)
  claim if is_exact {
    every stretch in result {
      stretch.start + 2 <= stretch.end <= order.size
        and is_neutral(similarities, known, order, stretch.start, stretch.end)
    }
  }

  claim if is_exact {
    every start in 0..order.size {
      every end in start + 2..order.size + 1 {
        if is_neutral(similarities, known, order, start, end) { result.has(Stretch { start, end }) }
      }
    }
  }

  kept =
    permitted(known, order).filter(stretch => reversals.change(stretch.start, stretch.end) == 0)

  // The filter drops no neutral stretch, and sorting drops none either.
  prove every start in 0..order.size {
    every end in start + 2..order.size + 1 {
      if is_exact and is_neutral(similarities, known, order, start, end) {
        kept.has(Stretch { start, end })
      }
    }
  }

  kept.sorted_by(stretch => (stretch.start, stretch.end))
}

// Reverses the permitted stretches that help most. Returns what that added to the count, which is 0
// if none helped, and otherwise negative.
// allow(slow-guard): the work outweighs the check.
pub fn improve(similarities: Similarities, known: Precedences, edit order: List<Item>) -> Int {
  require similarities.has_items(order)

  claim is_permutation(order, old order)
  claim if orders.has_each_once(old order, order.size) { orders.has_each_once(order, order.size) }
  claim if none_broken(known, old order) { none_broken(known, order) }
  claim result <= 0 and total(similarities, order) == total(similarities, old order) + result
  claim if result == 0 { order == old order }

  reversals = Reversals.of(similarities, order)
  helpful = permitted(known, order)
    .filter(stretch => reversals.change(stretch.start, stretch.end) < 0)
    .sorted_by(stretch => reversals.change(stretch.start, stretch.end))

  // Stretches that don't overlap don't affect each other's changes.
  var done = List<Stretch>(), change = 0
  prove every stretch in helpful {
    stretch.start < stretch.end <= order.size
      and effect(similarities, order, stretch.start, stretch.end) < 0
      and is_permitted(known, order, stretch.start, stretch.end)
  }

  for stretch in helpful {
    invariant order.size == (old order).size and is_permutation(order, old order)
    invariant change <= 0 and total(similarities, order) == total(similarities, old order) + change
    invariant if change == 0 { order == old order }
    invariant every later in helpful {
      (any other in done { other.start < later.end and later.start < other.end })
        or effect(similarities, order, later.start, later.end)
          == effect(similarities, old order, later.start, later.end)
    }

    invariant if none_broken(known, old order) { none_broken(known, order) }
    invariant every at in 0..order.size {
      order[at] == (old order)[at] or any other in done { other.start <= at < other.end }
    }

    if done.any(other => other.start < stretch.end and stretch.start < other.end) { continue }
    proof others_unaffected(similarities, order, stretch.start, stretch.end)
    prove order[stretch.start..stretch.end] == (old order)[stretch.start..stretch.end]
    proof turned_obeys(known, order, old order, stretch.start, stretch.end)
    spec expected = turned(order, stretch.start, stretch.end)
    order[stretch.start..stretch.end].reverse()
    prove order == expected
    proof violations.total_is_bounded(similarities, old order)
    change += reversals.change(stretch.start, stretch.end)
    done.push(stretch)
  }

  proof orders.still_each_once(old order, order, order.size)
  change
}

// The order with `order[start..end]` turned round.
pub spec fn turned(order: [Item], start: Int, end: Int) -> [Item] {
  require 0 <= start <= end <= order.size

  order[..start] + order[start..end].reversed() + order[end..]
}

// What a reversal adds to the count, by counting the whole order again.
pub spec fn effect(similarities: Similarities, order: [Item], start: Int, end: Int) -> Int {
  opaque

  require 0 <= start <= end <= order.size

  total(similarities, turned(order, start, end)) - total(similarities, order)
}

// No precedence joins two items of the stretch.
pub spec fn is_permitted(known: Precedences, order: [Item], start: Int, end: Int) -> Bool {
  require 0 <= start <= end <= order.size

  every j in start..end {
    every i in start..j { not precedences.must_precede(known, order[i], order[j]) }
  }
}

pub spec fn is_neutral(
  similarities: Similarities,
  known: Precedences,
  order: [Item],
  start: Int,
  end: Int,
) -> Bool {
  opaque

  require 0 <= start <= end <= order.size

  is_permitted(known, order, start, end) and effect(similarities, order, start, end) == 0
}

// They're listed by start and then by end.
pub spec fn are_in_sequence(stretches: [Stretch]) -> Bool {
  every j in 0..stretches.size {
    every i in 0..j {
      stretches[i].start < stretches[j].start
        or (stretches[i].start == stretches[j].start and stretches[i].end <= stretches[j].end)
    }
  }
}

// It has the exact change for every stretch of this order.
pub spec fn Reversals.is_for(self, similarities: Similarities, order: [Item]) -> Bool {
  @changes.size == order.size
    and every start in 0..order.size { is_exact_row(similarities, order, start, @changes[start]) }
}

spec fn is_exact_row(similarities: Similarities, order: [Item], start: Int, row: [Int]) -> Bool {
  require 0 <= start < order.size

  row.size == order.size + 1
    and every end in start + 1..row.size { row[end] == effect(similarities, order, start, end) }
}
