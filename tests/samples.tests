// Makes inputs for the tests.

import random { Rng }
import ./model { Pairs, Rows }
import /src/precedences { Precedence }

pub type TinySize = Int where 0 <= it <= 6
pub type SmallSize = Int where 0 <= it <= 12
pub type MediumSize = Int where 0 <= it <= 30

pub fn shuffled(edit rng: Rng, size: Size) -> List<Int> {
  var order = List.filled_by(size, item => item)
  rng.shuffle(edit order)
  order
}

// A table with no order behind it. It has few different values, so there are many ties.
pub fn arbitrary_rows(edit rng: Rng, size: Size) -> Rows {
  levels = 1 + rng.below(6)
  var rows = List.filled(size, List.filled(size, 0.0))
  for b in 0..size {
    for a in 0..=b {
      rows[a][b] = F64(rng.below(levels) - 2)
      rows[b][a] = rows[a][b]
    }
  }

  rows
}

// The table of items that stand at these points on a line.
pub fn rows_on_line(points: [Int]) -> Rows { points.map(a => points.map(b => -F64((a - b).abs()))) }

// Some facts that are true of this order. They may repeat.
pub fn true_pairs(edit rng: Rng, order: [Int]) -> Pairs {
  var pairs: Pairs = []
  for _ in 0..rng.below(order.size + 1) {
    (i, j) = (rng.below(order.size), rng.below(order.size))
    if i != j { pairs.push((order[min(i, j)], order[max(i, j)])) }
  }

  pairs
}

pub fn facts(pairs: Pairs) -> List<Precedence> {
  pairs.map(((earlier, later)) => Precedence { earlier, later })
}

// A table in which the hidden order has no violations. Each of some styles is in fashion for one
// stretch of that order, and two items are as alike as the number of styles that they share. With
// few styles there are many ties, and groups that have nothing in common.
pub fn perfect_rows(edit rng: Rng, hidden: [Int]) -> Rows {
  size = hidden.size
  longest = 2 + rng.below(size + 1)
  var rows = List.filled(size, List.filled(size, 0.0))
  for _ in 0..rng.below(2 * size + 1) {
    sharers = hidden[rng.below(size)..].first_items(1 + rng.below(longest))
    for a in sharers {
      for b in sharers { rows[a][b] += 1.0 }
    }
  }

  rows
}
