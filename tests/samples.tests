// Makes inputs for the tests.

import random { Rng }
import ./model { Pairs, Rows }
import /src/precedences { Precedence, Precedences }

pub type TinySize = Int where 0 <= it <= 6
pub type SmallSize = Int where 0 <= it <= 12
pub type MediumSize = Int where 0 <= it <= 30

// A table, a shuffled order of its items, and some facts that are true of that order. A test that
// needs more goes on drawing from `rng`.
pub data Drawn { rows: Rows, order: List<Int>, pairs: Pairs, rng: Rng }

// The table has nothing to do with the order.
pub fn draw_arbitrary(size: Size, seed: Int) -> Drawn {
  var rng = random.new(seed)
  rows = arbitrary_rows(edit rng, size)
  order = shuffled(edit rng, size)
  pairs = true_pairs(edit rng, order)
  Drawn { rows, order, pairs, rng }
}

// The order has no violations. The kind of table is drawn too, unless it's given.
pub fn draw_perfect(size: Size, seed: Int, kind: Kind? = none) -> Drawn {
  var rng = random.new(seed)
  order = shuffled(edit rng, size)
  chosen = kind else Kind.all[rng.below(Kind.all.size)]
  rows = relabeled(rows_in_order(edit rng, chosen, size), order)
  pairs = true_pairs(edit rng, order)
  Drawn { rows, order, pairs, rng }
}

// The test runs once with each of those two.
pub fn draw_each(size: Size, seed: Int) -> Drawn {
  each(draw_perfect(size, seed), draw_arbitrary(size, seed))
}

// Facts that are true of some other order, and so needn't agree with the table.
pub fn unrelated_pairs(edit rng: Rng, size: Size) -> Pairs {
  told = shuffled(edit rng, size)
  true_pairs(edit rng, told)
}

pub fn shuffled(edit rng: Rng, size: Size) -> List<Int> {
  var order = List.filled_by(size, item => item)
  rng.shuffle(edit order)
  order
}

// A table with no order behind it. It has few different values, so there are many ties.
fn arbitrary_rows(edit rng: Rng, size: Size) -> Rows {
  levels = 1 + rng.below(6)
  var rows = List.filled(size, List.filled(size, 0.0))
  for b in 0..size {
    for a in 0..=b {
      rows[a][b] = F64(rng.below(levels) - 2)
      rows[b][a] = rows[a][b]
    }
  }

  rows
}

// The table of items that stand at these points on a line.
pub fn rows_on_line(points: [Int]) -> Rows { points.map(a => points.map(b => -F64((a - b).abs()))) }

// A table that's written out, with one digit for each value.
pub fn rows_of_digits(rows: [Str]) -> Rows {
  rows.map(row => row.bytes.map(digit => F64(digit - '0')))
}

// A table that follows a rule, which is asked about each pair once, with the lower item first.
pub fn rows_by(size: Size, similarity: fn(Int, Int) -> Int) -> Rows {
  var rows = List.filled(size, List.filled(size, 0.0))
  for b in 0..size {
    for a in 0..b {
      rows[a][b] = F64(similarity(a, b))
      rows[b][a] = rows[a][b]
    }
  }

  rows
}

// Some facts that are true of this order. They may repeat.
pub fn true_pairs(edit rng: Rng, order: [Int]) -> Pairs {
  var pairs: Pairs = []
  for _ in 0..rng.below(order.size + 1) {
    (i, j) = (rng.below(order.size), rng.below(order.size))
    if i != j { pairs.push((order[min(i, j)], order[max(i, j)])) }
  }

  pairs
}

pub fn facts(pairs: Pairs) -> List<Precedence> {
  pairs.map(((earlier, later)) => Precedence { earlier, later })
}

pub fn known(pairs: Pairs) -> Precedences { Set.of(facts(pairs)) }

// The kinds of table that have a perfect order.
pub type Kind = styles | any_slope | steps | band | nested

// The same table, with row `at` given to the item `order[at]`.
pub fn relabeled(rows: Rows, order: [Int]) -> Rows {
  place = order.sorted_indexes((a, b) => a < b)
  place.map(a => place.map(b => rows[a][b]))
}

// A table whose rows are already in a perfect order.
pub fn rows_in_order(edit rng: Rng, kind: Kind, size: Size) -> Rows {
  match kind {
    :styles => shared_styles(edit rng, size)
    :any_slope => falling(edit rng, size, 0.7, 3)
    :steps => falling(edit rng, size, 0.2 * rng.float(), 1)
    :band => band(edit rng, size)
    :nested => nested(edit rng, size)
  }
}

// Each of some styles is in fashion for one stretch, and two items are as alike as the number of
// styles that they share. With few styles there are many ties, and groups that have nothing in
// common.
fn shared_styles(edit rng: Rng, size: Size) -> Rows {
  longest = 2 + rng.below(size + 1)
  var rows = List.filled(size, List.filled(size, 0.0))
  for _ in 0..rng.below(2 * size + 1) {
    start = rng.below(size)
    end = min(start + 1 + rng.below(longest), size)
    for a in start..end {
      for b in start..end { rows[a][b] += 1.0 }
    }
  }

  rows
}

// Works outward from the diagonal. Each value is the most that the pattern allows, or with the
// given chance, somewhat less. Any table that has a perfect order can come up, apart from its
// scale.
fn falling(edit rng: Rng, size: Size, chance: F64, largest_drop: Int) -> Rows {
  var rows = List.filled(size, List.filled(size, 0.0))
  for distance in 1..size {
    for a in 0..size - distance {
      b = a + distance
      rows[a][b] = min(rows[a][b - 1], rows[a + 1][b])
      while rng.chance(chance) { rows[a][b] -= F64(1 + rng.below(largest_drop)) }
      rows[b][a] = rows[a][b]
    }
  }

  rows
}

// Two items are either infinitely alike or infinitely unlike, by whether they're within reach.
fn band(edit rng: Rng, size: Size) -> Rows {
  points = List.filled_by(size, _ => rng.below(2 * size)).sorted()
  reach = rng.below(size + 1)
  points.map(a => points.map(b => if (a - b).abs() <= reach {
    F64.infinity()
  } else {
    -F64.infinity()
  }))
}

// A few groups in a perfect order, each of which is such a table itself. The items of a group may
// be no more alike than the group is to its neighbors.
fn nested(edit rng: Rng, size: Size) -> Rows {
  if size < 3 { return falling(edit rng, size, 0.5, 1) }

  group_count = 2 + rng.below(min(size - 1, 4))
  group_of =
    List.filled_by(size, at => if at < group_count { at } else { rng.below(group_count) }).sorted()
  outer = falling(edit rng, group_count, 0.5, 1)
  var rows = group_of.map(a => group_of.map(b => outer[a][b]))
  for group in 0..group_count {
    start = group_of.count(other => other < group)
    inner = nested(edit rng, group_of.count(other => other == group))
    least = inner.flatten().min() else 0.0
    for a in 0..inner.size {
      for b in 0..inner.size { rows[start + a][start + b] = inner[a][b] - least }
    }
  }

  rows
}
