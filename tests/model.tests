// A slow, plain version of the spec's terms. It calls none of the package's code.

pub type Rows = List<List<F64>>

// Every triple of the order whose values don't fall away from the diagonal, in sorted order.
pub fn violations(rows: Rows, order: [Int]) -> List<(Int, Int, Int)> {
  var found = List<(Int, Int, Int)>()
  for i in 0..order.size {
    for j in i + 1..order.size {
      for k in j + 1..order.size {
        (a, b, c) = (order[i], order[j], order[k])
        if not (rows[a][b] >= rows[a][c] and rows[b][c] >= rows[a][c]) { found.push((a, b, c)) }
      }
    }
  }

  found.sorted()
}

pub fn count(rows: Rows, order: [Int]) -> Int { violations(rows, order).size }

// In each pair, the first item comes before the second.
pub type Pairs = List<(Int, Int)>

pub fn has_each_once(order: [Int], size: Size) -> Bool {
  order.sorted() == List.filled_by(size, item => item)
}

pub fn obeys(order: [Int], pairs: Pairs) -> Bool {
  pairs.all(((a, b)) => order.find(a) is some(i) and order.find(b) is some(j) and i < j)
}

pub fn is_cycle(items: [Int], pairs: Pairs) -> Bool {
  steps = List.filled_by(items.size, at => (items[at], items[(at + 1) % items.size]))
  items.size > 0 and Set.of(items).size == items.size and steps.all(step => pairs.has(step))
}

// The order with the items from `start` up to but not including `end` turned round.
pub fn turned(order: [Int], start: Int, end: Int) -> List<Int> {
  order[..start] + order[start..end].reversed() + order[end..]
}

pub fn has_better_swap(rows: Rows, order: [Int], pairs: Pairs) -> Bool {
  any at in 0..order.size - 1 {
    swapped = turned(order, at, at + 2)
    obeys(swapped, pairs) and count(rows, swapped) < count(rows, order)
  }
}

// Whether shifting one item, or turning one stretch round, is permitted and lowers the count.
pub fn has_better_move(rows: Rows, order: [Int], pairs: Pairs) -> Bool {
  least = count(rows, order)
  any from in 0..order.size {
    any to in 0..order.size {
      rest = order[..from] + order[from + 1..]
      [
        rest[..to] + [order[from]] + rest[to..],
        turned(order, min(from, to), max(from, to) + 1),
      ].any(other => obeys(other, pairs) and count(rows, other) < least)
    }
  }
}

// Whether turning this stretch round is permitted, and leaves the count as it is.
pub fn is_free(rows: Rows, order: [Int], pairs: Pairs, start: Int, end: Int) -> Bool {
  other = turned(order, start, end)
  obeys(other, pairs) and count(rows, other) == count(rows, order)
}

// Whether two neighbors that could trade places have the higher number first.
pub fn has_falling_tie(rows: Rows, order: [Int], pairs: Pairs) -> Bool {
  any at in 0..order.size - 1 {
    order[at] > order[at + 1] and is_free(rows, order, pairs, at, at + 2)
  }
}

pub fn every_order(size: Size) -> List<List<Int>> {
  if size == 0 { return [[]] }
  every_order(size - 1).flat_map(order => {
    List.filled_by(size, at => order[..at] + [size - 1] + order[at..])
  })
}

// The lowest count of any order that obeys the pairs.
pub fn fewest(rows: Rows, pairs: Pairs) -> Int? {
  every_order(rows.size).filter(order => obeys(order, pairs)).map(order => count(rows, order)).min()
}

// How many pairs of items are one way round in one order, and the other way in the other.
pub fn opposed(order: [Int], other: [Int]) -> Int {
  var count = 0
  for at, later in order {
    count += order[..at].count(earlier => obeys(other, [(later, earlier)]))
  }

  count
}

// Whether any order that runs mostly the other way obeys the pairs and fits as well.
pub fn has_rival(rows: Rows, order: [Int], pairs: Pairs) -> Bool {
  pair_count = opposed(order, order.reversed())
  least = count(rows, order)
  every_order(order.size).any(other => {
    obeys(other, pairs) and 2 * opposed(order, other) > pair_count and count(rows, other) <= least
  })
}

pub fn is_affordable(rows: Rows, order: [Int], pairs: Pairs, allowance: Int, other: [Int]) -> Bool {
  obeys(other, pairs) and count(rows, other) - count(rows, order) <= allowance
}

// The lowest and highest position that the item has in an affordable order where only it has moved.
pub fn range(rows: Rows, order: [Int], pairs: Pairs, allowance: Int, item: Int) -> (Int, Int) {
  rest = order.filter(other => other != item)
  positions = List.filled_by(order.size, at => at).filter(at => {
    is_affordable(rows, order, pairs, allowance, rest[..at] + [item] + rest[at..])
  })

  (positions[0], positions[positions.size - 1])
}

pub data Move { gap: Int, kind: Text, cost: Int, order: List<Int> }

// Every affordable move at a gap between neighbors.
pub fn weak_joints(rows: Rows, order: [Int], pairs: Pairs, allowance: Int) -> List<Move> {
  var found = List<Move>()
  for gap in 1..order.size {
    moves: List<(Text, List<Int>)> = [
      ("front", turned(order, 0, gap)),
      ("back", turned(order, gap, order.size)),
      ("trade", List.filled_by(order.size, at => order[(at + gap) % order.size])),
    ]

    for (kind, other) in moves {
      if other != order and is_affordable(rows, order, pairs, allowance, other) {
        found.push(Move { gap, kind, cost: count(rows, other) - count(rows, order), order: other })
      }
    }
  }

  found
}

// Grows a group from each item that has none yet, taking the items by position.
pub fn groups(rows: Rows, order: [Int]) -> List<List<Int>> {
  values = order.flat_map(a => order.filter(b => b != a).map(b => rows[a][b]))
  var found = List<List<Int>>()
  for first in order {
    if found.any(group => group.has(first)) { continue }
    var members: List<Int> = [first]
    for _ in order {
      members = order.filter(b => members.any(a => a == b or values.any(low => rows[a][b] > low)))
    }

    found.push(members)
  }

  found
}

pub fn blame(rows: Rows, order: [Int], item: Int) -> Int {
  violations(rows, order).count(((a, b, c)) => a == item or b == item or c == item)
}
