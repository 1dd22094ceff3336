// The triples of an order in which likeness doesn't fade with separation.

part proofs/violations

import ./similarities as tables { Item, Similarities, max_items }

// Three items, as they stand in the order, whose outer two are more alike than the middle one is to
// one of them.
pub data Violation { first: Item, middle: Item, last: Item }

// The rule, given the similarities of a triple's outer pair and of its two inner pairs.
fn breaks_pattern(outer: F64, inner: F64, other_inner: F64) -> Bool {
  (outer > inner) | (outer > other_inner)
}

// What it adds to the count when the middle item of a triple trades places with one end. The first
// two similarities are those of the other end to the old middle and to the new one, and `mutual` is
// that of the two that trade.
pub fn middle_change(to_old: F64, to_new: F64, mutual: F64) -> Int {
  Int(breaks_pattern(to_old, to_new, mutual)) - Int(breaks_pattern(to_new, to_old, mutual))
}

// allow(slow-guard): the work outweighs the check.
pub fn count(similarities: Similarities, order: [Item]) -> Int {
  require similarities.has_items(order)

  claim result == total(similarities, order)

  // For each position, how alike its item is to each of those ahead of it.
  rows = List.filled_by(order.size, at => {
    order[..at].map(first => similarities.between(order[at], first))
  })

  var found = 0
  for end, last in order {
    for at, middle in order[..end] {
      invariant found
        == total(similarities, order[..end]) + total_ending_in(similarities, order[..at], last)

      proof ending_is_bounded(similarities, order[..at], last)
      proof total_is_bounded(similarities, order[..end])
      proof breaks_are_violations(similarities, order[..at], middle, last, rows[at], rows[end], at)
      found += count_breaks(rows[at], rows[end], rows[end][at])
    }
  }

  found
}

// How many items begin a violation, given how alike each is to the middle item and to the last one.
// `inner` is the similarity of those two.
simd fn count_breaks(to_middle: [F64], to_last: [F64], inner: F64) -> Int {
  require to_middle.size <= to_last.size

  claim result == breaks_among(to_middle, to_last, inner, to_middle.size)

  var found = 0
  for first in 0..to_middle.size {
    // Each term is 0 or 1, so nothing wraps.
    invariant 0 <= found <= first and found == breaks_among(to_middle, to_last, inner, first)

    // An overflow guard would stop this being vectorized.
    found = found +% Int(breaks_pattern(to_last[first], to_middle[first], inner))
  }

  found
}

// How many of these items would begin a violation that goes on with `middle` and `last`.
// allow(slow-guard): the work outweighs the check.
pub fn count_firsts(similarities: Similarities, firsts: [Item], middle: Item, last: Item) -> Int {
  require 0 <= middle < similarities.size(), 0 <= last < similarities.size()
  require similarities.has_items(firsts)

  claim result == firsts.count(first => violates(similarities, first, middle, last))

  var found = 0
  for first in firsts {
    found += Int(is_violation(similarities, first, middle, last))
  }

  found
}

pub inline fn is_violation(
  similarities: Similarities,
  first: Item,
  middle: Item,
  last: Item,
) -> Bool {
  require 0 <= middle < similarities.size(), 0 <= last < similarities.size()
  require 0 <= first < similarities.size()

  claim result == violates(similarities, first, middle, last)

  breaks_pattern(
    similarities.between(last, first),
    similarities.between(middle, first),
    similarities.between(last, middle),
  )
}

// Lists the violations whose last item is at this position in the order.
// allow(slow-guard): the work outweighs the check.
pub fn ending_at(similarities: Similarities, order: [Item], end: Size) -> List<Violation> {
  require end < order.size
  require similarities.has_items(order)

  claim result.size == total_ending_in(similarities, order[..end], order[end])
  claim every found in result {
    found.last == order[end] and is_violation_in(similarities, order, found)
  }

  claim covers(similarities, result, order, end)

  last = order[end]
  var found = List<Violation>()
  for at, middle in order[..end] {
    invariant found.size == total_ending_in(similarities, order[..at], last)
    invariant every j in 0..at {
      every i in 0..j { is_covered(similarities, found, order[i], order[j], last) }
    }

    for start, first in order[..at] {
      invariant found.size
        == total_ending_in(similarities, order[..at], last)
          + order[..start].count(item => violates(similarities, item, middle, last))
      invariant every j in 0..at {
        every i in 0..j { is_covered(similarities, found, order[i], order[j], last) }
      }

      if is_violation(similarities, first, middle, last) {
        found.push(Violation { first, middle, last })
      }
    }
  }

  found
}

// What the claims mean by a violation, and by an order's number of them.

pub spec fn violates(similarities: Similarities, first: Item, middle: Item, last: Item) -> Bool {
  outer = similarities.value(last, first)
  outer > similarities.value(middle, first) or outer > similarities.value(last, middle)
}

// What it adds to the count when `middle` and `last` trade places behind `first`.
pub spec fn flip(similarities: Similarities, first: Item, middle: Item, last: Item) -> Int {
  Int(violates(similarities, first, last, middle))
    - Int(violates(similarities, first, middle, last))
}

// The triple's items stand in this sequence in the order, and break the pattern.
pub spec fn is_violation_in(similarities: Similarities, order: [Item], triple: Violation) -> Bool {
  violates(similarities, triple.first, triple.middle, triple.last) and any k in 0..order.size {
    any j in 0..k {
      any i in 0..j {
        order[i] == triple.first and order[j] == triple.middle and order[k] == triple.last
      }
    }
  }
}

pub spec fn total(similarities: Similarities, order: [Item]) -> Int {
  claim result >= 0

  last = order.last() else return 0
  earlier = order[..order.size - 1]
  total(similarities, earlier) + total_ending_in(similarities, earlier, last)
}

// The number of violations that are made of two of the earlier items and then `last`.
pub spec fn total_ending_in(similarities: Similarities, earlier: [Item], last: Item) -> Int {
  claim result >= 0

  middle = earlier.last() else return 0
  firsts = earlier[..earlier.size - 1]
  total_ending_in(similarities, firsts, last)
    + firsts.count(first => violates(similarities, first, middle, last))
}

// Every violation whose last item is at this position is listed.
pub spec fn covers(
  similarities: Similarities,
  listed: [Violation],
  order: [Item],
  end: Int,
) -> Bool {
  require 0 <= end < order.size

  every at in 0..end {
    every start in 0..at {
      is_covered(similarities, listed, order[start], order[at], order[end])
    }
  }
}

// If this triple is a violation, then it's listed.
spec fn is_covered(
  similarities: Similarities,
  listed: [Violation],
  first: Item,
  middle: Item,
  last: Item,
) -> Bool {
  if violates(similarities, first, middle, last) {
    any found in listed {
      found.first == first and found.middle == middle and found.last == last
    }
  }
}
