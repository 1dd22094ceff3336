// Facts about the count, such as why it doesn't matter which triangle of the table is read, or
// which way round an order runs.

part of violations

// The rule as the spec gives it, read from the triangle that the code doesn't read.
pub proof fn values_fall_away(similarities: Similarities, first: Item, middle: Item, last: Item) {
  require first != middle, middle != last, first != last

  claim violates(similarities, first, middle, last)
    == not (similarities.value(first, middle) >= similarities.value(first, last)
      and similarities.value(middle, last) >= similarities.value(first, last))
}

pub proof fn mirrored_triple(similarities: Similarities, first: Item, middle: Item, last: Item) {
  claim violates(similarities, first, middle, last) == violates(similarities, last, middle, first)
}

// An order and its reverse fit equally well.
pub proof fn mirrored_total(similarities: Similarities, order: [Item]) {
  decreases order.size

  claim total(similarities, order.reversed()) == total(similarities, order)

  if order.last() is some(last) {
    earlier = order[..order.size - 1]
    mirrored_total(similarities, earlier)
    total_with_first(similarities, last, earlier.reversed())
  }
}

// The violations that begin with an item are those that end with it in the mirrored order.
pub proof fn total_with_first(similarities: Similarities, first: Item, rest: [Item]) {
  decreases rest.size

  claim total(similarities, [first] + rest)
    == total(similarities, rest) + total_ending_in(similarities, rest.reversed(), first)

  if rest.last() is some(last) {
    between = rest[..rest.size - 1]
    total_with_first(similarities, first, between)
    ending_with_first(similarities, first, between, last)
    ending_with_first(similarities, last, between.reversed(), first)
    mirrored_middles(similarities, first, between, last)
  }
}

pub proof fn ending_with_first(similarities: Similarities, first: Item, rest: [Item], last: Item) {
  decreases rest.size

  claim total_ending_in(similarities, [first] + rest, last)
    == total_ending_in(similarities, rest, last)
      + rest.count(middle => violates(similarities, first, middle, last))

  if rest.size > 0 {
    ending_with_first(similarities, first, rest[..rest.size - 1], last)
    prove ([first] + rest)[..rest.size] == [first] + rest[..rest.size - 1]
  }
}

proof fn mirrored_middles(similarities: Similarities, first: Item, middles: [Item], last: Item) {
  claim middles.reversed().count(middle => violates(similarities, last, middle, first))
    == middles.count(middle => violates(similarities, first, middle, last))

  prove every middle in middles {
    violates(similarities, first, middle, last) == violates(similarities, last, middle, first)
  }
}

// `middle_change` gives a flip, whichever way round its callers read these pairs.
pub proof fn flip_from_values(similarities: Similarities, first: Item, middle: Item, last: Item) {
  claim flip(similarities, first, middle, last) == middle_change(
    similarities.value(middle, first),
    similarities.value(last, first),
    similarities.value(last, middle),
  )
  claim flip(similarities, first, middle, last) == middle_change(
    similarities.value(first, middle),
    similarities.value(last, first),
    similarities.value(last, middle),
  )
  claim flip(similarities, first, middle, last) == middle_change(
    similarities.value(middle, first),
    similarities.value(last, first),
    similarities.value(middle, last),
  )
}

// A count fits in an Int, with room for the sum of two.
pub proof fn total_is_bounded(similarities: Similarities, order: [Item]) {
  require order.size <= max_items
  decreases order.size

  claim total(similarities, order) <= order.size * max_items * max_items

  if order.last() is some(last) {
    total_is_bounded(similarities, order[..order.size - 1])
    ending_is_bounded(similarities, order[..order.size - 1], last)
  }
}

proof fn ending_is_bounded(similarities: Similarities, earlier: [Item], last: Item) {
  require earlier.size <= max_items
  decreases earlier.size

  claim total_ending_in(similarities, earlier, last) <= earlier.size * max_items

  if earlier.size > 0 {
    ending_is_bounded(similarities, earlier[..earlier.size - 1], last)
  }
}

// The count is 0 just when no triple violates the pattern.
pub proof fn zero_means_none(similarities: Similarities, order: [Item]) {
  decreases order.size

  claim (total(similarities, order) == 0) == every k in 0..order.size {
    every j in 0..k {
      every i in 0..j { not violates(similarities, order[i], order[j], order[k]) }
    }
  }

  if order.last() is some(last) {
    zero_means_none(similarities, order[..order.size - 1])
    none_ending_in(similarities, order[..order.size - 1], last)
  }
}

proof fn none_ending_in(similarities: Similarities, earlier: [Item], last: Item) {
  decreases earlier.size

  claim (total_ending_in(similarities, earlier, last) == 0) == every j in 0..earlier.size {
    every i in 0..j { not violates(similarities, earlier[i], earlier[j], last) }
  }

  if earlier.size > 0 {
    none_ending_in(similarities, earlier[..earlier.size - 1], last)
  }
}

// The sum in `count_breaks`, over the first few items.
spec fn breaks_among(to_middle: [F64], to_last: [F64], inner: F64, end: Int) -> Int {
  require 0 <= end <= to_middle.size <= to_last.size
  decreases end

  if end == 0 { return 0 }
  breaks_among(to_middle, to_last, inner, end - 1)
    + Int(breaks_pattern(to_last[end - 1], to_middle[end - 1], inner))
}

proof fn breaks_are_violations(
  similarities: Similarities,
  firsts: [Item],
  middle: Item,
  last: Item,
  to_middle: [F64],
  to_last: [F64],
  end: Int,
) {
  require 0 <= end <= firsts.size, firsts.size == to_middle.size, firsts.size < to_last.size
  require identical(to_last[firsts.size], similarities.value(last, middle))
  require every at, first in firsts {
    identical(to_middle[at], similarities.value(middle, first))
      and identical(to_last[at], similarities.value(last, first))
  }

  decreases end

  claim breaks_among(to_middle, to_last, to_last[firsts.size], end)
    == firsts[..end].count(first => violates(similarities, first, middle, last))

  if end > 0 {
    breaks_are_violations(similarities, firsts, middle, last, to_middle, to_last, end - 1)
  }
}

// A swap of neighbors only changes the triples that hold both of them.
pub proof fn total_after_swap(
  similarities: Similarities,
  ahead: [Item],
  left: Item,
  right: Item,
  behind: [Item],
) {
  decreases behind.size

  claim total(similarities, ahead + [right, left] + behind)
      - total(similarities, ahead + [left, right] + behind)
    == ahead.count(other => violates(similarities, other, right, left))
      - ahead.count(other => violates(similarities, other, left, right))
      + behind.count(other => violates(similarities, right, left, other))
      - behind.count(other => violates(similarities, left, right, other))

  if behind.last() is some(last) {
    rest = behind[..behind.size - 1]
    total_after_swap(similarities, ahead, left, right, rest)
    ending_after_swap(similarities, ahead, left, right, rest, last)
  } else {
    total_with_pair(similarities, ahead, left, right)
    total_with_pair(similarities, ahead, right, left)
  }
}

proof fn total_with_pair(similarities: Similarities, ahead: [Item], left: Item, right: Item) {
  claim total(similarities, ahead + [left, right])
    == total(similarities, ahead)
      + total_ending_in(similarities, ahead, left)
      + total_ending_in(similarities, ahead, right)
      + ahead.count(other => violates(similarities, other, left, right))
}

proof fn ending_after_swap(
  similarities: Similarities,
  ahead: [Item],
  left: Item,
  right: Item,
  behind: [Item],
  last: Item,
) {
  decreases behind.size

  claim total_ending_in(similarities, ahead + [right, left] + behind, last)
      - total_ending_in(similarities, ahead + [left, right] + behind, last)
    == Int(violates(similarities, right, left, last))
      - Int(violates(similarities, left, right, last))

  if behind.size > 0 {
    ending_after_swap(similarities, ahead, left, right, behind[..behind.size - 1], last)
  }
}
