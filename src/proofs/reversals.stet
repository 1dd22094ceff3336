// Why a reversal only changes the triples that have just two items in its stretch, and why the
// running sums add those up.

part of reversals

// What it adds to the count when `last` passes each of the middle items, as one item that's ahead
// of them all sees it.
spec fn passes(similarities: Similarities, other: Item, middles: [Item], last: Item) -> Int {
  middles.sum(middle => flip(similarities, other, middle, last))
}

// What reversing a stretch adds to the count, as one item that's ahead of it sees it.
spec fn seen_by(similarities: Similarities, other: Item, stretch: [Item]) -> Int {
  last = stretch.last() else return 0
  middles = stretch[..stretch.size - 1]
  seen_by(similarities, other, middles) + passes(similarities, other, middles, last)
}

spec fn seen_from(similarities: Similarities, ahead: [Item], stretch: [Item]) -> Int {
  ahead.sum(other => seen_by(similarities, other, stretch))
}

proof fn total_after_reversal(
  similarities: Similarities,
  ahead: [Item],
  stretch: [Item],
  behind: [Item],
) {
  decreases behind.size

  claim total(similarities, ahead + stretch.reversed() + behind)
      - total(similarities, ahead + stretch + behind)
    == seen_from(similarities, ahead, stretch) + seen_from(similarities, behind, stretch.reversed())

  if behind.last() is some(last) {
    rest = behind[..behind.size - 1]
    total_after_reversal(similarities, ahead, stretch, rest)
    ending_after_reversal(similarities, ahead, stretch, rest, last)
    seen_by_counts(similarities, last, stretch.reversed())
  } else {
    total_after_reversing_end(similarities, ahead, stretch)
  }
}

proof fn total_after_reversing_end(similarities: Similarities, ahead: [Item], stretch: [Item]) {
  decreases ahead.size

  claim total(similarities, ahead + stretch.reversed()) - total(similarities, ahead + stretch)
    == seen_from(similarities, ahead, stretch)

  if ahead.first() is some(first) {
    rest = ahead[1..]
    total_after_reversing_end(similarities, rest, stretch)
    violations.total_with_first(similarities, first, rest + stretch.reversed())
    violations.total_with_first(similarities, first, rest + stretch)
    ending_after_reversal(similarities, [], stretch, rest.reversed(), first)
    seen_by_counts(similarities, first, stretch)
    prove (rest + stretch.reversed()).reversed() == stretch + rest.reversed()
  } else {
    violations.mirrored_total(similarities, stretch)
  }
}

proof fn ending_after_reversal(
  similarities: Similarities,
  ahead: [Item],
  stretch: [Item],
  behind: [Item],
  last: Item,
) {
  decreases (behind.size, ahead.size)

  claim total_ending_in(similarities, ahead + stretch.reversed() + behind, last)
      - total_ending_in(similarities, ahead + stretch + behind, last)
    == total_ending_in(similarities, stretch.reversed(), last)
      - total_ending_in(similarities, stretch, last)

  if behind.size > 0 {
    rest = behind[..behind.size - 1]
    ending_after_reversal(similarities, ahead, stretch, rest, last)
    prove (ahead + stretch + behind)[..ahead.size + stretch.size + rest.size]
      == ahead + stretch + rest
    prove (ahead + stretch.reversed() + behind)[..ahead.size + stretch.size + rest.size]
      == ahead + stretch.reversed() + rest
  } else if ahead.first() is some(first) {
    rest = ahead[1..]
    ending_after_reversal(similarities, rest, stretch, behind, last)
    violations.ending_with_first(similarities, first, rest + stretch.reversed(), last)
    violations.ending_with_first(similarities, first, rest + stretch, last)
    prove ahead + stretch.reversed() + behind == [first] + (rest + stretch.reversed())
    prove ahead + stretch + behind == [first] + (rest + stretch)
  }
}

proof fn seen_by_counts(similarities: Similarities, other: Item, stretch: [Item]) {
  decreases stretch.size

  claim seen_by(similarities, other, stretch)
    == total_ending_in(similarities, stretch, other)
      - total_ending_in(similarities, stretch.reversed(), other)

  if stretch.last() is some(last) {
    middles = stretch[..stretch.size - 1]
    seen_by_counts(similarities, other, middles)
    violations.ending_with_first(similarities, last, middles.reversed(), other)
    passes_counts(similarities, other, middles, last)
  }
}

proof fn passes_counts(similarities: Similarities, other: Item, middles: [Item], last: Item) {
  decreases middles.size

  claim passes(similarities, other, middles, last)
    == middles.count(middle => violates(similarities, middle, last, other))
      - middles.count(middle => violates(similarities, last, middle, other))

  if middles.last() is some(middle) {
    passes_counts(similarities, other, middles[..middles.size - 1], last)
    violations.mirrored_triple(similarities, other, middle, last)
  }
}

// The table's entry for `order[start..end]`, from the items ahead of it.
spec fn entry(similarities: Similarities, order: [Item], start: Int, end: Int) -> Int {
  opaque

  require 0 <= start <= end <= order.size

  seen_from(similarities, order[..start], order[start..end])
}

// The running sum for the item at `last`.
spec fn running(similarities: Similarities, order: [Item], start: Int, last: Int) -> Int {
  opaque

  require 0 <= start <= last < order.size

  order[..start].sum(other => passes(similarities, other, order[start..last], order[last]))
}

proof fn effect_from_entries(similarities: Similarities, order: [Item], start: Int, end: Int) {
  require 0 <= start <= end <= order.size

  claim effect(similarities, order, start, end)
    == entry(similarities, order, start, end)
      + entry(similarities, order.reversed(), order.size - end, order.size - start)

  total_after_reversal(similarities, order[..start], order[start..end], order[end..])
  prove order.reversed()[..order.size - end] == order[end..].reversed()
}

proof fn first_entries(similarities: Similarities, order: [Item], start: Int) {
  require 0 <= start < order.size

  claim entry(similarities, order, start, start) == 0
  claim entry(similarities, order, start, start + 1) == 0
}

proof fn next_entry(similarities: Similarities, order: [Item], start: Int, last: Int) {
  require 0 <= start <= last < order.size

  claim entry(similarities, order, start, last + 1)
    == entry(similarities, order, start, last) + running(similarities, order, start, last)

  (stretch, middles) = (order[start..last + 1], order[start..last])
  prove every other in order[..start] {
    seen_by(similarities, other, stretch)
      == seen_by(similarities, other, middles) + passes(similarities, other, middles, order[last])
  }
}

proof fn next_running(similarities: Similarities, order: [Item], start: Int, last: Int) {
  require 0 <= start < last < order.size

  claim running(similarities, order, start + 1, last)
    == running(similarities, order, start, last)
      + order[start + 1..last].sum(middle => flip(similarities, order[start], middle, order[last]))
      - order[..start].sum(first => flip(similarities, first, order[start], order[last]))

  prove every other in order[..start] {
    passes(similarities, other, order[start..last], order[last])
      == flip(similarities, other, order[start], order[last])
        + passes(similarities, other, order[start + 1..last], order[last])
  }
}

spec fn is_row_of_entries(
  similarities: Similarities,
  order: [Item],
  start: Int,
  row: [Int],
) -> Bool {
  require 0 <= start < order.size

  row.size == order.size + 1
    and every end in start + 1..row.size { row[end] == entry(similarities, order, start, end) }
}

spec fn is_table_in_order(similarities: Similarities, order: [Item], rows: [List<F64>]) -> Bool {
  rows.size == order.size
    and (every row in rows { row.size == order.size })
    and every i in 0..order.size {
      every j in 0..order.size {
        identical(rows[i][j], similarities.value(order[i], order[j]))
      }
    }
}

// The two sums of `change_of_start`, up to `end`.

spec fn left(to_start: [F64], to_last: [F64], start: Int, end: Int) -> Int {
  require 0 <= end <= start < to_last.size, to_start.size == to_last.size
  decreases end

  if end == 0 { return 0 }
  left(to_start, to_last, start, end - 1)
    + middle_change(to_start[end - 1], to_last[end - 1], to_last[start])
}

spec fn joined(to_start: [F64], to_last: [F64], start: Int, end: Int) -> Int {
  require 0 <= start < end <= to_last.size, to_start.size == to_last.size
  decreases end

  if end == start + 1 { return 0 }
  joined(to_start, to_last, start, end - 1)
    + middle_change(to_start[end - 1], to_last[start], to_last[end - 1])
}

proof fn running_from_rows(
  similarities: Similarities,
  order: [Item],
  rows: [List<F64>],
  start: Int,
  last: Int,
) {
  require 0 <= start < last < order.size, is_table_in_order(similarities, order, rows)

  claim running(similarities, order, start + 1, last)
    == running(similarities, order, start, last)
      + joined(rows[start][..last], rows[last][..last], start, last)
      - left(rows[start][..last], rows[last][..last], start, start)

  next_running(similarities, order, start, last)
  joined_flips(similarities, order, rows, start, last, last)
}

proof fn joined_flips(
  similarities: Similarities,
  order: [Item],
  rows: [List<F64>],
  start: Int,
  last: Int,
  end: Int,
) {
  require 0 <= start < end <= last < order.size, is_table_in_order(similarities, order, rows)
  decreases end

  claim joined(rows[start][..last], rows[last][..last], start, end)
    == order[start + 1..end].sum(middle => flip(similarities, order[start], middle, order[last]))

  if end > start + 1 {
    joined_flips(similarities, order, rows, start, last, end - 1)
  }
}

// A reversal only rearranges what's ahead of another stretch, or what's behind it.
proof fn others_unaffected(similarities: Similarities, order: [Item], start: Int, end: Int) {
  require 0 <= start <= end <= order.size

  spec after = turned(order, start, end)
  claim every to in 0..order.size + 1 {
    every from in 0..to {
      if to <= start or end <= from {
        effect(similarities, after, from, to) == effect(similarities, order, from, to)
      }
    }
  } by {
    other_unaffected(similarities, order, start, end, from, to)
  }
}

pub proof fn other_unaffected(
  similarities: Similarities,
  order: [Item],
  start: Int,
  end: Int,
  from: Int,
  to: Int,
) {
  require 0 <= start <= end <= order.size, 0 <= from <= to <= order.size, to <= start or end <= from

  spec after = turned(order, start, end)
  claim effect(similarities, after, from, to) == effect(similarities, order, from, to)

  prove order == order[..from] + order[from..to] + order[to..]
  prove after == after[..from] + after[from..to] + after[to..]
  prove after[from..to] == order[from..to]
  total_after_reversal(similarities, order[..from], order[from..to], order[to..])
  total_after_reversal(similarities, after[..from], after[from..to], after[to..])
  if to <= start {
    prove after[..from] == order[..from]
    prove after[to..] == order[to..start] + order[start..end].reversed() + order[end..]
    prove order[to..] == order[to..start] + order[start..end] + order[end..]
    prove is_permutation(after[to..], order[to..])
  } else {
    prove after[to..] == order[to..]
    prove after[..from] == order[..start] + order[start..end].reversed() + order[end..from]
    prove order[..from] == order[..start] + order[start..end] + order[end..from]
    prove is_permutation(after[..from], order[..from])
  }
}

pub proof fn effect_is_bounded(similarities: Similarities, order: [Item], start: Int, end: Int) {
  require 0 <= start <= end <= order.size <= max_items

  claim effect(similarities, order, start, end).abs() <= max_items * max_items * max_items

  violations.total_is_bounded(similarities, order)
}

// A stretch that was permitted in an earlier order still is, if it hasn't changed since.
proof fn turned_obeys(known: Precedences, order: [Item], earlier: [Item], start: Int, end: Int) {
  require 0 <= start <= end <= order.size, earlier.size == order.size
  require is_permitted(known, earlier, start, end), order[start..end] == earlier[start..end]

  claim if none_broken(known, order) { none_broken(known, turned(order, start, end)) }
}
