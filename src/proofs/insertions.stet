// Why the changes that an item adds up, as it passes its neighbors, are those of the count.

part of insertions

pub spec fn effect(similarities: Similarities, order: [Item], from: Int, to: Int) -> Int {
  require 0 <= from < order.size, 0 <= to < order.size

  total(similarities, moved(order, from, to)) - total(similarities, order)
}

// Which side of the moving item each position is on, when that item is at `at`.
pub spec fn side_of(position: Int, at: Int, heading: Heading) -> Int {
  if position == at { 0 } else if (position < at) == (heading is :later) { 1 } else { -1 }
}

// The sum in `passing_change`, over the first few items.
spec fn weighed(moving: [F64], passed: [F64], mutual: F64, sides: [Side], end: Int) -> Int {
  require 0 <= end <= sides.size, moving.size == sides.size, passed.size == sides.size
  decreases end

  if end == 0 { return 0 }
  weighed(moving, passed, mutual, sides, end - 1)
    + sides[end - 1] * middle_change(moving[end - 1], passed[end - 1], mutual)
}

spec fn term(
  similarities: Similarities,
  sides: [Side],
  other: Item,
  item: Item,
  passed: Item,
) -> Int {
  if not (0 <= other < sides.size) or sides[other] == 0 { return 0 }
  change = flip(similarities, other, item, passed)
  if sides[other] == 1 { change } else { -change }
}

proof fn moved_one_more(order: [Item], from: Int, at: Int, to: Int) {
  require 0 <= from < order.size, 0 <= to < order.size
  require (from <= at and to == at + 1) or (at <= from and to == at - 1)

  claim moved(order, from, to) == moved(order, from, at).swapped(at, to)
  claim moved(order, from, at)[at] == order[from] and moved(order, from, at)[to] == order[to]
}

// A precedence keeps the item at `from` from passing the one at `at`.
spec fn is_barrier(known: Precedences, order: [Item], from: Int, at: Int) -> Bool {
  require 0 <= from < order.size, 0 <= at < order.size

  (at < from and must_precede(known, order[at], order[from]))
    or (from < at and must_precede(known, order[from], order[at]))
}

// A move only breaks the precedences between its item and those that it passes.
pub proof fn moved_obeys(known: Precedences, order: [Item], from: Int, to: Int) {
  require 0 <= from < order.size, 0 <= to < order.size, none_broken(known, order)

  claim none_broken(known, moved(order, from, to))
    == every at in min(from, to)..max(from, to) + 1 { not is_barrier(known, order, from, at) }

  // Each item that's passed shifts by one place.
  other = moved(order, from, to)
  prove every at in from..to { other[at] == order[at + 1] }
  prove every at in to + 1..from + 1 { other[at] == order[at - 1] }
}

proof fn weighed_terms(
  similarities: Similarities,
  sides: [Side],
  item: Item,
  passed: Item,
  end: Int,
) {
  require 0 <= end <= sides.size, sides.size == similarities.size()
  require 0 <= item < sides.size, 0 <= passed < sides.size
  decreases end

  claim weighed(
    similarities.row(item),
    similarities.row(passed),
    similarities.value(item, passed),
    sides,
    end,
  ) == range_list(0, end).sum(other => term(similarities, sides, other, item, passed))

  if end > 0 {
    weighed_terms(similarities, sides, item, passed, end - 1)
    violations.flip_from_values(similarities, end - 1, item, passed)
  }
}

// One step is a swap of neighbors, whose terms are summed by item and not by position.
pub proof fn passing_is_swap(
  similarities: Similarities,
  order: [Item],
  sides: [Side],
  at: Int,
  to: Int,
  heading: Heading,
) {
  require has_each_once(order, similarities.size()), sides.size == order.size
  require 0 <= at < order.size, 0 <= to < order.size, to == at + heading.step
  require every position, other in order {
    sides[other] == if position == to { 0 } else { side_of(position, at, heading) }
  }

  claim total(similarities, order.swapped(at, to)) - total(similarities, order) == weighed(
    similarities.row(order[at]),
    similarities.row(order[to]),
    similarities.value(order[at], order[to]),
    sides,
    sides.size,
  )

  (item, passed) = (order[at], order[to])
  weighed_terms(similarities, sides, item, passed, sides.size)
  orders.is_rearranged_range(order)
  permutation_sum(
    order,
    range_list(0, order.size),
    other => term(similarities, sides, other, item, passed),
  )

  low = min(at, to)
  (ahead, left, right, behind) = (order[..low], order[low], order[low + 1], order[low + 2..])
  prove order == ahead + [left, right] + behind
  prove order.swapped(at, to) == ahead + [right, left] + behind
  violations.total_after_swap(similarities, ahead, left, right, behind)
  prove every other in ahead {
    term(similarities, sides, other, item, passed)
      == Int(violates(similarities, other, right, left))
        - Int(violates(similarities, other, left, right))
  }

  prove every other in behind {
    term(similarities, sides, other, item, passed)
      == Int(violates(similarities, right, left, other))
        - Int(violates(similarities, left, right, other))
  } by {
    violations.mirrored_triple(similarities, other, left, right)
    violations.mirrored_triple(similarities, other, right, left)
  }

  prove ahead.sum(other => term(similarities, sides, other, item, passed))
    == ahead.count(other => violates(similarities, other, right, left))
      - ahead.count(other => violates(similarities, other, left, right))
  prove behind.sum(other => term(similarities, sides, other, item, passed))
    == behind.count(other => violates(similarities, right, left, other))
      - behind.count(other => violates(similarities, left, right, other))
  prove order.sum(other => term(similarities, sides, other, item, passed))
    == ahead.sum(other => term(similarities, sides, other, item, passed))
      + behind.sum(other => term(similarities, sides, other, item, passed))
}
