// Why the best opening for a subset ends in one of its items, after the best opening for the rest.

part of exact

// The items are those of the subset, once each.
spec fn holds(items: [Item], subset: Subset, size: Int) -> Bool {
  items.all_distinct(item => item)
    and (every item in items { 0 <= item < size })
    and every item in 0..limit { items.has(item) == is_in(subset, item) }
}

// The violations that begin with one of the items ahead, have this middle, and end with an item
// that's outside the subset and below `end`.
spec fn around(
  similarities: Similarities,
  ahead: [Item],
  middle: Item,
  subset: Subset,
  end: Int,
) -> Int {
  require 0 <= end <= limit
  decreases end

  if end == 0 { return 0 }
  around(similarities, ahead, middle, subset, end - 1)
    + if is_in(subset, end - 1) {
      0
    } else {
      ahead.count(first => violates(similarities, first, middle, end - 1))
    }
}

// The violations that begin with two of the items, and end with another that's below `end`.
spec fn pending(similarities: Similarities, items: [Item], end: Int) -> Int {
  require 0 <= end
  decreases end

  if end == 0 { return 0 }
  pending(similarities, items, end - 1)
    + if items.has(end - 1) { 0 } else { total_ending_in(similarities, items, end - 1) }
}

// What an opening's count should be.
spec fn decided(similarities: Similarities, items: [Item]) -> Int {
  total(similarities, items) + pending(similarities, items, similarities.size())
}

spec fn is_sound(
  similarities: Similarities,
  known: Precedences,
  against: [Item],
  subset: Subset,
  opening: Opening,
) -> Bool {
  holds(opening.items, subset, similarities.size())
    and none_broken(known, opening.items)
    and opening.count == decided(similarities, opening.items)
    and opening.opposed == opposed_pairs(opening.items, against)
    and 0 <= opening.count <= subset * limit * limit
    and 0 <= opening.opposed <= subset * limit
}

spec fn beats(similarities: Similarities, against: [Item], found: Opening?, other: [Item]) -> Bool {
  (count, opposed) = (decided(similarities, other), opposed_pairs(other, against))
  found is some(opening)
    and (opening.count < count or (opening.count == count and opening.opposed >= opposed))
}

// It's a permitted way to begin with the subset, and its last item, if any, is below `end`.
spec fn is_entrant(known: Precedences, size: Int, subset: Subset, end: Int, items: [Item]) -> Bool {
  holds(items, subset, size)
    and none_broken(known, items)
    and (items.size == 0 or items[items.size - 1] < end)
}

// What was found is sound, and no worse than any entrant.
spec fn is_best(
  similarities: Similarities,
  known: Precedences,
  against: [Item],
  subset: Subset,
  end: Int,
  found: Opening?,
) -> Bool {
  opaque

  (if found is some(opening) { is_sound(similarities, known, against, subset, opening) })
    and every other: List<Item> {
      if is_entrant(known, similarities.size(), subset, end, other) {
        beats(similarities, against, found, other)
      }
    }
}

proof fn empty_is_best(
  similarities: Similarities,
  known: Precedences,
  against: [Item],
  found: Opening?,
) {
  require similarities.size() <= limit
  require found is some(empty) and empty.items.size == 0 and empty.count == 0 and empty.opposed == 0

  claim is_best(similarities, known, against, 0, similarities.size(), found)

  prove every other: List<Item> {
    if holds(other, 0, similarities.size()) {
      other.size == 0 and decided(similarities, other) == 0
    }
  }
}

proof fn none_pending(similarities: Similarities, items: [Item], end: Int) {
  require 0 <= end
  decreases end

  claim if items.size == 0 or every item in 0..end { items.has(item) } {
    pending(similarities, items, end) == 0
  }

  if end > 0 { none_pending(similarities, items, end - 1) }
}

// What the search needs to know when it tries one more item as the last. `start` is the best
// opening for the rest, and `found` is the best so far.
proof fn ending_with(
  similarities: Similarities,
  known: Precedences,
  against: [Item],
  subset: Subset,
  last: Item,
  start: Opening?,
  found: Opening?,
) {
  require 0 <= last < similarities.size() <= limit, is_in(subset, last)
  require is_best(similarities, known, against, without(subset, last), similarities.size(), start)
  require is_best(similarities, known, against, subset, last, found)

  spec size = similarities.size()
  claim if found is some(opening) { is_sound(similarities, known, against, subset, opening) }
  claim if start is some(opening) {
    is_sound(similarities, known, against, without(subset, last), opening)
      and opening.items.size <= size
      and holds(opening.items + [last], subset, size)
      and decided(similarities, opening.items + [last])
        == opening.count + around(similarities, opening.items, last, subset, size)
  }

  // Any entrant that ends with this item could just as well begin with the start.
  claim every other: List<Item> {
    if is_entrant(known, size, subset, last + 1, other) {
      beats(similarities, against, found, other)
        or (start is some(opening)
          and may_follow(known, opening.items, last)
          and is_no_worse(similarities, against, opening.items + [last], other))
    }
  } by {
    if other.size > 0 and other[other.size - 1] == last {
      ahead = other[..other.size - 1]
      prove is_entrant(known, size, without(subset, last), size, ahead)
      if start is some(opening) {
        same_ending(similarities, known, against, subset, opening.items, ahead, last)
      }
    }
  }

  if start is some(opening) {
    pigeonhole_in_range(opening.items, item => item, 0, size)
    decided_with(similarities, subset, opening.items, last)
  }
}

spec fn is_no_worse(
  similarities: Similarities,
  against: [Item],
  items: [Item],
  other: [Item],
) -> Bool {
  decided(similarities, items) < decided(similarities, other)
    or (decided(similarities, items) == decided(similarities, other)
      and opposed_pairs(items, against) >= opposed_pairs(other, against))
}

// The last item adds the same to two openings that hold the same items.
proof fn same_ending(
  similarities: Similarities,
  known: Precedences,
  against: [Item],
  subset: Subset,
  items: [Item],
  other: [Item],
  last: Item,
) {
  require 0 <= last < similarities.size() <= limit, is_in(subset, last)
  require holds(items, without(subset, last), similarities.size())
  require holds(other, without(subset, last), similarities.size())
  require is_no_worse(similarities, against, items, other), none_broken(known, other + [last])

  claim is_no_worse(similarities, against, items + [last], other + [last])
  claim items.size <= limit and may_follow(known, items, last)

  pigeonhole_in_range(items, item => item, 0, limit)
  prove every item in items + other { items.count_of(item) == other.count_of(item) } by {
    orders.counted_once(items, item)
  }

  same_around(similarities, items, other, last, subset, similarities.size())
  decided_with(similarities, subset, items, last)
  decided_with(similarities, subset, other, last)
}

proof fn same_around(
  similarities: Similarities,
  items: [Item],
  other: [Item],
  middle: Item,
  subset: Subset,
  end: Int,
) {
  require 0 <= end <= limit, is_permutation(items, other)
  decreases end

  claim around(similarities, items, middle, subset, end)
    == around(similarities, other, middle, subset, end)

  if end > 0 {
    same_around(similarities, items, other, middle, subset, end - 1)
  }
}

proof fn decided_with(similarities: Similarities, subset: Subset, items: [Item], last: Item) {
  require 0 <= last < similarities.size() <= limit, is_in(subset, last)
  require holds(items, without(subset, last), similarities.size())

  claim holds(items + [last], subset, similarities.size())
  claim decided(similarities, items + [last])
    == decided(similarities, items) + around(similarities, items, last, subset, similarities.size())

  pending_with(similarities, subset, items, last, similarities.size())
}

proof fn pending_with(
  similarities: Similarities,
  subset: Subset,
  items: [Item],
  last: Item,
  end: Int,
) {
  require 0 <= end <= limit, last >= 0, not items.has(last)
  require every item in 0..limit { (items.has(item) or item == last) == is_in(subset, item) }
  decreases end

  claim pending(similarities, items + [last], end)
      + (if last < end { total_ending_in(similarities, items, last) } else { 0 })
    == pending(similarities, items, end) + around(similarities, items, last, subset, end)

  if end > 0 { pending_with(similarities, subset, items, last, end - 1) }
}

// An opening that has every item is a whole order.
proof fn whole_is_best(
  similarities: Similarities,
  known: Precedences,
  against: [Item],
  all: Subset,
  found: Opening?,
) {
  require similarities.size() <= limit, all == (1 << similarities.size()) - 1
  require is_best(similarities, known, against, all, similarities.size(), found)

  spec size = similarities.size()
  claim if found is some(whole) {
    has_each_once(whole.items, size) and none_broken(known, whole.items)
  }

  claim every other: List<Item> {
    if has_each_once(other, size) and none_broken(known, other) {
      found is some(whole) and fits_no_worse(similarities, against, whole.items, other)
    }
  } by {
    prove is_entrant(known, size, all, size, other)
    none_pending(similarities, other, size)
  }

  if found is some(whole) {
    pigeonhole_in_range(whole.items, item => item, 0, size)
    pigeonhole(range_list(0, size), item => item, whole.items)
    none_pending(similarities, whole.items, size)
  }
}
