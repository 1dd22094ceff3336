// The best order of a few items.
//
// Whether a triple is a violation depends on which item is in the middle, and not on how the items
// on either side of that one are arranged. So it's enough to keep the best way to begin with each
// subset of the items.

part proofs/exact

import ./orders { has_each_once, opposed_pairs }
import ./precedences { Precedences, must_precede, none_broken }
import ./similarities { Item, Similarities }
import ./sweeps
import ./violations { total, total_ending_in, violates }

// Each further item takes over twice as long.
pub const limit = 8

// The most items for which a caller wants an exact answer.
pub type Limit = Int where 0 <= it <= limit

// It has one bit for each item.
type Subset = Int where 0 <= it < 1 << limit

// The first few items of an order. The count is of the violations whose middle item is one of them.
// `opposed` is how many of their pairs are the other way round in the order that's being opposed.
data Opening { items: List<Item>, count: Int, opposed: Int }

// Changes an order to the nearest of those that have the fewest violations, so that the search
// still decides among equally good ones.
// allow(slow-guard): the work outweighs the check.
pub fn make_best(similarities: Similarities, known: Precedences, edit order: List<Item>) {
  require orders.is_order(order, similarities.size()), order.size <= limit

  claim has_each_once(order, similarities.size())
  claim if none_broken(known, old order) {
    none_broken(known, order)
      and has_fewest(similarities, known, order)
      and total(similarities, order) <= total(similarities, old order)
  }

  if sweeps.is_perfect(similarities, order) { return }

  // A pair is the other way round from the reverse just when it's the same way round as here. So
  // the order that's most opposed to the reverse is the one that keeps the most pairs as they are.
  if best(similarities, known, order.reversed()) is some(nearest) {
    proof violations.mirrored_total(similarities, nearest)
    order = if known.is_empty() { orders.lower_end_first(nearest) } else { nearest }
  }
}

// Of the orders that obey the precedences and have the fewest violations, the one with the most
// pairs the other way round from `against`. Returns none if the precedences form a cycle.
// allow(slow-guard): the work outweighs the check.
pub fn best(similarities: Similarities, known: Precedences, against: [Item]) -> List<Item>? {
  require orders.is_order(against, similarities.size()), against.size <= limit

  claim if result is some(order) {
    has_each_once(order, against.size) and none_broken(known, order)
  }

  claim every other: List<Item> {
    if has_each_once(other, against.size) and none_broken(known, other) {
      result is some(order) and fits_no_worse(similarities, against, order, other)
    }
  }

  size = against.size
  position = orders.positions(against)
  var openings: List<Opening?> = [Opening { items: [], count: 0, opposed: 0 }]
  proof empty_is_best(similarities, known, against, openings[0])
  for subset in 1..1 << size {
    // Each subset so far has its best opening, or none if the precedences permit none.
    invariant openings.size == subset
    invariant every done in 0..subset {
      is_best(similarities, known, against, done, size, openings[done])
    }

    // Each of the subset's items is tried as the last, after the best opening for the rest.
    var found: Opening? = none
    for last in 0..size {
      invariant is_best(similarities, known, against, subset, last, found)

      if not is_in(subset, last) { continue }
      rest = without(subset, last)
      proof ending_with(similarities, known, against, subset, last, openings[rest], found)
      start = openings[rest] else continue
      if not may_follow(known, start.items, last) { continue }

      // This is what makes `opposed` count the pairs that the claim is about.
      prove every item in start.items {
        (position[item] > position[last]) == orders.comes_before(against, last, item)
      } by {
        orders.positions_compare(against, position, last, item)
      }

      count = start.count + count_around(similarities, start.items, last, subset)
      opposed = start.opposed + start.items.count(item => position[item] > position[last])

      // Those are what a recount of the longer opening would give.
      prove count == decided(similarities, start.items + [last])
      prove opposed == opposed_pairs(start.items + [last], against)
      if found is some(other) and (other.count, -other.opposed) <= (count, -opposed) { continue }
      found = Opening { items: start.items + [last], count, opposed }
    }

    openings.push(found)
  }

  proof whole_is_best(similarities, known, against, openings.size - 1, openings[openings.size - 1])
  openings[openings.size - 1]?.items
}

fn may_follow(known: Precedences, ahead: [Item], last: Item) -> Bool {
  not must_precede(known, last, last) and not ahead.any(item => must_precede(known, last, item))
}

// How many violations have this middle item, if the others of the subset are ahead of it.
// allow(slow-guard): the work outweighs the check.
fn count_around(similarities: Similarities, ahead: [Item], middle: Item, subset: Subset) -> Int {
  require similarities.has_items(ahead), 0 <= middle < similarities.size() <= limit

  claim result == around(similarities, ahead, middle, subset, similarities.size())
  claim 0 <= result <= limit * limit

  var count = 0
  for last in 0..similarities.size() {
    if not is_in(subset, last) {
      count += violations.count_firsts(similarities, ahead, middle, last)
    }
  }

  count
}

fn is_in(subset: Subset, item: Item) -> Bool {
  require 0 <= item < limit

  (subset & (1 << item)) != 0
}

fn without(subset: Subset, item: Item) -> Subset {
  require 0 <= item < limit

  claim if is_in(subset, item) { result < subset }
  claim every other in 0..limit {
    is_in(result, other) == (is_in(subset, other) and other != item)
  }

  subset & ~(1 << item)
}

// The order has fewer violations than the other, or as many and no fewer opposed pairs.
pub spec fn fits_no_worse(
  similarities: Similarities,
  against: [Item],
  order: [Item],
  other: [Item],
) -> Bool {
  total(similarities, order) < total(similarities, other)
    or (total(similarities, order) == total(similarities, other)
      and opposed_pairs(order, against) >= opposed_pairs(other, against))
}

// No order that obeys the precedences has fewer violations.
pub spec fn has_fewest(similarities: Similarities, known: Precedences, order: [Item]) -> Bool {
  every other: List<Item> {
    if has_each_once(other, similarities.size()) and none_broken(known, other) {
      total(similarities, order) <= total(similarities, other)
    }
  }
}
