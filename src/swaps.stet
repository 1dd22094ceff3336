// Swaps of neighbors. The swap at a position exchanges the item there with the next one.

part proofs/swaps

import ./insertions { Lineup }
import ./orders { Stretch, has_each_once }
import ./precedences { Precedences, must_precede, none_broken }
import ./similarities { Item, Similarities }
import ./violations { count_firsts, total, violates }

// Makes permitted swaps for as long as one lowers the count, or keeps it and puts the lower item
// first. Sorting each run wouldn't do, since a run only promises one swap at a time: the next may
// break a precedence or change the count, and a swap can join two runs or split one.
// allow(slow-guard): the work outweighs the check.
pub fn settle(similarities: Similarities, known: Precedences, edit order: List<Item>) {
  require orders.is_order(order, similarities.size())

  claim has_each_once(order, similarities.size())
  claim if none_broken(known, old order) { none_broken(known, order) }
  claim total(similarities, order) <= total(similarities, old order)
  claim every at in 0..order.size - 1 { is_settled(similarities, known, order, at) }
  claim terminates

  loop {
    // Each pass but the last lowers the count, or keeps it and puts some pairs in sequence.
    decreases (total(similarities, order), inversions(order))

    before = copy order
    for from in 1..order.size {
      // Either something has moved, or every swap so far was tried on the order as it is.
      invariant is_better(similarities, order, before)
        or (order == before
          and every at in 0..from - 1 { is_settled(similarities, known, before, at) })

      advance(similarities, known, edit order, from)
    }

    if order == before { return }
  }
}

// Moves one item earlier, for as long as each swap is permitted, and either lowers the count or
// keeps it and passes a higher item.
// allow(slow-guard): the work outweighs the check.
fn advance(similarities: Similarities, known: Precedences, edit order: List<Item>, from: Int) {
  require orders.is_order(order, similarities.size()), 0 < from < order.size

  claim has_each_once(order, similarities.size())
  claim if none_broken(known, old order) { none_broken(known, order) }
  claim is_better(similarities, order, old order)
    or (order == old order and is_settled(similarities, known, old order, from - 1))

  item = order[from]
  var sides = insertions.sides_from(Lineup.of(order), from, :earlier)
  for at in reverse 0..from {
    invariant has_each_once(order, similarities.size()) and sides.size == order.size
    invariant order[at] == item
    invariant every position, other in order {
      sides[other] == insertions.side_of(position, at, :earlier)
    }

    invariant if at == from {
      order == old order
    } else {
      is_better(similarities, order, old order)
    }

    passed = order[at]
    if must_precede(known, passed, item) { return }
    sides[passed] = 0
    proof insertions.passing_is_swap(similarities, order, sides, at + 1, at, :earlier)
    added = insertions.passing_change(
      similarities.row(item),
      similarities.row(passed),
      similarities.between(item, passed),
      sides,
    )
    if added > 0 or (added == 0 and passed < item) { return }
    prove if passed > item { inversions(order.swapped(at, at + 1)) < inversions(order) } by {
      inversions_after_swap(order, at)
    }

    sides[passed] = 1
    order.swap(at, at + 1)
  }
}

// The longest stretches in which every swap is permitted and leaves the count as it is.
// allow(slow-guard): the work outweighs the check.
pub fn free_runs(similarities: Similarities, known: Precedences, order: [Item]) -> List<Stretch> {
  require similarities.has_items(order)

  claim every run in result { run.start + 2 <= run.end <= order.size }
  claim every later in 0..result.size {
    every earlier in 0..later { result[earlier].end <= result[later].start }
  }

  claim every at in 0..order.size - 1 {
    is_in_run(result, at) == is_free(similarities, known, order, at)
  }

  var runs = List<Stretch>()
  for at in 0..order.size - 1 {
    invariant every run in runs { run.start + 2 <= run.end <= at + 1 }

    if not is_permitted(known, order, at) or change(similarities, order, at) != 0 { continue }
    if edit runs.last() is some(run) and run.end == at + 1 {
      run.end = at + 2
    } else {
      runs.push(Stretch { start: at, end: at + 2 })
    }
  }

  runs
}

// Whether another order of the same items obeys the precedences as this one does, and has the same
// count. It gets there by swaps, which is much quicker than counting again if few items have moved.
// allow(slow-guard): the work outweighs the check.
pub fn fits_equally(
  similarities: Similarities,
  known: Precedences,
  order: [Item],
  other: [Item],
) -> Bool {
  require orders.is_order(order, similarities.size())
  require orders.is_order(other, similarities.size())

  claim if result { total(similarities, other) == total(similarities, order) }
  claim if result and none_broken(known, order) { none_broken(known, other) }

  var current = copy order, added = 0
  for home, item in other {
    invariant has_each_once(current, order.size) and current[..home] == other[..home]
    invariant if none_broken(known, order) { none_broken(known, current) }
    invariant added == total(similarities, current) - total(similarities, order)

    from = current.find(item) else panic("both orders have every item")
    for at in reverse home..from {
      invariant has_each_once(current, order.size) and current[..home] == other[..home]
      invariant current[at] == item
      invariant if none_broken(known, order) { none_broken(known, current) }
      invariant added == total(similarities, current) - total(similarities, order)

      if not is_permitted(known, current, at) { return false }
      proof violations.total_is_bounded(similarities, order)
      proof violations.total_is_bounded(similarities, current.swapped(at, at + 1))
      added += change(similarities, current, at)
      current.swap(at, at + 1)
    }
  }

  added == 0
}

fn is_permitted(known: Precedences, order: [Item], at: Int) -> Bool {
  require 0 <= at < order.size - 1

  not must_precede(known, order[at], order[at + 1])
}

// What a swap adds to the count. Only the triples that hold both of its items can change. This
// needs nothing set up, so it suits a swap by itself. Where one item passes many others in a row,
// `insertions.passing_change` gives the same answer faster.
fn change(similarities: Similarities, order: [Item], at: Int) -> Int {
  require 0 <= at < order.size - 1

  require similarities.has_items(order)

  claim result == effect(similarities, order, at)

  (left, right) = (order[at], order[at + 1])
  (ahead, behind) = (order[..at], order[at + 2..])

  // The lemma is about an order that's cut up in this way.
  prove order == ahead + [left, right] + behind
  proof violations.total_after_swap(similarities, ahead, left, right, behind)

  // A triple violates the pattern just when its mirror image does.
  proof mirrored_lasts(similarities, left, right, behind)
  proof mirrored_lasts(similarities, right, left, behind)
  count_firsts(similarities, ahead, right, left)
    - count_firsts(similarities, ahead, left, right)
    + count_firsts(similarities, behind, left, right)
    - count_firsts(similarities, behind, right, left)
}

// What a swap adds to the count, by counting the whole order again.
pub spec fn effect(similarities: Similarities, order: [Item], at: Int) -> Int {
  require 0 <= at < order.size - 1

  total(similarities, order.swapped(at, at + 1)) - total(similarities, order)
}

// The swap is forbidden, or raises the count, or keeps it and would put the higher item first.
pub spec fn is_settled(
  similarities: Similarities,
  known: Precedences,
  order: [Item],
  at: Int,
) -> Bool {
  require 0 <= at < order.size - 1

  must_precede(known, order[at], order[at + 1])
    or effect(similarities, order, at) > 0
    or (effect(similarities, order, at) == 0 and order[at] < order[at + 1])
}

// It has a lower count than the other, or the same count and fewer pairs that are out of sequence.
spec fn is_better(similarities: Similarities, order: [Item], other: [Item]) -> Bool {
  total(similarities, order) < total(similarities, other)
    or (total(similarities, order) == total(similarities, other)
      and inversions(order) < inversions(other))
}

// How many pairs have the higher item first.
spec fn inversions(order: [Item]) -> Int {
  claim result >= 0

  last = order.last() else return 0
  earlier = order[..order.size - 1]
  inversions(earlier) + earlier.count(item => item > last)
}

spec fn is_free(similarities: Similarities, known: Precedences, order: [Item], at: Int) -> Bool {
  require 0 <= at < order.size - 1

  not must_precede(known, order[at], order[at + 1]) and effect(similarities, order, at) == 0
}

// One run holds both this position and the next.
pub spec fn is_in_run(runs: [Stretch], at: Int) -> Bool {
  any run in runs { run.start <= at and at + 1 < run.end }
}
