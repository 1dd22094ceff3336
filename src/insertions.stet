// Moving one item, while the others keep their sequence. `walk` gives the cost of each place that
// it could go to, and `improve` is the search's local move, which takes it to the best of them.

part proofs/insertions

import parallel
import ./orders { has_each_once }
import ./precedences { Precedences, must_precede, none_broken }
import ./similarities { Item, Similarities }
import ./violations { flip, middle_change, total, violates }

// A position that an item could go to, and what going there would add to the count.
data Move { to: Int, change: Int }

// An order that's known to hold each item once. Checking that for every move would slow the search.
pub type Lineup { pub readonly order: [Item] }
  claim has_each_once(@order, @order.size)

// allow(slow-guard): the work outweighs the check.
pub fn Lineup.of(order: [Item]) -> Lineup {
  require orders.is_order(order, order.size)

  claim result.order == order

  Lineup { order }
}

// Where an item is, as seen from one that's moving: 1 if it's behind, -1 if it's still to come, and
// 0 if it's the moving item or the one that's being passed.
pub type Side = Int where -1 <= it <= 1

pub table Heading | step: Int {
  earlier         | -1
  later           | 1
}

// Moves each item in turn to its best permitted position, at most `reach` places away. Returns what
// that added to the count, which is 0 if nothing moved, and otherwise negative.
// allow(slow-guard): the work outweighs the check.
pub fn improve(
  similarities: Similarities,
  known: Precedences,
  edit order: List<Item>,
  reach: Size,
) -> Int {
  require orders.is_order(order, similarities.size())

  claim has_each_once(order, similarities.size())
  claim if none_broken(known, old order) { none_broken(known, order) }
  claim result <= 0 and total(similarities, order) == total(similarities, old order) + result
  claim if result == 0 { order == old order }

  first = first_to_move(similarities, known, Lineup { order }, reach) else return 0
  var change = 0
  for item in copy order[first..] {
    invariant is_permutation(order, old order)
    invariant if none_broken(known, old order) { none_broken(known, order) }
    invariant change <= 0 and total(similarities, order) == total(similarities, old order) + change
    invariant if change == 0 { order == old order }

    proof orders.still_each_once(old order, order, similarities.size())
    from = order.find(item) else panic("a move only rearranges the items")
    lineup = Lineup { order }
    back = best_move(similarities, known, lineup, from, :earlier, reach)
    forward = best_move(similarities, known, lineup, from, :later, reach)
    best = if forward.change < back.change { forward } else { back }
    spec expected = moved(order, from, best.to)
    order.remove(from)
    order.insert(best.to, item)
    prove order == expected
    proof violations.total_is_bounded(similarities, old order)
    change += best.change
  }

  change
}

// The first position whose item has a move that helps. Until one does, the order stays as it is, so
// this part of a pass can use every core. That's the whole of a pass that finds nothing.
fn first_to_move(
  similarities: Similarities,
  known: Precedences,
  lineup: Lineup,
  reach: Size,
) -> Int? {
  require lineup.order.size == similarities.size()

  claim if result is some(at) { 0 <= at < lineup.order.size }

  parallel.find_where(orders.as_given(lineup.order.size), from => {
    best_move(similarities, known, lineup, from, :earlier, reach).change < 0
      or best_move(similarities, known, lineup, from, :later, reach).change < 0
  })
}

// The nearest of the permitted moves that help most. If none helps, the best move is to stay.
fn best_move(
  similarities: Similarities,
  known: Precedences,
  lineup: Lineup,
  from: Int,
  heading: Heading,
  reach: Size,
) -> Move {
  require lineup.order.size == similarities.size(), 0 <= from < similarities.size()

  claim 0 <= result.to < similarities.size()
  claim result.change <= 0 and result.change == effect(similarities, lineup.order, from, result.to)
  claim if result.change == 0 { result.to == from }
  claim if none_broken(known, lineup.order) {
    none_broken(known, moved(lineup.order, from, result.to))
  }

  changes = walk(similarities, known, lineup, from, heading, reach)
  steps = changes.find_min_by(change => change) else panic("an item can always stay")
  Move { to: from + steps * heading.step, change: changes[steps] }
}

// Walks an item past one neighbor after another, at most `reach` of them, until a precedence stops
// it. Returns what each number of steps adds to the count, starting with none.
pub fn walk(
  similarities: Similarities,
  known: Precedences,
  lineup: Lineup,
  from: Int,
  heading: Heading,
  reach: Size,
) -> List<Int> {
  require lineup.order.size == similarities.size(), 0 <= from < similarities.size()

  claim result.size > 0 and result[0] == 0
  claim 0 <= heading.after(from, result.size - 1) < similarities.size()
  claim every steps, change in result {
    change == effect(similarities, lineup.order, from, heading.after(from, steps))
  }

  // It passes no barrier, and only stops short at one or at the end of the order.
  spec last = heading.after(from, result.size - 1)
  spec next = heading.after(from, result.size)
  claim every at in min(from, last)..max(from, last) + 1 {
    not is_barrier(known, lineup.order, from, at)
  }

  claim if result.size <= reach and 0 <= next < similarities.size() {
    is_barrier(known, lineup.order, from, next)
  }

  order = lineup.order
  item = order[from]
  var sides = sides_from(lineup, from, heading)
  var changes: List<Int> = [0], change = 0
  changes.reserve(reach)
  spec var current = order[..], here = from
  for distance in 1..=reach {
    invariant here == if heading is :later { from + distance - 1 } else { from - distance + 1 }
    invariant 0 <= here < order.size and current == moved(order, from, here)
    invariant has_each_once(current, order.size) and sides.size == order.size
    invariant every at, other in current { sides[other] == side_of(at, here, heading) }
    invariant change == effect(similarities, order, from, here)
    invariant changes.size == distance and changes[0] == 0
    invariant every at in min(from, here)..max(from, here) + 1 {
      not is_barrier(known, order, from, at)
    }

    invariant every steps, added in changes {
      added == effect(similarities, order, from, heading.after(from, steps))
    }

    to = from + distance * heading.step
    passed = order.get(to) else break
    is_blocked = match heading {
      :earlier => must_precede(known, passed, item)
      :later => must_precede(known, item, passed)
    }

    if is_blocked { break }
    proof violations.total_is_bounded(similarities, order)
    proof violations.total_is_bounded(similarities, current.swapped(here, to))
    proof moved_one_more(order, from, here, to)
    sides[passed] = 0
    proof passing_is_swap(similarities, current, sides, here, to, heading)
    change += passing_change(
      similarities.row(item),
      similarities.row(passed),
      similarities.between(item, passed),
      sides,
    )
    sides[passed] = 1
    spec current = current.swapped(here, to)
    spec here = to
    changes.push(change)
  }

  changes
}

// Where each item is, as seen from the one that's about to move.
pub fn sides_from(lineup: Lineup, from: Int, heading: Heading) -> List<Side> {
  require 0 <= from < lineup.order.size

  claim result.size == lineup.order.size
  claim every at, other in lineup.order { result[other] == side_of(at, from, heading) }

  order = lineup.order
  var sides = List.filled(order.size, Side(0))
  for at, other in order { sides[other] = (from - at).sign() * heading.step }
  sides
}

// What it adds to the count when one item passes another, given their rows of the table and their
// similarity. Most of the search's time is spent here, so it reads the rows straight through and
// not in the order's sequence. That takes `sides`, which is only worth setting up if one item goes
// on to pass many. For a swap by itself, use `swaps.change`.
pub simd fn passing_change(moving: [F64], passed: [F64], mutual: F64, sides: [Side]) -> Int {
  require moving.size == sides.size, passed.size == sides.size

  claim result == weighed(moving, passed, mutual, sides, sides.size)

  var change = 0
  for other in 0..sides.size {
    // Each term is -1, 0 or 1, so nothing wraps.
    invariant -other <= change <= other and change == weighed(moving, passed, mutual, sides, other)

    // An overflow guard would stop this being vectorized.
    change = change +% sides[other] *% middle_change(moving[other], passed[other], mutual)
  }

  change
}

// The order with the item at `from` taken out, and put back at `to`.
pub spec fn moved(order: [Item], from: Int, to: Int) -> [Item] {
  require 0 <= from < order.size, 0 <= to < order.size

  rest = order.without(from)
  rest[..to] + [order[from]] + rest[to..]
}

// The position that's this many steps on.
spec fn Heading.after(self, from: Int, steps: Int) -> Int {
  if self is :later { from + steps } else { from - steps }
}
