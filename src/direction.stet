// Which way an order runs. An order and its reverse fit a table equally well, so only precedences
// can tell.

import ./blocks
import ./exact
import ./exchanges { Exchange }
import ./orders { Stretch, opposed_pairs }
import ./precedences { Cycle, Precedences }
import ./reversals { Reversals }
import ./similarities { Item, Similarities, max_items }
import ./sweeps
import ./violations

pub type Direction =
  // There are no precedences.
  | unknown
  // The reverse order would break the precedences, and no other way to run backward was found. With
  // up to 8 items there's none. With more, one can be missed, even if the precedences conflict.
  // Among tied items, it can hang on how they're numbered.
  | known
  // There are precedences, but an order that runs mostly the other way obeys them and fits as well.
  // That happens if they're only about items that the table can't tell apart, or if they disagree
  // with each other about the direction.
  | ambiguous

// Judges an order of a few items that obeys the precedences and has the fewest violations. If any
// order that's as good is a rival, then so is the one that's most opposed to it.
// allow(slow-guard): the work outweighs the check.
pub fn exactly(similarities: Similarities, known: Precedences, order: [Item]) -> Direction {
  require orders.is_order(order, similarities.size()), order.size <= exact.limit

  claim (result is :unknown) == known.is_empty()
  claim if result is :ambiguous and precedences.none_broken(known, order) {
    any rival: List<Item> {
      is_rival(similarities, order, rival) and precedences.none_broken(known, rival)
    }
  }

  claim if result is :known and exact.has_fewest(similarities, known, order) {
    every rival: List<Item> {
      not (is_rival(similarities, order, rival) and precedences.none_broken(known, rival))
    }
  }

  if known.is_empty() { return :unknown }
  if exact.best(similarities, known, order) is some(rival) and runs_against(rival, order) {
    return :ambiguous
  }

  :known
}

// Judges an order that obeys the precedences, given its count of violations and its reversals. The
// others are further candidates for a rival.
// allow(slow-guard): the work outweighs the check.
pub fn of(
  similarities: Similarities,
  known: Precedences,
  order: [Item],
  count: Int,
  reversals: Reversals,
  others: [List<Item>],
) -> Direction fails Cycle {
  require orders.is_order(order, similarities.size())
  require count >= 0, reversals.size() == order.size
  require precedences.are_known_in_range(known, order.size)
  require every other in others { orders.is_order(other, similarities.size()) }

  claim if succeeds and result is :ambiguous and count == violations.total(similarities, order) {
    any rival: List<Item> {
      is_rival(similarities, order, rival) and precedences.none_broken(known, rival)
    }
  }

  claim if succeeds { (result is :unknown) == known.is_empty() }
  claim if fails cycle { precedences.is_cycle(known, cycle.items) }

  if known.is_empty() { return :unknown }

  // The order's own blocks give every rival of a perfect order. With violations, a rival may also
  // be the reverse once it's mended.
  var candidates: List<List<Item>> = [blocks.oppose(reversals, known, order)] + others
  if count > 0 {
    mirrored = order.reversed()
    candidates += [blocks.align(similarities, known, mirrored), mirrored]
  }

  for candidate in candidates {
    rival = precedences.enforce(known, candidate)
    if not runs_against(rival, order) { continue }
    if sweeps.is_perfect(similarities, rival) { return :ambiguous }
    if count > 0 and violations.count(similarities, rival) <= count { return :ambiguous }
  }

  :known
}

// The orders that these reversals and exchanges give, if they run mostly the other way. Of the
// reversals, it's enough to try the longest.
// allow(slow-guard): the work outweighs the check.
pub fn rivals_among(order: [Item], reversible: [Stretch], moves: [Exchange]) -> List<List<Item>> {
  require orders.is_order(order, order.size) and order.size <= max_items
  require every stretch in reversible { stretch.start <= stretch.end <= order.size }
  require every move in moves { move.is_within(order.size) }

  claim every rival in result { orders.has_each_once(rival, order.size) }

  var others = moves.map(move => move.applied_to(order))
  if reversible.max_by(stretch => stretch.end - stretch.start) is some(longest) {
    var turned = copy order
    turned[longest.start..longest.end].reverse()
    others.push(turned)
  }

  // Each of them only rearranges the items.
  prove every other in others { orders.has_each_once(other, order.size) } by {
    orders.still_each_once(order, other, order.size)
  }

  others.filter(other => runs_against(other, order))
}

// Whether two orders disagree about most pairs of items.
// allow(slow-guard): the work outweighs the check.
fn runs_against(rival: [Item], order: [Item]) -> Bool {
  require orders.is_order(order, order.size) and orders.is_order(rival, order.size)
  require order.size <= max_items

  claim result == (4 * opposed_pairs(rival, order) > order.size * (order.size - 1))

  position = orders.positions(order)
  var opposed = 0
  for at, item in rival {
    prove every earlier in rival[..at] {
      (position[earlier] > position[item]) == orders.comes_before(order, item, earlier)
    }

    opposed += rival[..at].count(earlier => position[earlier] > position[item])
  }

  // There are n (n - 1) / 2 pairs.
  4 * opposed > order.size * (order.size - 1)
}

// The rival holds the same items, fits as well, and has more than half of the pairs the other way
// round.
pub spec fn is_rival(similarities: Similarities, order: [Item], rival: [Item]) -> Bool {
  orders.has_each_once(rival, order.size)
    and violations.total(similarities, rival) <= violations.total(similarities, order)
    and 4 * opposed_pairs(rival, order) > order.size * (order.size - 1)
}
