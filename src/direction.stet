// Which way an order runs. An order and its reverse fit a table equally well, so only precedences
// can tell.

import ./blocks
import ./orders
import ./precedences { Precedences }
import ./similarities { Item, Similarities }
import ./violations

pub type Direction =
  // There are no precedences.
  | unknown
  // The reverse order would break the precedences, and no other way to run backward was found.
  | known
  // There are precedences, but an order that runs mostly the other way obeys them and fits as well.
  // That happens if they're only about items that the table can't tell apart, or if they disagree
  // with each other about the direction.
  | ambiguous

// Judges an order that obeys the precedences. The others are good orders that obey them too.
pub fn of(
  similarities: Similarities,
  known: Precedences,
  order: [Item],
  others: [List<Item>],
) -> Direction {
  claim (result is :unknown) == known.is_empty()

  if known.is_empty() { return :unknown }

  // The order's own blocks give every rival of a perfect order. If the precedences disagree about
  // the direction, a rival may be what the search made of the mirrored start.
  is_ambiguous = others.any(other => is_rival(similarities, other, order))
    or is_rival(similarities, blocks.oppose(similarities, known, order), order)
  if is_ambiguous { :ambiguous } else { :known }
}

fn is_rival(similarities: Similarities, other: [Item], order: [Item]) -> Bool {
  runs_against(other, order)
    and violations.count(similarities, other) <= violations.count(similarities, order)
}

// Whether two orders disagree about most pairs of items.
fn runs_against(rival: [Item], order: [Item]) -> Bool {
  position = orders.positions(order)
  var opposed = 0
  for at, item in rival {
    opposed += rival[..at].count(earlier => position[earlier] > position[item])
  }

  pair_count = order.size * (order.size - 1) / 2
  2 * opposed > pair_count
}
