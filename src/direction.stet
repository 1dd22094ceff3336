// Which way an order runs. An order and its reverse fit a table equally well, so only precedences
// can tell.

import ./blocks
import ./orders
import ./precedences { Precedences }
import ./similarities { Item, Similarities }
import ./violations

pub type Direction =
  // There are no precedences.
  | unknown
  // The reverse order would break the precedences, and no other way to run backward was found.
  | known
  // There are precedences, but an order that runs mostly the other way obeys them and fits as well.
  // That happens if they're only about items that the table can't tell apart.
  | ambiguous

// Judges an order that obeys the precedences.
pub fn of(similarities: Similarities, known: Precedences, order: [Item]) -> Direction {
  claim (result is :unknown) == known.is_empty()

  if known.is_empty() { return :unknown }
  rival = blocks.oppose(similarities, known, order)
  is_ambiguous = runs_against(rival, order)
    and violations.count(similarities, rival) <= violations.count(similarities, order)
  if is_ambiguous { :ambiguous } else { :known }
}

// Whether two orders disagree about most pairs of items.
fn runs_against(rival: [Item], order: [Item]) -> Bool {
  position = orders.positions(order)
  var opposed = 0
  for at, item in rival {
    opposed += rival[..at].count(earlier => position[earlier] > position[item])
  }

  pair_count = order.size * (order.size - 1) / 2
  2 * opposed > pair_count
}
