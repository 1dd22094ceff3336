// Which way an order runs. An order and its reverse fit a table equally well, so only precedences
// can tell.

import ./blocks
import ./orders
import ./precedences { Cycle, Precedences }
import ./similarities { Item, Similarities }
import ./sweeps
import ./violations

pub type Direction =
  // There are no precedences.
  | unknown
  // The reverse order would break the precedences, and no other way to run backward was found.
  | known
  // There are precedences, but an order that runs mostly the other way obeys them and fits as well.
  // That happens if they're only about items that the table can't tell apart, or if they disagree
  // with each other about the direction.
  | ambiguous

// Judges an order that obeys the precedences. The others are the search's runners-up.
pub fn of(
  similarities: Similarities,
  known: Precedences,
  order: [Item],
  others: [List<Item>],
) -> Direction fails Cycle {
  claim if succeeds { (result is :unknown) == known.is_empty() }
  claim if fails cycle { precedences.is_cycle(known, cycle.items) }

  if known.is_empty() { return :unknown }

  // The order's own blocks give every rival of a perfect order. With violations, a rival may also
  // be the reverse once it's mended, or what the search made of another start.
  var candidates: List<List<Item>> = [blocks.oppose(similarities, known, order)]
  if not sweeps.is_perfect(similarities, order) {
    mirrored = order.reversed()
    candidates += [blocks.align(similarities, known, mirrored), mirrored] + others
  }

  for candidate in candidates {
    rival = precedences.enforce(known, candidate)
    if runs_against(rival, order)
        and violations.count(similarities, rival) <= violations.count(similarities, order) {
      return :ambiguous
    }
  }

  :known
}

// Whether two orders disagree about most pairs of items.
fn runs_against(rival: [Item], order: [Item]) -> Bool {
  position = orders.positions(order)
  var opposed = 0
  for at, item in rival {
    opposed += rival[..at].count(earlier => position[earlier] > position[item])
  }

  pair_count = order.size * (order.size - 1) / 2
  2 * opposed > pair_count
}
