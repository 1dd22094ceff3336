// The reversals and exchanges that a result lists, which give orders that fit exactly as well.

import ./blocks
import ./exchanges { Exchange }
import ./orders { Stretch }
import ./precedences { Precedences }
import ./reversals { Reversals }
import ./similarities { Item, Similarities }
import ./swaps
import ./violations

// Leaves out the reversals that the direction or a run already reports.
pub fn reversible_stretches(
  similarities: Similarities,
  known: Precedences,
  order: [Item],
  changes: Reversals,
  runs: [Stretch],
) -> List<Stretch> {
  require changes.size() == order.size

  reversals.neutral(similarities, known, order, changes).filter(stretch => {
    is_whole = stretch.spans(0, order.size - 1)
    not is_whole and not runs.any(run => run.spans(stretch.start, stretch.end - 1))
  })
}

// Leaves out the exchanges that the direction, a run or a reversible stretch already reports.
// allow(slow-guard): the work outweighs the check.
pub fn free_exchanges(
  similarities: Similarities,
  known: Precedences,
  order: [Item],
  changes: Reversals,
  runs: [Stretch],
  reversible: [Stretch],
) -> List<Exchange> {
  require orders.is_order(order, similarities.size()) and changes.size() == order.size
  require precedences.are_known_in_range(known, order.size)

  claim every exchange in result {
    exchange.is_within(order.size)
      and violations.total(similarities, exchange.applied_to(order))
        == violations.total(similarities, order)
      and orders.has_each_once(exchange.applied_to(order), order.size)
      and if precedences.none_broken(known, order) {
        precedences.none_broken(known, exchange.applied_to(order))
      }
  }

  if known.is_empty() { return [] }
  var found = List<Exchange>()
  for exchange in blocks.suggest_exchanges(changes, known, order) {
    Stretch { start, end } = exchange.stretch
    if runs.any(run => run.spans(start, end - 1)) or reversible.has(exchange.stretch) { continue }
    if swaps.fits_equally(similarities, known, order, exchange.applied_to(order)) {
      found.push(exchange)
    }
  }

  found
}
