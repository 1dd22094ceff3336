// Breaks the ties between neighbors by their numbers, so that the items of each run rise.

import ./descent
import ./orders { has_each_once }
import ./precedences { Precedences, none_broken }
import ./similarities { Item, Similarities }
import ./swaps
import ./violations { total }

// Puts the items of each run in number order. With violations, that can open the way for a local
// move, which can make new ties in its turn, so the two alternate until neither changes anything.
// allow(slow-guard): the work outweighs the check.
pub fn number_runs(similarities: Similarities, known: Precedences, edit order: List<Item>) {
  require orders.is_order(order, similarities.size())

  claim has_each_once(order, similarities.size())
  claim if none_broken(known, old order) { none_broken(known, order) }
  claim total(similarities, order) <= total(similarities, old order)
  claim every at in 0..order.size - 1 { swaps.is_settled(similarities, known, order, at) }
  claim terminates

  before = copy order
  swaps.settle(similarities, known, edit order)
  if order == before { return }
  while descent.make_pass(similarities, known, edit order).change < 0 {
    decreases total(similarities, order)

    swaps.settle(similarities, known, edit order)
  }
}
