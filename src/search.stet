// The search for a good order. It only proposes one. What `seriate` guarantees doesn't depend on
// it.

import ./insertions
import ./precedences { Cycle, Precedences }
import ./reversals
import ./similarities { Item, Similarities }
import ./sweeps

// Most insertions are short, and a pass that looks only this far costs much less than a full one.
const short_reach = 16

pub fn propose(similarities: Similarities, known: Precedences) -> List<Item> fails Cycle {
  improved(similarities, known, precedences.enforce(known, sweeps.repeat(similarities)))
}

// Makes permitted local moves until none lowers the count, trying the cheaper kinds first.
fn improved(similarities: Similarities, known: Precedences, take order: List<Item>) -> List<Item> {
  while not sweeps.is_perfect(similarities, order) {
    if insertions.improve(similarities, known, edit order, short_reach) < 0 { continue }
    if insertions.improve(similarities, known, edit order, order.size) < 0 { continue }
    if reversals.improve(similarities, known, edit order) == 0 { break }
  }

  order
}
