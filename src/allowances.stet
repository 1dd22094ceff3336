// What the report's claims mean by the cost of another order, and by an affordable one.

import ./precedences { Precedences, none_broken }
import ./similarities { Item, Similarities }
import ./violations { total }

pub spec fn cost(similarities: Similarities, order: [Item], other: [Item]) -> Int {
  total(similarities, other) - total(similarities, order)
}

pub spec fn is_affordable(
  similarities: Similarities,
  known: Precedences,
  order: [Item],
  allowance: Int,
  other: [Item],
) -> Bool {
  none_broken(known, other) and cost(similarities, order, other) <= allowance
}
