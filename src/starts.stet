// The orders that the search starts from.

import ./descent { Counted }
import ./orders { has_each_once }
import ./precedences { Cycle, Precedences, none_broken }
import ./profiles
import ./similarities { Item, Similarities }
import ./sweeps
import ./violations { total }

// Descending from a start takes most of the time, so only this many are tried for the table alone.
const max_table_starts = 3

// The most promising starts for the table alone, best first, given the order that the sweeps left.
// allow(slow-guard): the work outweighs the check.
pub fn for_table(similarities: Similarities, swept: [Item]) -> List<Counted> {
  require orders.is_order(swept, similarities.size())

  claim result.size > 0
  claim every start in result { has_each_once(start.order, similarities.size()) }

  chained = sweeps.chain(similarities, swept)
  rechained = sweeps.chain(similarities, chained.reversed())
  proof orders.still_each_once(swept, chained, similarities.size())
  proof orders.still_each_once(chained, rechained, similarities.size())
  var found = counted(similarities, [swept, chained, rechained, profiles.linked(similarities)])
  found.sort_by(start => start.count)
  found.truncate(max_table_starts)
  found
}

// Mends an order and its reverse, each in two ways, so that they obey the precedences. Either item
// of a broken precedence may be the misplaced one. And the other direction may fit as well or
// better, even if all of the precedences favor this one. An order that needs no mending is first.
// allow(slow-guard): the work outweighs the check.
pub fn mended(similarities: Similarities, known: Precedences, order: [Item]) -> List<Counted>
    fails Cycle {
  require orders.is_order(order, similarities.size())

  claim if succeeds {
    result.size > 0 and every start in result {
      has_each_once(start.order, similarities.size()) and none_broken(known, start.order)
    }
  }

  claim if fails cycle { precedences.is_cycle(known, cycle.items) }

  mirrored = order.reversed()
  counted(similarities, [
    precedences.enforce(known, order),
    precedences.enforce_by_delay(known, order),
    precedences.enforce(known, mirrored),
    precedences.enforce_by_delay(known, mirrored),
  ])
}

// The rows' own order or its reverse, if one of them obeys the precedences.
pub fn from_rows(similarities: Similarities, known: Precedences) -> Counted? {
  claim (result is not none) == (precedences.all_rise(known) or precedences.all_fall(known))
  claim if result is some(start) {
    has_each_once(start.order, similarities.size())
      and none_broken(known, start.order)
      and start.count == total(similarities, start.order)
      and start.count == total(similarities, range_list(0, similarities.size()))
  }

  var own = orders.as_given(similarities.size())
  proof violations.mirrored_total(similarities, own)
  if not precedences.all_rise(known) {
    if not precedences.all_fall(known) { return none }
    own.reverse()
  }

  count = violations.count(similarities, own)
  Counted { order: own, count }
}

// Each different order, with its count.
// allow(slow-guard): the work outweighs the check.
fn counted(similarities: Similarities, starts: [List<Item>]) -> List<Counted> {
  require every start in starts { orders.is_order(start, similarities.size()) }

  claim result.is_empty() == starts.is_empty()
  claim every start in result { starts.has(start.order) }

  Set.of(starts)
    .keys()
    .map(order => Counted { order, count: violations.count(similarities, order) })
}
