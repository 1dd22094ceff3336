// Drives the local moves, from a starting order down to one that none of them improves.

import parallel
import ./insertions
import ./orders { has_each_once }
import ./precedences { Precedences, none_broken }
import ./reversals
import ./similarities { Item, Similarities }
import ./sweeps
import ./violations { total }

// Most insertions are short, and a pass that looks only this far costs much less than a full one.
const short_reach = 16

// How much effort goes into a start while it's behind. That's one full pass on a large table, and
// on a small one it's as many as it's likely to need.
const patience = 512

// An order, and how many violations it has.
pub data Counted { order: List<Item>, count: Int }

// What a pass of local moves added to the count, and about how many places it tried for each item.
pub data Pass { change: Int, effort: Size }

// Descends from all of the starts at once.
// allow(slow-guard): the work outweighs the check.
pub fn descend_each(
  similarities: Similarities,
  known: Precedences,
  starts: [Counted],
  lead: Int?,
) -> List<Counted> {
  require every start in starts { orders.is_order(start.order, similarities.size()) }

  claim result.size == starts.size
  claim every end in result { has_each_once(end.order, similarities.size()) }
  claim every at, end in result {
    if none_broken(known, starts[at].order) { none_broken(known, end.order) }
  }

  // This is what each descent requires.
  prove every at in 0..starts.size { orders.is_order(starts[at].order, similarities.size()) }
  parallel.map(starts, start => descend(similarities, known, start, lead))
}

// Makes passes until none lowers the count. Given a `lead`, which is a count that another start
// already has, it gives up if it's slow to get down to that. A sparse table that's folded can take
// a pass for each item, as the fold creeps along one place at a time.
// allow(slow-guard): the work outweighs the check.
pub fn descend(
  similarities: Similarities,
  known: Precedences,
  start: Counted,
  lead: Int? = none,
) -> Counted {
  require orders.is_order(start.order, similarities.size())

  claim has_each_once(result.order, similarities.size())
  claim if none_broken(known, start.order) { none_broken(known, result.order) }
  claim total(similarities, result.order) <= total(similarities, start.order)
  claim terminates

  var order = copy start.order, count = start.count, effort = 0
  while count > 0 and effort < patience {
    // The moves only rearrange the items, and each pass but the last lowers the count.
    invariant has_each_once(order, similarities.size())
    decreases count

    pass = make_pass(similarities, known, edit order)
    if pass.change == 0 { break }
    count += pass.change
    if lead is some(leading) and count > leading { effort += pass.effort }
  }

  Counted { order, count }
}

// Makes a pass of the cheapest kind of move that lowers the count. The change is 0 if there's none.
// allow(slow-guard): the work outweighs the check.
pub fn make_pass(similarities: Similarities, known: Precedences, edit order: List<Item>) -> Pass {
  require orders.is_order(order, similarities.size())

  claim has_each_once(order, similarities.size())
  claim if none_broken(known, old order) { none_broken(known, order) }
  claim result.change < 0 or (result.change == 0 and order == old order)
  claim total(similarities, order) == total(similarities, old order) + result.change

  if sweeps.is_perfect(similarities, order) { return Pass { change: 0, effort: 0 } }

  // On a small table, a short pass costs nearly as much as a full one.
  if order.size > 3 * short_reach {
    near = insertions.improve(similarities, known, edit order, short_reach)
    if near < 0 { return Pass { change: near, effort: 2 * short_reach } }
  }

  far = insertions.improve(similarities, known, edit order, order.size)
  if far < 0 { return Pass { change: far, effort: order.size } }
  Pass { change: reversals.improve(similarities, known, edit order), effort: 2 * order.size }
}
