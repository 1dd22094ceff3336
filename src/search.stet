// The search for a good order. With more than a few items, it's only proved to do as well as the
// rows' own order.

import ./blocks
import ./descent { Counted }
import ./exact
import ./orders { has_each_once }
import ./precedences { Cycle, Precedences, none_broken }
import ./similarities { Item, Similarities }
import ./starts
import ./sweeps
import ./violations

// The best order that was found, and those that other starts led to.
pub data Proposal { best: List<Item>, others: List<List<Item>> = [] }

// allow(slow-guard): the work outweighs the check.
pub fn propose(similarities: Similarities, known: Precedences, exact_limit: exact.Limit) -> Proposal
    fails Cycle {
  require precedences.are_known_in_range(known, similarities.size())

  claim if succeeds {
    result.is_of(similarities.size()) and none_broken(known, result.best)
  }

  claim if succeeds { fits_as_well_as_rows(similarities, known, result.best) }
  claim if succeeds and similarities.size() <= exact_limit {
    exact.has_fewest(similarities, known, result.best)
  }

  claim if fails cycle { precedences.is_cycle(known, cycle.items) }

  // This reports a cycle before any of the slow work.
  _ = precedences.enforce(known, orders.as_given(similarities.size()))

  // The table goes first, since a rough order that's tied down by precedences tends to get stuck.
  unguided = lower_end_first(best_for_table(similarities))
  var proposal = if known.is_empty() {
    Proposal { best: unguided }
  } else {
    guided(similarities, known, unguided)
  }

  if better_from_rows(similarities, known, proposal.best) is some(better) {
    proposal.others.push(replace(edit proposal.best, better))
  }

  if similarities.size() <= exact_limit { make_exact(similarities, known, edit proposal.best) }
  proposal
}

// Searches from the rows' own order or its reverse, if that obeys the precedences and fits better
// than the order that was found. Otherwise it's a poor start, since the rows are often shuffled.
// allow(slow-guard): the work outweighs the check.
fn better_from_rows(similarities: Similarities, known: Precedences, found: [Item]) -> List<Item>? {
  require orders.is_order(found, similarities.size())

  claim fits_as_well_as_rows(similarities, known, result else found)
  claim if result is some(order) {
    has_each_once(order, similarities.size()) and none_broken(known, order)
  }

  if sweeps.is_perfect(similarities, found) { return none }
  own = try starts.from_rows(similarities, known)
  if own.count >= violations.count(similarities, found) { return none }
  descent.descend(similarities, known, own).order
}

// Changes an order of a few items to the nearest of those that have the fewest violations.
// allow(slow-guard): the work outweighs the check.
fn make_exact(similarities: Similarities, known: Precedences, edit order: List<Item>) {
  require orders.is_order(order, similarities.size()), order.size <= exact.limit

  claim has_each_once(order, similarities.size())
  claim if none_broken(known, old order) {
    none_broken(known, order)
      and exact.has_fewest(similarities, known, order)
      and violations.total(similarities, order) <= violations.total(similarities, old order)
  }

  if sweeps.is_perfect(similarities, order) { return }
  if exact.best(similarities, known, order.reversed()) is some(best) {
    proof violations.mirrored_total(similarities, best)
    order = if known.is_empty() { lower_end_first(best) } else { best }
  }
}

fn best_for_table(similarities: Similarities) -> List<Item> {
  claim has_each_once(result, similarities.size())

  swept = sweeps.repeat(similarities)
  if sweeps.is_perfect(similarities, swept) { return swept }
  chosen = starts.for_table(similarities, swept)
  best_from(similarities, Set(), chosen, chosen[0].count).best
}

// Either direction fits the table as well, so this picks the one that a caller can predict.
fn lower_end_first(take order: List<Item>) -> List<Item> {
  claim is_permutation(result, old order)
  claim result == old order or result == (old order).reversed()

  if order.size > 1 and order[0] > order[order.size - 1] { order.reverse() }
  order
}

// allow(slow-guard): the work outweighs the check.
fn guided(similarities: Similarities, known: Precedences, unguided: [Item]) -> Proposal
    fails Cycle {
  require orders.is_order(unguided, similarities.size())
  require precedences.are_known_in_range(known, similarities.size())

  claim if succeeds {
    result.is_of(similarities.size()) and none_broken(known, result.best)
  }

  claim if fails cycle { precedences.is_cycle(known, cycle.items) }

  aligned = blocks.align(similarities, known, unguided)
  is_obeyed = precedences.are_obeyed(known, aligned)
  if is_obeyed and sweeps.is_perfect(similarities, aligned) { return Proposal { best: aligned } }

  // If the precedences go against the table, no start is a good one, so none is given up.
  chosen = starts.mended(similarities, known, aligned)
  best_from(similarities, known, chosen, if is_obeyed { chosen[0].count } else { none })
}

// Improves each starting order. The best result is the first that has the fewest violations.
// allow(slow-guard): the work outweighs the check.
fn best_from(
  similarities: Similarities,
  known: Precedences,
  chosen: [Counted],
  lead: Int?,
) -> Proposal {
  require chosen.size > 0
  require every start in chosen { orders.is_order(start.order, similarities.size()) }

  claim result.is_of(similarities.size())
  claim if every start in chosen { none_broken(known, start.order) } {
    none_broken(known, result.best)
  }

  var results = descent.descend_each(similarities, known, chosen, lead)
  at = results.find_min_by(end => end.count) else panic("there's always a start")
  best = results.remove(at)
  Proposal { best: best.order, others: results.map(end => end.order) }
}

// If the rows' own order or its reverse obeys the precedences, this one has no more violations.
pub spec fn fits_as_well_as_rows(
  similarities: Similarities,
  known: Precedences,
  order: [Item],
) -> Bool {
  if precedences.all_rise(known) or precedences.all_fall(known) {
    violations.total(similarities, order)
      <= violations.total(similarities, range_list(0, similarities.size()))
  }
}

// Each of its orders has this many items, once each.
pub spec fn Proposal.is_of(self, size: Int) -> Bool {
  has_each_once(@best, size) and every other in @others { has_each_once(other, size) }
}
