// The search for a good order, in three rounds: by the table alone, with the precedences, and from
// the rows' own order. It's only proved to do as well as the rows' own order.

import ./blocks
import ./descent { Counted }
import ./orders { has_each_once }
import ./precedences { Cycle, Precedences, none_broken }
import ./similarities { Item, Similarities }
import ./starts
import ./sweeps
import ./violations

// The best order that was found, and the runners-up that it beat, any of which may be its rival.
// Those are where the second round's other starts led, and that round's best if the third won.
pub data Outcome { best: List<Item>, runners_up: List<List<Item>> = [] }

// allow(slow-guard): the work outweighs the check.
pub fn run(similarities: Similarities, known: Precedences) -> Outcome fails Cycle {
  require precedences.are_known_in_range(known, similarities.size())

  claim if succeeds {
    result.is_of(similarities.size()) and none_broken(known, result.best)
  }

  claim if succeeds { fits_as_well_as_rows(similarities, known, result.best) }
  claim if fails cycle { precedences.is_cycle(known, cycle.items) }

  // This reports a cycle before any of the slow work.
  _ = precedences.enforce(known, orders.as_given(similarities.size()))

  // The table goes first, since a rough order that's tied down by precedences tends to get stuck.
  unguided = orders.lower_end_first(best_for_table(similarities))
  var outcome = guided(similarities, known, unguided)
  if better_from_rows(similarities, known, outcome.best) is some(better) {
    outcome.runners_up.push(replace(edit outcome.best, better))
  }

  outcome
}

// The first round, which ignores the precedences.
fn best_for_table(similarities: Similarities) -> List<Item> {
  claim has_each_once(result, similarities.size())

  swept = sweeps.repeat(similarities)
  if sweeps.is_perfect(similarities, swept) { return swept }
  chosen = starts.for_table(similarities, swept)
  best_from(similarities, Set(), chosen, chosen[0].count).best
}

// The second round. The precedences first decide what the table leaves open, and then override it
// where they must.
// allow(slow-guard): the work outweighs the check.
fn guided(similarities: Similarities, known: Precedences, take unguided: List<Item>) -> Outcome
    fails Cycle {
  require orders.is_order(unguided, similarities.size())
  require precedences.are_known_in_range(known, similarities.size())

  claim if succeeds {
    result.is_of(similarities.size()) and none_broken(known, result.best)
  }

  claim if fails cycle { precedences.is_cycle(known, cycle.items) }

  if known.is_empty() { return Outcome { best: unguided } }
  aligned = blocks.align(similarities, known, unguided)
  is_obeyed = precedences.are_obeyed(known, aligned)
  if is_obeyed and sweeps.is_perfect(similarities, aligned) { return Outcome { best: aligned } }

  // If the precedences go against the table, no start is a good one, so none is given up.
  chosen = starts.mended(similarities, known, aligned)
  best_from(similarities, known, chosen, if is_obeyed { chosen[0].count } else { none })
}

// The third round searches from the rows' own order or its reverse, if that obeys the precedences
// and fits better than what was found. Otherwise it's a poor start, since rows are often shuffled.
// allow(slow-guard): the work outweighs the check.
fn better_from_rows(similarities: Similarities, known: Precedences, found: [Item]) -> List<Item>? {
  require orders.is_order(found, similarities.size())

  claim fits_as_well_as_rows(similarities, known, result else found)
  claim if result is some(order) {
    has_each_once(order, similarities.size()) and none_broken(known, order)
  }

  if sweeps.is_perfect(similarities, found) { return none }
  own = try starts.from_rows(similarities, known)
  if own.count >= violations.count(similarities, found) { return none }
  descent.descend(similarities, known, own).order
}

// Descends from each start. The best order is the first that has the fewest violations.
// allow(slow-guard): the work outweighs the check.
fn best_from(
  similarities: Similarities,
  known: Precedences,
  chosen: [Counted],
  lead: Int?,
) -> Outcome {
  require chosen.size > 0
  require every start in chosen { orders.is_order(start.order, similarities.size()) }

  claim result.is_of(similarities.size())
  claim if every start in chosen { none_broken(known, start.order) } {
    none_broken(known, result.best)
  }

  var ends = descent.descend_each(similarities, known, chosen, lead)
  at = ends.find_min_by(end => end.count) else panic("there's always a start")
  best = ends.remove(at)
  Outcome { best: best.order, runners_up: ends.map(end => end.order) }
}

// If the rows' own order or its reverse obeys the precedences, this one has no more violations.
pub spec fn fits_as_well_as_rows(
  similarities: Similarities,
  known: Precedences,
  order: [Item],
) -> Bool {
  if precedences.all_rise(known) or precedences.all_fall(known) {
    violations.total(similarities, order)
      <= violations.total(similarities, range_list(0, similarities.size()))
  }
}

// Each of its orders has this many items, once each.
pub spec fn Outcome.is_of(self, size: Int) -> Bool {
  has_each_once(@best, size) and every other in @runners_up { has_each_once(other, size) }
}
