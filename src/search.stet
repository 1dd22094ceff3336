// The search for a good order. It's only proved to do as well as the rows' own order.

import parallel
import ./blocks
import ./insertions
import ./orders { has_each_once }
import ./precedences { Cycle, Precedences, none_broken }
import ./profiles
import ./reversals
import ./similarities { Item, Similarities }
import ./swaps
import ./sweeps
import ./violations

// Most insertions are short, and a pass that looks only this far costs much less than a full one.
const short_reach = 16

// Improving a start takes most of the time, so only this many are tried for the table alone.
const start_limit = 3

// The best order that was found, and those that other starts led to.
pub data Proposal { best: List<Item>, others: List<List<Item>> = [] }

// An order, and how many violations it has.
data Counted { order: List<Item>, count: Int }

// allow(slow-guard): the work outweighs the check.
pub fn propose(similarities: Similarities, known: Precedences) -> Proposal fails Cycle {
  require precedences.are_known_in_range(known, similarities.size())

  claim if succeeds {
    result.is_of(similarities.size()) and none_broken(known, result.best)
  }

  claim if succeeds { fits_as_well_as_rows(similarities, known, result.best) }
  claim if fails cycle { precedences.is_cycle(known, cycle.items) }

  // This reports a cycle before any of the slow work.
  _ = precedences.enforce(known, orders.as_given(similarities.size()))

  // The table goes first, since a rough order that's tied down by precedences tends to get stuck.
  unguided = lower_end_first(best_for_table(similarities))
  var proposal = if known.is_empty() {
    Proposal { best: unguided }
  } else {
    guided(similarities, known, unguided)
  }

  if better_from_rows(similarities, known, proposal.best) is some(better) {
    proposal.others.push(replace(edit proposal.best, better))
  }

  // Numbering can hide a rival that's easy to reach from the order as it was.
  unnumbered = copy proposal.best
  number_runs(similarities, known, edit proposal.best)
  if proposal.best != unnumbered { proposal.others += [unnumbered.reversed(), unnumbered] }
  proposal
}

// Searches from the rows' own order or its reverse, if that obeys the precedences and fits better
// than the order that was found. Otherwise it's a poor start, since the rows are often shuffled.
// allow(slow-guard): the work outweighs the check.
fn better_from_rows(similarities: Similarities, known: Precedences, found: [Item]) -> List<Item>? {
  require orders.is_order(found, similarities.size())

  claim fits_as_well_as_rows(similarities, known, result else found)
  claim if result is some(order) {
    has_each_once(order, similarities.size()) and none_broken(known, order)
  }

  if sweeps.is_perfect(similarities, found) { return none }
  var own = orders.as_given(found.size)
  prove own == range_list(0, found.size)
  proof violations.mirrored_total(similarities, own)
  if not precedences.all_rise(known) {
    if not precedences.all_fall(known) { return none }
    own.reverse()
  }

  if violations.count(similarities, own) >= violations.count(similarities, found) { return none }
  improved(similarities, known, own)
}

// Puts the items of each run in number order. With violations, that can open the way for a local
// move, so the search goes on from there.
// allow(slow-guard): the work outweighs the check.
fn number_runs(similarities: Similarities, known: Precedences, edit order: List<Item>) {
  require orders.is_order(order, similarities.size())

  claim has_each_once(order, similarities.size())
  claim if none_broken(known, old order) { none_broken(known, order) }
  claim violations.total(similarities, order) <= violations.total(similarities, old order)
  claim terminates

  before = copy order
  swaps.settle(similarities, known, edit order)
  if order == before { return }
  while improve(similarities, known, edit order) {
    decreases violations.total(similarities, order)

    swaps.settle(similarities, known, edit order)
  }
}

fn best_for_table(similarities: Similarities) -> List<Item> {
  claim has_each_once(result, similarities.size())

  swept = sweeps.repeat(similarities)
  if sweeps.is_perfect(similarities, swept) { return swept }

  chained = sweeps.chain(similarities, swept)
  rechained = sweeps.chain(similarities, chained.reversed())
  proof orders.still_each_once(swept, chained, similarities.size())
  proof orders.still_each_once(chained, rechained, similarities.size())
  starts = counted(similarities, [swept, chained, rechained, profiles.linked(similarities)])
  best_from(
    similarities,
    Set(),
    starts.sorted_by(start => start.count).first_items(start_limit),
  ).best
}

// Either direction fits the table as well, so this picks the one that a caller can predict.
fn lower_end_first(take order: List<Item>) -> List<Item> {
  claim is_permutation(result, old order)

  if order.size > 1 and order[0] > order[order.size - 1] { order.reverse() }
  order
}

// allow(slow-guard): the work outweighs the check.
fn guided(similarities: Similarities, known: Precedences, unguided: [Item]) -> Proposal
    fails Cycle {
  require orders.is_order(unguided, similarities.size())
  require precedences.are_known_in_range(known, similarities.size())

  claim if succeeds {
    result.is_of(similarities.size()) and none_broken(known, result.best)
  }

  claim if fails cycle { precedences.is_cycle(known, cycle.items) }

  aligned = blocks.align(similarities, known, unguided)
  pulled_forward = precedences.enforce(known, aligned)
  if pulled_forward == aligned and sweeps.is_perfect(similarities, aligned) {
    return Proposal { best: aligned }
  }

  // Either item of a broken precedence may be the misplaced one. And the other direction may fit as
  // well or better, even if all of the precedences favor this one.
  mirrored = aligned.reversed()
  starts = counted(similarities, [
    pulled_forward,
    precedences.enforce_by_delay(known, aligned),
    precedences.enforce(known, mirrored),
    precedences.enforce_by_delay(known, mirrored),
  ])

  best_from(similarities, known, starts)
}

// Each different order, with its count.
// allow(slow-guard): the work outweighs the check.
fn counted(similarities: Similarities, starts: [List<Item>]) -> List<Counted> {
  require every start in starts { orders.is_order(start, similarities.size()) }

  claim result.is_empty() == starts.is_empty()
  claim every start in result { starts.has(start.order) }

  Set.of(starts)
    .keys()
    .map(order => Counted { order, count: violations.count(similarities, order) })
}

// Improves each starting order. The best result is the first that has the fewest violations.
// allow(slow-guard): the work outweighs the check.
fn best_from(similarities: Similarities, known: Precedences, starts: [Counted]) -> Proposal {
  require starts.size > 0
  require every start in starts { orders.is_order(start.order, similarities.size()) }

  claim result.is_of(similarities.size())
  claim if every start in starts { none_broken(known, start.order) } {
    none_broken(known, result.best)
  }

  var results = each_improved(similarities, known, starts.map(start => start.order))
  at = results.find_min_by(order => violations.count(similarities, order))
    else panic("there's always a start")
  best = results.remove(at)
  Proposal { best, others: results }
}

// This is apart from `best_from`, since a parallel loop is easier to prove by itself.
// allow(slow-guard): the work outweighs the check.
fn each_improved(
  similarities: Similarities,
  known: Precedences,
  starts: [List<Item>],
) -> List<List<Item>> {
  require every start in starts { orders.is_order(start, similarities.size()) }

  claim result.size == starts.size
  claim every order in result { has_each_once(order, similarities.size()) }
  claim every at, order in result {
    if none_broken(known, starts[at]) { none_broken(known, order) }
  }

  // This is what each pass requires.
  prove every at in 0..starts.size { orders.is_order(starts[at], similarities.size()) }
  parallel.map(starts, start => improved(similarities, known, start))
}

// Makes permitted local moves until none lowers the count.
// allow(slow-guard): the work outweighs the check.
fn improved(similarities: Similarities, known: Precedences, take order: List<Item>) -> List<Item> {
  require orders.is_order(order, similarities.size())

  claim has_each_once(result, similarities.size())
  claim if none_broken(known, old order) { none_broken(known, result) }
  claim violations.total(similarities, result) <= violations.total(similarities, old order)
  claim terminates

  while improve(similarities, known, edit order) {
    // The moves only rearrange the items, and each pass but the last lowers the count.
    invariant has_each_once(order, similarities.size())
    decreases violations.total(similarities, order)
  }

  order
}

// Makes a pass of the cheapest kind of move that lowers the count. Returns false if there's none.
// allow(slow-guard): the work outweighs the check.
fn improve(similarities: Similarities, known: Precedences, edit order: List<Item>) -> Bool {
  require orders.is_order(order, similarities.size())

  claim has_each_once(order, similarities.size())
  claim if none_broken(known, old order) { none_broken(known, order) }
  claim violations.total(similarities, order) <= violations.total(similarities, old order)
  claim result
    == (violations.total(similarities, order) < violations.total(similarities, old order))

  if sweeps.is_perfect(similarities, order) { return false }
  insertions.improve(similarities, known, edit order, short_reach) < 0
    or insertions.improve(similarities, known, edit order, order.size) < 0
    or reversals.improve(similarities, known, edit order) < 0
}

// If the rows' own order or its reverse obeys the precedences, this one has no more violations.
pub spec fn fits_as_well_as_rows(
  similarities: Similarities,
  known: Precedences,
  order: [Item],
) -> Bool {
  if precedences.all_rise(known) or precedences.all_fall(known) {
    violations.total(similarities, order)
      <= violations.total(similarities, range_list(0, similarities.size()))
  }
}

// Each of its orders has this many items, once each.
pub spec fn Proposal.is_of(self, size: Int) -> Bool {
  has_each_once(@best, size) and every other in @others { has_each_once(other, size) }
}
