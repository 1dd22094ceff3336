// The steps from a table to a result. What they achieve is claimed of `seriate`.

part of seriation

import ./numbering
import ./search
import ./sweeps
import ./ties

// A table of up to `max_exact_items` items gets an exact answer. The tests lower that, so that they
// can compare what a larger table gets with every other order.
internal inline fn seriate_with(
  similarities: Similarities,
  facts: [Precedence],
  max_exact_items: exact.Limit,
) -> Seriation fails UnknownItem | Cycle {
  known = precedences.checked(facts, similarities.size())
  is_exact = similarities.size() <= max_exact_items

  // Find a good order, or for a few items the best.
  outcome = search.run(similarities, known)
  var order = copy outcome.best
  if is_exact { exact.make_best(similarities, known, edit order) }

  // Put tied neighbors in number order. Nothing changes the order after this.
  unnumbered = copy order
  numbering.number_runs(similarities, known, edit order)

  // Say how well it fits, and what it leaves undetermined.
  violation_count = if sweeps.is_perfect(similarities, order) {
    0
  } else {
    violations.count(similarities, order)
  }

  changes = reversals.Reversals.of(similarities, order)
  runs = swaps.free_runs(similarities, known, order)
  reversible = ties.reversible_stretches(similarities, known, order, changes, runs)
  free = ties.free_exchanges(similarities, known, order, changes, runs, reversible)

  // Judge its direction, by looking for a rival.
  found_direction = if is_exact {
    direction.exactly(similarities, known, order)
  } else {
    var candidates = direction.rivals_among(order, reversible, free) + outcome.runners_up

    // Numbering can hide a rival that's easy to reach from the order as it was.
    proof orders.still_each_once(unnumbered, unnumbered.reversed(), order.size)
    if order != unnumbered { candidates += [unnumbered.reversed(), unnumbered] }
    direction.of(similarities, known, order, violation_count, changes, candidates)
  }

  proof violations.mirrored_total(similarities, order)
  proof violations.mirrored_total(similarities, range_list(0, order.size))
  proof reversible_is_neutral(similarities, facts, known, order)
  proof obeying_breaks_none(facts, known, order.size)
  Seriation {
    order,
    direction: found_direction,
    violation_count,
    runs,
    reversible,
    exchanges: free,
    similarities,
    known,
  }
}
