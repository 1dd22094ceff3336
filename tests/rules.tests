// The rules of NOTES.md, on generated input.

import random
import seriation { Similarities, seriate }
import ./model
import ./samples { MediumSize, SmallSize }

test "the result agrees with the model on any table" (size: SmallSize, seed: u32) {
  var rng = random.new(seed)
  rows = samples.arbitrary_rows(edit rng, size)
  hidden = samples.shuffled(edit rng, size)
  pairs = samples.true_pairs(edit rng, hidden)

  found = seriate(Similarities.from_rows(rows), samples.facts(pairs))
  expect model.has_each_once(found.order, size) and model.obeys(found.order, pairs)
  expect found.violation_count == model.count(rows, found.order)
  expect found.violations().map(triple => (triple.first, triple.middle, triple.last)).sorted()
    == model.violations(rows, found.order)
  expect not model.has_better_swap(rows, found.order, pairs)
  expect (found.direction is :unknown) == pairs.is_empty()
}

test "a perfect order is found if the precedences allow one" (size: MediumSize, seed: u32) {
  var rng = random.new(seed)
  hidden = samples.shuffled(edit rng, size)
  rows = samples.perfect_rows(edit rng, hidden)
  pairs = samples.true_pairs(edit rng, hidden)

  similarities = Similarities.from_rows(rows)
  expect model.count(rows, seriate(similarities).order) == 0
  guided = seriate(similarities, samples.facts(pairs))
  expect model.count(rows, guided.order) == 0 and model.obeys(guided.order, pairs)
}
