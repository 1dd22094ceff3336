import random
import /tests/model
import /tests/samples

expect best(Similarities.from_rows([]), Set(), []) == []

test "a cycle leaves no order" {
  similarities = Similarities.from_measure(3, (_, _) => 1.0)
  cycle = samples.facts(each([(1, 1)], [(0, 1), (1, 2), (2, 0)]))
  expect best(similarities, Set.of(cycle), [0, 1, 2]) is none
}

test "no order fits better, or as well with more pairs opposed" (
  size: samples.TinySize,
  seed: u32,
) {
  var rng = random.new(seed)
  rows = samples.arbitrary_rows(edit rng, size)
  (told, against) = (samples.shuffled(edit rng, size), samples.shuffled(edit rng, size))
  pairs = samples.true_pairs(edit rng, told)

  found = best(Similarities.from_rows(rows), Set.of(samples.facts(pairs)), against) else []
  permitted = model.every_order(size).filter(order => model.obeys(order, pairs))
  expect permitted.has(found)
  expect permitted.map(order => (model.count(rows, order), -model.opposed(against, order))).min()
    == (model.count(rows, found), -model.opposed(against, found))
}
