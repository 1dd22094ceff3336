import /tests/model
import /tests/samples { Drawn }

expect best(Similarities.from_rows([]), Set(), []) == []

test "a cycle leaves no order" {
  similarities = Similarities.from_measure(3, (_, _) => 1.0)
  cycle = samples.known(each([(1, 1)], [(0, 1), (1, 2), (2, 0)]))
  expect best(similarities, cycle, [0, 1, 2]) is none
}

test "no order fits better, or as well with more pairs opposed" (
  size: samples.TinySize,
  seed: u32,
) {
  var drawn = samples.draw_arbitrary(size, seed)
  against = samples.shuffled(edit drawn.rng, size)
  Drawn { rows, pairs, .. } = drawn

  found = best(Similarities.from_rows(rows), samples.known(pairs), against) else []
  permitted = model.every_order(size).filter(order => model.obeys(order, pairs))
  expect permitted.has(found)
  expect permitted.map(order => (model.count(rows, order), -model.opposed(against, order))).min()
    == (model.count(rows, found), -model.opposed(against, found))
}
