import /tests/model
import /tests/samples { Drawn }

test "a swap that would help isn't made against a precedence" {
  similarities = Similarities.from_rows(samples.rows_on_line([0, 1, 2, 3, 4, 5]))
  var order: List<Item> = [0, 1, 3, 2, 4, 5]
  settle(similarities, samples.known([(3, 2)]), edit order)
  expect order == [0, 1, 3, 2, 4, 5]
  settle(similarities, Set(), edit order)
  expect order == [0, 1, 2, 3, 4, 5]
}

test "settling leaves no permitted swap that helps" (size: samples.SmallSize, seed: u32) {
  Drawn { rows, order: start, pairs, .. } = samples.draw_arbitrary(size, seed)
  var order = copy start
  settle(Similarities.from_rows(rows), samples.known(pairs), edit order)
  expect model.has_each_once(order, size) and model.obeys(order, pairs)
  expect not model.has_better_swap(rows, order, pairs)
  expect not model.has_falling_tie(rows, order, pairs)
}

test "settling only changes an order that needs it" (size: samples.TinySize, seed: u32) {
  Drawn { rows, pairs, .. } = samples.draw_arbitrary(size, seed)
  similarities = Similarities.from_rows(rows)
  for given in model.every_order(size).filter(order => model.obeys(order, pairs)) {
    var order = copy given
    settle(similarities, samples.known(pairs), edit order)
    expect model.count(rows, order) <= model.count(rows, given)
    expect (order != given)
      == (model.has_better_swap(rows, given, pairs) or model.has_falling_tie(rows, given, pairs))
  }
}

test "a run isn't sorted past a precedence between two items that weren't neighbors" {
  var order: List<Item> = [2, 1, 0]
  settle(Similarities.from_measure(3, (_, _) => 1.0), samples.known([(2, 0)]), edit order)
  expect order == [1, 2, 0]
}

test "another order fits equally just when the model says so" (size: samples.TinySize, seed: u32) {
  var drawn = samples.draw_arbitrary(size, seed)
  other = samples.shuffled(edit drawn.rng, size)
  Drawn { rows, order, pairs, .. } = drawn
  expect fits_equally(Similarities.from_rows(rows), samples.known(pairs), order, other)
    == (model.obeys(other, pairs) and model.count(rows, other) == model.count(rows, order))
}
