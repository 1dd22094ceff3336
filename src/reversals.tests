import /tests/model
import /tests/samples { Drawn }

test "an order that doubles back is unfolded" {
  similarities = Similarities.from_rows(samples.rows_on_line([0, 1, 2, 3, 4, 5, 6, 7]))
  var order: List<Item> = [0, 1, 2, 7, 6, 5, 4, 3]
  expect improve(similarities, samples.known([(0, 1)]), edit order) < 0
  expect order == [0, 1, 2, 3, 4, 5, 6, 7]
}

test "each reversal's change and permission are the model's" (size: samples.SmallSize, seed: u32) {
  Drawn { rows, order, pairs, .. } = samples.draw_arbitrary(size, seed)
  reversals = Reversals.of(Similarities.from_rows(rows), order)
  stretches = permitted(samples.known(pairs), order)
  before = model.count(rows, order)
  for start in 0..size {
    for end in start + 2..=size {
      turned = model.turned(order, start, end)
      expect reversals.change(start, end) == model.count(rows, turned) - before
      expect stretches.has(Stretch { start, end }) == model.obeys(turned, pairs)
    }
  }
}

test "reversals gain what they report" (size: samples.SmallSize, seed: u32) {
  Drawn { rows, order: start, pairs, .. } = samples.draw_arbitrary(size, seed)
  var order = copy start
  before = model.count(rows, order)
  change = improve(Similarities.from_rows(rows), samples.known(pairs), edit order)
  expect change <= 0 and model.count(rows, order) == before + change
  expect model.has_each_once(order, size) and model.obeys(order, pairs)
}
