import random
import /tests/model
import /tests/samples

test "a sweep goes nearest first, and later items break the ties" {
  similarities = Similarities.from_rows(samples.rows_on_line([0, -5, 5, 1, 5]))
  expect sweep(similarities, [0, 1, 4, 2, 3]) == [0, 3, 4, 2, 1]
}

test "the sweeps find a perfect order if one exists" (size: samples.MediumSize, seed: u32) {
  var rng = random.new(seed)
  hidden = samples.shuffled(edit rng, size)
  rows = samples.perfect_rows(edit rng, hidden)
  order = repeat(Similarities.from_rows(rows))
  expect model.has_each_once(order, size) and model.count(rows, order) == 0
}

test "an order is perfect just when it has no violations" (size: samples.SmallSize, seed: u32) {
  var rng = random.new(seed)
  rows = samples.arbitrary_rows(edit rng, size)
  order = samples.shuffled(edit rng, size)
  expect is_perfect(Similarities.from_rows(rows), order) == (model.count(rows, order) == 0)
}

test "a chain goes on from the latest item" {
  similarities = Similarities.from_rows(samples.rows_on_line([0, -3, 2, 4]))
  expect chain(similarities, [0, 1, 2, 3]) == [0, 2, 3, 1]
}
