import /tests/model
import /tests/samples { Drawn }

test "a triple counts once, though its outer pair beats both inner pairs" {
  similarities = Similarities.from_rows(samples.rows_on_line([0, 1, 9]))
  expect count(similarities, [0, 1, 2]) == 0
  expect count(similarities, [0, 2, 1]) == 1
  expect ending_at(similarities, [0, 2, 1], 2) == [Violation { first: 0, middle: 2, last: 1 }]
}

test "a tie is no violation" {
  expect count(Similarities.from_rows(samples.rows_on_line([4, 4, 4])), [2, 0, 1]) == 0
}

test "the count and the triples are the model's" (size: samples.SmallSize, seed: u32) {
  Drawn { rows, order, .. } = samples.draw_arbitrary(size, seed)
  similarities = Similarities.from_rows(rows)

  found = List.filled_by(size, end => ending_at(similarities, order, end)).flatten()
  expect found.map(triple => (triple.first, triple.middle, triple.last)).sorted()
    == model.violations(rows, order)
  expect count(similarities, order) == model.count(rows, order)
}
