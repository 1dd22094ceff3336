import /tests/model
import /tests/samples { Drawn }

test "a sweep goes nearest first, and later items break the ties" {
  similarities = Similarities.from_rows(samples.rows_on_line([0, -5, 5, 1, 5]))
  expect sweep(similarities, [0, 1, 4, 2, 3]) == [0, 3, 4, 2, 1]
}

test "the sweeps find a perfect order if one exists" (size: samples.MediumSize, seed: u32) {
  rows = samples.draw_perfect(size, seed).rows
  order = repeat(Similarities.from_rows(rows))
  expect model.has_each_once(order, size) and model.count(rows, order) == 0
}

test "an order is perfect just when it has no violations" (size: samples.SmallSize, seed: u32) {
  Drawn { rows, order, .. } = samples.draw_arbitrary(size, seed)
  expect is_perfect(Similarities.from_rows(rows), order) == (model.count(rows, order) == 0)
}

test "a chain goes on from the latest item" {
  similarities = Similarities.from_rows(samples.rows_on_line([0, -3, 2, 4]))
  expect chain(similarities, [0, 1, 2, 3]) == [0, 2, 3, 1]
}

// Tanigawa's family of tables, from Laurent and Seminaroti's paper, with its rows in a perfect
// order.
fn slowest_rows(size: Size) -> model.Rows {
  last = size - 1
  var rows = List.filled(size, List.filled(size, 0.0))
  for a in 0..last {
    for b in a + 1..size {
      rows[a][b] = if a == 0 {
        if b == last { 0.0 } else { 1.0 }
      } else if b == last {
        if a == 1 { 1.0 } else { 2.0 }
      } else {
        rows[a - 1][b + 1] + 1.0
      }

      rows[b][a] = rows[a][b]
    }
  }

  rows
}

test "the sweeps go on for as long as the slowest tables need" {
  size = each(5..16)
  hidden = [0] + List.filled_by(size - 1, at => size - 1 - at)
  rows = samples.relabeled(slowest_rows(size), hidden)
  similarities = Similarities.from_rows(rows)

  var order = orders.as_given(size), needed = 0
  while model.count(rows, order) > 0 and needed < size {
    order = sweep(similarities, order.reversed())
    needed += 1
  }

  expect needed == size - 1
  expect repeat(similarities) == order
}
