import /tests/chains
import /tests/model
import /tests/samples

expect ranks([5.0, -1.0, 2.0, 5.0, 7.0], 1) == [1, 4, 0, 1, 3]

test "any table gives an order" (size: samples.SmallSize, seed: u32) {
  order = linked(Similarities.from_rows(samples.draw_arbitrary(size, seed).rows))
  expect model.has_each_once(order, size)
}

test "a chain is linked in its true order, even if a stray value makes it a ring" {
  dates = List.filled_by(30, item => 7 * item % 30)
  rows = chains.with_stray(dates, each(3, 4), each((0, 29), (0, 15), (6, 21)))
  found = linked(Similarities.from_rows(rows)).map(item => dates[item])
  expect found.is_sorted() or found.reversed().is_sorted()
}
