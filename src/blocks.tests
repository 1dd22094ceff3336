import /tests/model
import /tests/samples

test "blocks are listed from the outside in" {
  // Items 1 and 2 are twins, inside a line that can only run forward or backward.
  similarities = Similarities.from_rows(samples.rows_on_line([0, 5, 5, 9]))
  found = divisions(Reversals.of(similarities, [0, 1, 2, 3]), 4)
  expect found.map(division => division.parts.map(part => (part.start, part.end)))
    == [[(0, 1), (1, 3), (3, 4)], [(1, 2), (2, 3)]]
  expect found.map(division => division.is_free) == [false, true]
}

test "a perfect order is aligned with any other one's facts" (size: samples.SmallSize, seed: u32) {
  var drawn = samples.draw_perfect(size, seed)
  (rows, hidden) = (drawn.rows, drawn.order)
  var other = copy hidden
  for _ in 0..size * size {
    (i, j) = (drawn.rng.below(size + 1), drawn.rng.below(size + 1))
    if model.is_free(rows, other, [], min(i, j), max(i, j)) {
      other = model.turned(other, min(i, j), max(i, j))
    }
  }

  // These facts leave only the other order.
  pairs = List.filled_by(max(size - 1, 0), at => (other[at], other[at + 1]))
  expect align(Similarities.from_rows(rows), samples.known(pairs), hidden) == other
}
