// One stray value mustn't fold the order.

import random
import ./chains
import ./model { Pairs }
import ./results { ordered }
import ./samples

// Item i is dated `step` × i, modulo the size.
fn count(size: Size, step: Int, width: Int, stray: (Int, Int), pairs: Pairs = []) -> Int {
  rows = chains.with_stray(List.filled_by(size, item => step * item % size), width, stray)
  ordered(rows, pairs).violation_count
}

test "a chain whose rows are in order fits as well as they do, either way round" {
  expect count(100, 1, 3, (14, 86), each([], [(20, 60)], [(60, 20)])) <= 71
}

test "a narrow chain whose rows are in order fits as well as they do" {
  expect count(30, 1, 2, (6, 21)) <= 14
}

test "a shuffled chain fits as well as its true order" {
  expect count(100, each(3, 7, 11, 13), 3, (14, 86)) <= 71
}

test "no result fits worse than the rows' own order, if that obeys the facts" (seed: u32) {
  set_time_limit(120s)
  var rng = random.new(seed)
  size = 9 + rng.below(22)
  own = List.filled_by(size, item => item)

  // The rows are in a good order, which is hard to find again once a few values are wrong.
  var rows = samples.rows_in_order(edit rng, each(samples.Kind.all), size)
  for _ in 0..1 + rng.below(size) {
    (a, b) = (rng.below(size), rng.below(size))
    rows[a][b] = rows[rng.below(size)][rng.below(size)]
    rows[b][a] = rows[a][b]
  }

  pairs = each([], samples.true_pairs(edit rng, own), samples.true_pairs(edit rng, own.reversed()))
  found = ordered(rows, pairs)
  expect found.violation_count <= model.count(rows, own)
}
