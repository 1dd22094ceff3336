// One stray value mustn't fold the order.

import seriation { Similarities, seriate }
import ./model { Pairs }
import ./samples

// Item i is dated `step` × i, modulo the size.
fn count(size: Size, step: Int, width: Int, stray: (Int, Int), pairs: Pairs = []) -> Int {
  rows = samples.chain_with_stray(List.filled_by(size, item => step * item % size), width, stray)
  seriate(Similarities.from_rows(rows), samples.facts(pairs)).violation_count
}

test "a chain whose rows are in order fits as well as they do, either way round" {
  expect count(100, 1, 3, (14, 86), each([], [(20, 60)], [(60, 20)])) <= 71
}

test "a narrow chain whose rows are in order fits as well as they do" {
  expect count(30, 1, 2, (6, 21)) <= 14
}

test "a shuffled chain fits as well as its true order" {
  expect count(100, each(3, 7, 11, 13), 3, (14, 86)) <= 71
}
