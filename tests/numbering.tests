// The items of each run rise by number.

import ./model
import ./results { ordered_each_way, runs }
import ./samples { MediumSize, rows_by, rows_of_digits, rows_on_line }

test "twins go by number, whichever way round the order lies" {
  rows = rows_of_digits(["9548", "5915", "4194", "8549"])
  (forward, backward) = (ordered_each_way(rows, [(1, 2)]), ordered_each_way(rows, [(2, 1)]))
  unguided = ordered_each_way(rows)
  expect forward.order == [1, 0, 3, 2] and forward.direction == :known
  expect backward.order == [2, 0, 3, 1] and backward.direction == :known
  expect unguided.order == [1, 0, 3, 2] and unguided.direction == :unknown
  for found in [forward, backward, unguided] {
    expect found.violation_count == 0 and runs(found) == [[0, 3]]
  }
}

test "each of several runs goes by number" {
  rows = rows_on_line([3, 1, 3, 0, 1, 4, 3])
  (forward, backward) = (ordered_each_way(rows, [(3, 5)]), ordered_each_way(rows, [(5, 3)]))
  expect forward.order == [3, 1, 4, 0, 2, 6, 5] and runs(forward) == [[1, 4], [0, 2, 6]]
  expect backward.order == [5, 0, 2, 6, 1, 4, 3] and runs(backward) == [[0, 2, 6], [1, 4]]
  expect forward.violation_count == 0 and backward.violation_count == 0
}

test "a run goes by number in an order with violations" {
  dates = [0, 1, 2, 3, 4, 5, 2]
  rows = rows_by(7, (a, b) => if (a, b) == (1, 5) { 5 } else { 6 - (dates[a] - dates[b]).abs() })
  forward = ordered_each_way(rows, [(0, 5)])
  backward = ordered_each_way(rows, [(5, 0)])
  expect forward.order == [0, 1, 2, 6, 3, 4, 5] and backward.order == [5, 4, 3, 2, 6, 1, 0]
  expect forward.violations().map(triple => (triple.first, triple.middle, triple.last))
    == [(1, 2, 5), (1, 6, 5), (1, 3, 5), (1, 4, 5)]
  for found in [forward, backward] {
    expect found.violation_count == 4 and runs(found) == [[2, 6]]
    expect found.report(0).blame == [0, 4, 1, 1, 1, 4, 1]
  }
}

test "an order with no runs may fall" {
  found = ordered_each_way(rows_on_line([0, 1, 2, 3, 4]), [(4, 0)])
  expect found.order == [4, 3, 2, 1, 0] and found.runs == []
}

test "items that are all alike make one run, if there are two or more" {
  found = ordered_each_way(rows_on_line([0, 0, 0, 0]))
  expect found.order == [0, 1, 2, 3] and runs(found) == [[0, 1, 2, 3]]
  expect ordered_each_way(rows_on_line([0])).runs == []
  expect ordered_each_way(rows_on_line([])).runs == []
}

test "turning a run round can raise the count" {
  rows = rows_of_digits(["0120", "1011", "2102", "0120"])
  found = ordered_each_way(rows)
  expect found.order == [0, 1, 2, 3] and runs(found) == [[0, 1, 2]] and found.violation_count == 1
  expect model.count(rows, [2, 1, 0, 3]) == 4
}

test "a run can hold pairs that the facts order" {
  found = ordered_each_way(rows_on_line([0, 0, 0, 0]), [(0, 2), (0, 3), (1, 3)])
  expect runs(found) == [[0, 1, 2, 3]]
}

test "the search goes on if numbering a run opens the way for a shift or a reversal" {
  shift = rows_of_digits(["01232", "10320", "23022", "32200", "20200"])
  reversal = rows_of_digits(["024112", "200104", "400303", "113013", "100101", "243310"])
  rows = each(shift, reversal)
  found = ordered_each_way(rows)
  expect not model.has_better_move(rows, found.order, [])
  expect not model.has_falling_tie(rows, found.order, [])
}

test "every run rises, whatever the table and the facts" (size: MediumSize, seed: u32) {
  var drawn = samples.draw_each(size, seed)
  pairs = each([], drawn.pairs, samples.unrelated_pairs(edit drawn.rng, size))
  found = ordered_each_way(drawn.rows, pairs)
  expect model.obeys(found.order, pairs) and runs(found).all(items => items.is_sorted())
}
