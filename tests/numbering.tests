// The items of each run rise by number.

import random
import seriation { Seriation, Similarities }
import ./model { Pairs, Rows }
import ./samples { MediumSize, seriate_each_way }

fn runs(found: Seriation) -> List<List<Int>> {
  found.runs.map(run => copy found.order[run.start..run.end])
}

// Two items' similarity is `most`, less the difference of their dates.
fn dated(dates: [Int], most: Int, pairs: Pairs = []) -> Seriation {
  similarities =
    Similarities.from_measure(dates.size, (a, b) => F64(most - (dates[a] - dates[b]).abs()))
  seriate_each_way(similarities, samples.facts(pairs))
}

fn readme_table(pairs: Pairs) -> Seriation {
  similarities = Similarities.from_rows([
    [9.0, 5.0, 4.0, 8.0],
    [5.0, 9.0, 1.0, 5.0],
    [4.0, 1.0, 9.0, 4.0],
    [8.0, 5.0, 4.0, 9.0],
  ])

  seriate_each_way(similarities, samples.facts(pairs))
}

test "twins go by number, whichever way round the order lies" {
  (forward, backward, unguided) = (readme_table([(1, 2)]), readme_table([(2, 1)]), readme_table([]))
  expect forward.order == [1, 0, 3, 2] and forward.direction == :known
  expect backward.order == [2, 0, 3, 1] and backward.direction == :known
  expect unguided.order == [1, 0, 3, 2] and unguided.direction == :unknown
  for found in [forward, backward, unguided] {
    expect found.violation_count == 0 and runs(found) == [[0, 3]]
  }
}

test "each of several runs goes by number" {
  dates = [3, 1, 3, 0, 1, 4, 3]
  (forward, backward) = (dated(dates, 9, [(3, 5)]), dated(dates, 9, [(5, 3)]))
  expect forward.order == [3, 1, 4, 0, 2, 6, 5] and runs(forward) == [[1, 4], [0, 2, 6]]
  expect backward.order == [5, 0, 2, 6, 1, 4, 3] and runs(backward) == [[0, 2, 6], [1, 4]]
  expect forward.violation_count == 0 and backward.violation_count == 0
}

test "a run goes by number in an order with violations" {
  dates = [0, 1, 2, 3, 4, 5, 2]
  similarities = Similarities.from_measure(7, (a, b) => {
    if (a, b) == (1, 5) { 5.0 } else { F64(6 - (dates[a] - dates[b]).abs()) }
  })

  forward = seriate_each_way(similarities, samples.facts([(0, 5)]))
  backward = seriate_each_way(similarities, samples.facts([(5, 0)]))
  expect forward.order == [0, 1, 2, 6, 3, 4, 5] and backward.order == [5, 4, 3, 2, 6, 1, 0]
  expect forward.violations().map(triple => (triple.first, triple.middle, triple.last))
    == [(1, 2, 5), (1, 6, 5), (1, 3, 5), (1, 4, 5)]
  for found in [forward, backward] {
    expect found.violation_count == 4 and runs(found) == [[2, 6]]
    expect found.report(0).blame == [0, 4, 1, 1, 1, 4, 1]
  }
}

test "an order with no runs may fall" {
  found = dated([0, 1, 2, 3, 4], 5, [(4, 0)])
  expect found.order == [4, 3, 2, 1, 0] and found.runs == []
}

test "items that are all alike make one run, if there are two or more" {
  found = dated([0, 0, 0, 0], 7)
  expect found.order == [0, 1, 2, 3] and runs(found) == [[0, 1, 2, 3]]
  expect dated([0], 7).runs == [] and dated([], 7).runs == []
}

test "turning a run round can raise the count" {
  rows = samples.rows_of_digits(["0120", "1011", "2102", "0120"])
  found = seriate_each_way(Similarities.from_rows(rows))
  expect found.order == [0, 1, 2, 3] and runs(found) == [[0, 1, 2]] and found.violation_count == 1
  expect model.count(rows, [2, 1, 0, 3]) == 4
}

test "a run can hold pairs that the facts order" {
  expect runs(dated([0, 0, 0, 0], 7, [(0, 2), (0, 3), (1, 3)])) == [[0, 1, 2, 3]]
}

fn as_rows(values: [List<Int>]) -> Rows { values.map(row => row.map(value => F64(value))) }

test "the search goes on if numbering a run opens the way for a shift or a reversal" {
  shift: List<List<Int>> = [
    [0, 1, 2, 3, 2],
    [1, 0, 3, 2, 0],
    [2, 3, 0, 2, 2],
    [3, 2, 2, 0, 0],
    [2, 0, 2, 0, 0],
  ]
  reversal: List<List<Int>> = [
    [0, 2, 4, 1, 1, 2],
    [2, 0, 0, 1, 0, 4],
    [4, 0, 0, 3, 0, 3],
    [1, 1, 3, 0, 1, 3],
    [1, 0, 0, 1, 0, 1],
    [2, 4, 3, 3, 1, 0],
  ]
  rows = as_rows(each(shift, reversal))
  found = seriate_each_way(Similarities.from_rows(rows))
  expect not model.has_better_move(rows, found.order, [])
  expect not model.has_falling_tie(rows, found.order, [])
}

test "every run rises, whatever the table and the facts" (size: MediumSize, seed: u32) {
  var rng = random.new(seed)
  (hidden, told) = (samples.shuffled(edit rng, size), samples.shuffled(edit rng, size))
  rows = each(samples.perfect_rows(edit rng, hidden), samples.arbitrary_rows(edit rng, size))
  pairs = each([], samples.true_pairs(edit rng, hidden), samples.true_pairs(edit rng, told))

  found = seriate_each_way(Similarities.from_rows(rows), samples.facts(pairs))
  expect model.obeys(found.order, pairs) and runs(found).all(items => items.is_sorted())
}
