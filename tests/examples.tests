// The order and its undetermined stretches, on small cases. Each runs with the exact answer and
// without it.

import random
import seriation { Cycle, Stretch, UnknownItem, Violation }
import ./model { Pairs }
import ./results { exchanged, ordered_each_way }
import ./samples { rows_by, rows_on_line }

expect ordered_each_way(rows_on_line([])).order == []
expect ordered_each_way(rows_on_line([7])).order == [0]
expect ordered_each_way(rows_on_line([30, 0, 50, 10, 20, 40])).order == [1, 3, 4, 0, 5, 2]
expect ordered_each_way(rows_on_line([7, 9]), [(1, 0)]).order == [1, 0]
expect ordered_each_way(rows_on_line([7, 9]), [(1, 2)]) fails UnknownItem { item: 2 }

test "precedences that form a cycle leave no order" {
  rows = rows_on_line([1, 2, 3])
  expect ordered_each_way(rows, [(0, 1), (1, 2), (2, 0)]) fails Cycle { items: [1, 2, 0] }
}

test "precedences win over the table, and the triples show what that costs" {
  found = ordered_each_way(rows_on_line([0, 1, 2]), [(0, 2), (2, 1)])
  expect found.order == [0, 2, 1] and found.violation_count == 1
  expect found.violations() == [Violation { first: 0, middle: 2, last: 1 }]
  expect found.violations_ending_at(1) == [] and found.violations_ending_at(2) == found.violations()
}

test "one precedence turns the whole order round" {
  rows = rows_on_line([30, 0, 50, 10, 20, 40])
  expect ordered_each_way(rows, [(0, 4)]).order == [2, 5, 0, 4, 3, 1]
}

test "a fact about far items outweighs two about neighbors" {
  found = ordered_each_way(rows_on_line([0, 1, 2, 3, 4, 5, 6, 7]), [(0, 7), (3, 2), (5, 4)])
  expect found.order == [0, 1, 3, 2, 5, 4, 6, 7]
}

// The search doesn't guarantee this, so the seeds are fixed. It's here to notice a weaker search.
test "noisy tables get an order that fits as well as the true one" {
  var rng = random.new(each(0..20))
  points = samples.shuffled(edit rng, 40)
  var rows = rows_on_line(points)
  for b in 0..40 {
    for a in 0..b {
      // Beyond ten places apart there's only noise.
      rows[a][b] = max(rows[a][b], -10.0) + 3.0 * rng.float()
      rows[b][a] = rows[a][b]
    }
  }

  hidden = points.sorted_indexes((a, b) => a < b)
  pairs: Pairs = [(hidden[5], hidden[30]), (hidden[11], hidden[12])]
  found = ordered_each_way(rows, pairs[..each(0, 2)])
  expect found.violation_count <= model.count(rows, hidden)
}

test "items that the table can't tell apart form a run" {
  rows = rows_on_line([0, 5, 5, 5, 9, 12])
  found = ordered_each_way(rows)
  expect found.runs == [Stretch { start: 1, end: 4 }] and found.reversible == []
  expect ordered_each_way(rows, [(1, 2)]).runs == [Stretch { start: 2, end: 4 }]
}

test "groups with nothing in common are reversible, until a precedence orients one" {
  rows = rows_by(6, (a, b) => if a / 3 == b / 3 { 3 - (b - a) } else { 0 })
  found = ordered_each_way(rows)
  expect found.runs == []
  expect found.reversible == [Stretch { start: 0, end: 3 }, Stretch { start: 3, end: 6 }]

  guided = ordered_each_way(rows, [(5, 3)])
  expect guided.order == [0, 1, 2, 5, 4, 3] and guided.reversible == [Stretch { start: 0, end: 3 }]
}

test "groups with nothing in common could trade places, though a precedence orients each" {
  rows = rows_by(10, (a, b) => if (a < 3) == (b < 3) { a - b } else { -99 })
  found = ordered_each_way(rows, [(0, 2), (3, 9)])
  expect found.order == [0, 1, 2, 3, 4, 5, 6, 7, 8, 9] and found.direction == :known
  expect found.runs == [] and found.reversible == []
  expect exchanged(found) == [[3, 4, 5, 6, 7, 8, 9, 0, 1, 2]]
}

test "a line of groups could run the other way, though a precedence orients one" {
  expect exchanged(ordered_each_way(rows_on_line([0, 5, 5, 9]), [(1, 2)])) == [[3, 1, 2, 0]]
}

test "items that are chained by precedences could still be passed by a twin" {
  found = ordered_each_way(rows_on_line([0, 5, 5, 5, 5, 9]), [(0, 1), (1, 2), (2, 3)])
  expect found.runs == [Stretch { start: 3, end: 5 }]
  expect exchanged(found) == [[0, 4, 1, 2, 3, 5]]
}
