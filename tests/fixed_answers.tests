// Answers through the public interface, down to which of several faults or equally good orders a
// caller gets. A change that's only meant to tidy the code or speed it up has to keep them.

import seriation { Similarities, Stretch, UnknownItem, WeakJoint, seriate }
import ./model { Pairs }
import ./results { exchanged, joints, ordered }
import ./samples { rows_by, rows_of_digits }

fn bounds(stretches: [Stretch]) -> Text {
  stretches.map(stretch => "{stretch.start}..{stretch.end}").join(", ")
}

test "the first unknown item is reported, and not the cycle" {
  pairs: Pairs = [(0, 1), (1, 0), (2, 7), (5, 0)]
  rows = rows_of_digits(["000", "000", "000"])
  expect ordered(rows, pairs) fails UnknownItem { item: 7 }
  expect ordered(rows, pairs.reversed()) fails UnknownItem { item: 5 }
}

test "a table with two faults is refused for the first" {
  var rows = rows_of_digits(["010", "201", "110"])
  rows[0][2] = 0.0 / 0.0
  expect Similarities.from_rows(rows) fails :not_symmetric(0, 1)
  rows[1][0] = 1.0
  expect Similarities.from_rows(rows) fails :not_a_number(0, 2)
}

test "an outer exchange is listed before an inner one" {
  rows = rows_of_digits(["055100", "509500", "590500", "155000", "000003", "000030"])
  found = ordered(rows, [(1, 2), (4, 5)])
  expect found.order == [0, 1, 2, 3, 4, 5] and found.violation_count == 0
  expect found.runs == [] and found.reversible == [] and found.direction == :ambiguous
  expect bounds(found.exchanges.map(exchange => exchange.stretch)) == "0..6, 0..4"
  expect exchanged(found) == [[4, 5, 0, 1, 2, 3], [3, 1, 2, 0, 4, 5]]
}

test "three unrelated groups can turn and trade for free, though no item can move alone" {
  found = ordered(rows_by(9, (a, b) => if a / 3 == b / 3 { 3 - (b - a) } else { 0 }))
  expect found.order == [0, 1, 2, 3, 4, 5, 6, 7, 8]
  expect found.violation_count == 0 and found.runs == []
  expect bounds(found.reversible) == "0..3, 0..6, 3..6, 3..9, 6..9"

  report = found.report(0)
  for at, range in report.ranges { expect range.lowest == at and range.highest == at }
  expect joints(report)
    == "3 front at 0, 3 back at 0, 3 trade at 0, 6 front at 0, 6 back at 0, 6 trade at 0"
}

test "the rows' own order is kept if no other start reaches one as good" {
  rows = rows_of_digits([
    "021112010", "202110210", "120222102", "112022200", "112202112", "202220221", "021212022",
    "110012201", "002021210",
  ])

  (forward, backward) = (ordered(rows), ordered(rows, [(8, 0)]))
  expect forward.order == [0, 1, 2, 3, 4, 5, 6, 7, 8]
  expect forward.violation_count == 23 and forward.runs == []
  expect backward.order == [8, 7, 6, 5, 4, 3, 2, 1, 0]
  expect backward.violation_count == 23 and backward.direction == :known
}

test "above 8 items, a weak joint can give a better order" {
  rows = rows_of_digits([
    "001101101", "001110101", "110011000", "110000001", "011000111", "101000010", "110010010",
    "000011101", "110110010",
  ])

  found = ordered(rows, [(0, 5), (4, 3), (1, 7)])
  expect found.order == [0, 5, 2, 6, 1, 4, 7, 8, 3] and found.violation_count == 24

  trade = WeakJoint { gap: 3, kind: :trade, cost: -2 }
  expect found.report(0).weak_joints == [trade]
  expect trade.applied_to(found.order) == [6, 1, 4, 7, 8, 3, 0, 5, 2]
}

test "similarities may be infinite or negative" {
  similarities = Similarities.from_measure(4, (a, b) => match (a, b) {
    (0, 2) => F64.infinity()
    (2, 3) => -5.0
    else => -F64.infinity()
  })

  found = seriate(similarities, samples.facts([(0, 3)]))
  expect found.order == [1, 0, 2, 3] and found.violation_count == 0 and found.direction == :known
  expect exchanged(found) == [[0, 2, 3, 1]]

  report = found.report(0)
  expect report.groups == [[1], [0, 2, 3]]
  expect report.ranges[1].lowest == 0 and report.ranges[1].highest == 3
}
