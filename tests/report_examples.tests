// Reports on small cases, worked out by hand.

import /seriation {
  NegativeAllowance, Report, Seriation, Similarities, WeakJoint, seriate, seriate_with,
}
import ./model { Pairs }
import ./samples

// Each entry is two items, the lower first, and their similarity. Every other pair has `rest`.
fn from_entries(
  size: Size,
  entries: [(Int, Int, Int)],
  pairs: Pairs = [],
  rest: Int = 0,
) -> Seriation {
  similarities = Similarities.from_measure(size, (a, b) => {
    F64(entries.first_where(entry => entry.0 == a and entry.1 == b).map(entry => entry.2) else rest)
  })

  seriate(similarities, samples.facts(pairs))
}

fn five_in_line(pairs: Pairs = []) -> Seriation {
  seriate(Similarities.from_measure(5, (a, b) => F64(5 - (b - a))), samples.facts(pairs))
}

fn ranges(report: Report) -> Text {
  report.ranges.map(range => "{range.lowest}-{range.highest}").join(", ")
}

fn joints(report: Report) -> Text {
  report.weak_joints.map(joint => "{joint.gap} {joint.kind.name} at {joint.cost}").join(", ")
}

test "twins can each take the other's place" {
  found =
    from_entries(4, [(0, 1, 5), (0, 2, 4), (0, 3, 8), (1, 2, 1), (1, 3, 5), (2, 3, 4)], [(2, 1)])
  report = found.report(0)
  expect found.order == [2, 0, 3, 1]
  expect ranges(report) == "1-2, 3-3, 0-0, 1-2"
  expect report.weak_joints == []
  expect report.groups == [[2, 0, 3, 1]]
  expect report.blame == [0, 0, 0, 0]
}

test "a line is firm until the allowance pays for a swap" {
  found = five_in_line()
  expect found.order == [0, 1, 2, 3, 4]
  expect ranges(found.report(2)) == "0-0, 1-1, 2-2, 3-3, 4-4"
  expect found.report(2).weak_joints == []
  expect ranges(found.report(3)) == "0-1, 0-2, 1-3, 2-4, 3-4"
  expect joints(found.report(3)) == "2 front at 3, 3 back at 3"
}

test "a negative allowance is refused" {
  allowance = each(-1, Int.min_value())
  expect five_in_line().report(allowance) fails NegativeAllowance { allowance }
  expect from_entries(0, []).report(allowance) fails NegativeAllowance { allowance }
}

expect "{NegativeAllowance { allowance: -1 }}" == "the allowance is -1, but it can't be negative"

test "no allowance pays for breaking a precedence" {
  found = five_in_line([(0, 1), (1, 2)])
  report = found.report(Int.max_value())
  expect found.order == [0, 1, 2, 3, 4]
  expect ranges(report) == "0-0, 1-1, 2-4, 0-4, 0-4"
  expect joints(report) == "2 back at 6, 3 back at 3, 3 trade at 9, 4 trade at 6"
  expect report.weak_joints[2].applied_to(found.order) == [3, 4, 0, 1, 2]
}

test "an item that resembles none could go at either end" {
  found = from_entries(5, [(0, 1, 2), (1, 2, 2), (2, 3, 2), (0, 2, 1), (1, 3, 1)], [(0, 3)])
  report = found.report(0)
  expect found.order == [0, 1, 2, 3, 4]
  expect ranges(report) == "0-0, 1-1, 2-2, 3-3, 0-4"
  expect joints(report) == "4 trade at 0"
  expect report.groups == [[0, 1, 2, 3], [4]]
}

test "two halves hang on one thin link" {
  found =
    from_entries(6, [(0, 1, 3), (1, 2, 3), (3, 4, 3), (4, 5, 3), (0, 2, 2), (3, 5, 2), (2, 3, 1)])
  report = found.report(2)
  expect found.order == [0, 1, 2, 3, 4, 5]
  expect ranges(report) == "0-2, 0-2, 1-2, 3-4, 3-5, 3-5"
  expect joints(report) == "2 front at 1, 3 front at 2, 3 back at 2, 4 back at 1"
  expect found.report(0).weak_joints == []
  expect report.groups == [[0, 1, 2, 3, 4, 5]]
}

test "a stray value's two items get most of the blame" {
  similarities =
    Similarities.from_measure(6, (a, b) => if (a, b) == (1, 5) { 5.0 } else { F64(6 - (b - a)) })
  found = seriate(similarities, samples.facts([(0, 5)]))
  expect found.order == [0, 1, 2, 3, 4, 5] and found.violation_count == 3
  expect found.report(each(0, Int.max_value())).blame == [0, 3, 1, 1, 1, 3]
}

test "precedences interleave two pairs that share nothing" {
  found = from_entries(4, [(0, 1, -1), (2, 3, -2)], [(0, 2), (2, 1)], -9)
  report = found.report(0)
  expect found.order == [0, 2, 1, 3] and found.violation_count == 2
  expect ranges(report) == "0-0, 2-3, 1-1, 0-3"
  expect joints(report) == "2 back at 0, 3 trade at 0"
  expect report.groups == [[0, 1], [2, 3]]
  expect report.blame == [1, 2, 2, 1]
}

test "nothing is firm if every pair is as alike as the rest" {
  found = from_entries(3, [], rest: 7)
  report = found.report(0)
  expect found.order == [0, 1, 2]
  expect ranges(report) == "0-2, 0-2, 0-2"
  expect joints(report) == "1 back at 0, 1 trade at 0, 2 front at 0, 2 trade at 0"
  expect report.groups == [[0], [1], [2]]
}

test "a trade can find a better order than the search did" {
  rows: List<List<Int>> = [
    [0, 0, 2, 2, 1, 0],
    [0, 0, 2, 1, 1, 2],
    [2, 2, 0, 0, 0, 1],
    [2, 1, 0, 0, 2, 1],
    [1, 1, 0, 2, 0, 2],
    [0, 2, 1, 1, 2, 0],
  ]
  similarities = Similarities.from_measure(6, (a, b) => F64(rows[a][b]))

  // Only a larger table could really get this result.
  found = seriate_with(similarities, samples.facts([(1, 3), (3, 4), (4, 5)]), 0)
  expect found.order == [1, 3, 4, 5, 0, 2]
  expect found.report(0).weak_joints.has(WeakJoint { gap: 4, kind: :trade, cost: -2 })
}

test "two items can only be traded" {
  expect joints(from_entries(2, []).report(0)) == "1 trade at 0"
}

test "a table may have one item" {
  report = from_entries(1, []).report(0)
  expect ranges(report) == "0-0"
  expect report.weak_joints == []
  expect report.groups == [[0]]
  expect report.blame == [0]
}

test "a table may have no items" {
  report = from_entries(0, []).report(0)
  expect report.ranges == []
  expect report.weak_joints == []
  expect report.groups == []
  expect report.blame == []
}
