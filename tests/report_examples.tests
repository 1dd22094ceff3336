// Reports on small cases, worked out by hand.

import seriation { NegativeAllowance, WeakJoint }
import ./results { joints, ordered, ordered_with, ranges }
import ./samples { rows_by, rows_of_digits, rows_on_line }

test "twins can each take the other's place" {
  found = ordered(rows_of_digits(["0548", "5015", "4104", "8540"]), [(2, 1)])
  report = found.report(0)
  expect found.order == [2, 0, 3, 1]
  expect ranges(report) == "1-2, 3-3, 0-0, 1-2"
  expect report.weak_joints == []
  expect report.groups == [[2, 0, 3, 1]]
  expect report.blame == [0, 0, 0, 0]
}

test "a line is firm until the allowance pays for a swap" {
  found = ordered(rows_on_line([0, 1, 2, 3, 4]))
  expect found.order == [0, 1, 2, 3, 4]
  expect ranges(found.report(2)) == "0-0, 1-1, 2-2, 3-3, 4-4"
  expect found.report(2).weak_joints == []
  expect ranges(found.report(3)) == "0-1, 0-2, 1-3, 2-4, 3-4"
  expect joints(found.report(3)) == "2 front at 3, 3 back at 3"
}

test "a negative allowance is refused" {
  allowance = each(-1, Int.min_value())
  found = ordered(rows_on_line(each([0, 1, 2, 3, 4], [])))
  expect found.report(allowance) fails NegativeAllowance { allowance }
}

expect "{NegativeAllowance { allowance: -1 }}" == "the allowance is -1, but it can't be negative"

test "no allowance pays for breaking a precedence" {
  found = ordered(rows_on_line([0, 1, 2, 3, 4]), [(0, 1), (1, 2)])
  report = found.report(Int.max_value())
  expect found.order == [0, 1, 2, 3, 4]
  expect ranges(report) == "0-0, 1-1, 2-4, 0-4, 0-4"
  expect joints(report) == "2 back at 6, 3 back at 3, 3 trade at 9, 4 trade at 6"
  expect report.weak_joints[2].applied_to(found.order) == [3, 4, 0, 1, 2]
}

test "an item that resembles none could go at either end" {
  found = ordered(rows_of_digits(["02100", "20210", "12020", "01200", "00000"]), [(0, 3)])
  report = found.report(0)
  expect found.order == [0, 1, 2, 3, 4]
  expect ranges(report) == "0-0, 1-1, 2-2, 3-3, 0-4"
  expect joints(report) == "4 trade at 0"
  expect report.groups == [[0, 1, 2, 3], [4]]
}

test "two halves hang on one thin link" {
  found = ordered(rows_of_digits(["032000", "303000", "230100", "001032", "000303", "000230"]))
  report = found.report(2)
  expect found.order == [0, 1, 2, 3, 4, 5]
  expect ranges(report) == "0-2, 0-2, 1-2, 3-4, 3-5, 3-5"
  expect joints(report) == "2 front at 1, 3 front at 2, 3 back at 2, 4 back at 1"
  expect found.report(0).weak_joints == []
  expect report.groups == [[0, 1, 2, 3, 4, 5]]
}

test "a stray value's two items get most of the blame" {
  rows = rows_by(6, (a, b) => if (a, b) == (1, 5) { 5 } else { 6 - (b - a) })
  found = ordered(rows, [(0, 5)])
  expect found.order == [0, 1, 2, 3, 4, 5] and found.violation_count == 3
  expect found.report(each(0, Int.max_value())).blame == [0, 3, 1, 1, 1, 3]
}

test "precedences interleave two pairs that share nothing" {
  rows =
    rows_by(4, (a, b) => if (a, b) == (0, 1) { -1 } else if (a, b) == (2, 3) { -2 } else { -9 })
  found = ordered(rows, [(0, 2), (2, 1)])
  report = found.report(0)
  expect found.order == [0, 2, 1, 3] and found.violation_count == 2
  expect ranges(report) == "0-0, 2-3, 1-1, 0-3"
  expect joints(report) == "2 back at 0, 3 trade at 0"
  expect report.groups == [[0, 1], [2, 3]]
  expect report.blame == [1, 2, 2, 1]
}

test "nothing is firm if every pair is as alike as the rest" {
  found = ordered(rows_by(3, (_, _) => 7))
  report = found.report(0)
  expect found.order == [0, 1, 2]
  expect ranges(report) == "0-2, 0-2, 0-2"
  expect joints(report) == "1 back at 0, 1 trade at 0, 2 front at 0, 2 trade at 0"
  expect report.groups == [[0], [1], [2]]
}

test "a trade can find a better order than the search did" {
  rows = rows_of_digits(["002210", "002112", "220001", "210021", "110202", "021120"])

  // Only a larger table could really get this result.
  found = ordered_with(rows, [(1, 3), (3, 4), (4, 5)], 0)
  expect found.order == [1, 3, 4, 5, 0, 2]
  expect found.report(0).weak_joints.has(WeakJoint { gap: 4, kind: :trade, cost: -2 })
}

test "two items can only be traded" {
  expect joints(ordered(rows_by(2, (_, _) => 0)).report(0)) == "1 trade at 0"
}

test "a table may have one item" {
  report = ordered(rows_by(1, (_, _) => 0)).report(0)
  expect ranges(report) == "0-0"
  expect report.weak_joints == []
  expect report.groups == [[0]]
  expect report.blame == [0]
}

test "a table may have no items" {
  report = ordered(rows_by(0, (_, _) => 0)).report(0)
  expect report.ranges == []
  expect report.weak_joints == []
  expect report.groups == []
  expect report.blame == []
}
