// Which way an order runs, on small cases. Each runs with the exact answer and without it.

import seriation { Direction, Stretch }
import ./model { Pairs }
import ./results { ordered_each_way }
import ./samples { rows_by, rows_of_digits, rows_on_line }

expect ordered_each_way(rows_on_line([7, 9])).direction == :unknown
expect ordered_each_way(rows_on_line([7, 9]), [(1, 0)]).direction == :known

test "a precedence between twins doesn't settle the direction" {
  expect ordered_each_way(rows_on_line([0, 5, 5, 9, 12]), [(1, 2)]).direction == :ambiguous
  expect ordered_each_way(rows_on_line([0, 5, 5, 9, 12]), [(1, 2), (2, 3)]).direction == :known
}

test "a precedence among items that are all alike doesn't settle the direction" {
  rows = rows_by(each(6, 40), (_, _) => 1)
  expect ordered_each_way(rows, [(1, 2)]).direction == :ambiguous
}

test "among tied items, the direction can hang on the numbering" {
  rows = rows_by(3, (_, _) => 0)
  (later, expected) = each((2, Direction.known), (1, Direction.ambiguous))
  found = ordered_each_way(rows, [(0, later)])
  expect found.order == [0, 1, 2] and found.direction == expected
}

test "a chain of precedences settles the direction once it holds half of the pairs" {
  // Of 21 items' 210 pairs, a chain of 14 holds 91, and one of 15 holds 105.
  rows = rows_by(21, (_, _) => 1)
  chain = List.filled_by(14, item => (item, item + 1))
  expect ordered_each_way(rows, chain[..13]).direction == :ambiguous
  expect ordered_each_way(rows, chain).direction == :known
}

test "precedences that disagree settle the direction only if one side costs more" {
  // Either way round, one pair of neighbors has to be out of place.
  expect ordered_each_way(rows_on_line([0, 1, 2, 3, 4]), [(0, 1), (4, 3)]).direction == :ambiguous
  expect ordered_each_way(rows_on_line([0, 1, 2, 3, 4]), [(0, 2), (4, 3)]).direction == :known
}

test "on a noisy table, the search from the other direction can end in a rival" {
  five = rows_of_digits(["00001", "00122", "01032", "02302", "12220"])
  four = rows_of_digits(["0014", "0051", "1500", "4100"])
  expect ordered_each_way(five, [(1, 3)]).direction == :ambiguous
  expect ordered_each_way(four, [(3, 1)]).direction == :ambiguous
}

test "on a noisy table, the mended reverse can be a rival" {
  // The first is only found by aligning the reverse's blocks, and the second only by not doing so.
  aligned = rows_of_digits(["03110", "30334", "13010", "13100", "04000"])
  plain = rows_of_digits(["0132", "1051", "3503", "2130"])
  expect ordered_each_way(aligned, [(2, 1)]).direction == :ambiguous
  expect ordered_each_way(plain, [(3, 2)]).direction == :ambiguous
}

test "numbering the runs doesn't hide a rival" {
  first = rows_of_digits(["0333", "3000", "3001", "3010"])
  second = rows_of_digits(["0212", "2000", "1000", "2000"])
  expect ordered_each_way(first, [(3, 2)]).direction == :ambiguous
  expect ordered_each_way(second, [(3, 1)]).direction == :ambiguous
}

test "a precedence about an item that's like all the others doesn't settle the direction" {
  // Item 3 belongs in the middle, and the others can go on either side of it.
  rows = rows_by(7, (a, b) => if a == 3 or b == 3 { 1 } else { 0 })
  expect ordered_each_way(rows, [(0, 3)]).direction == :ambiguous
}

test "the direction isn't known if most of the order is listed as reversible" {
  // All of the items are alike, apart from two pairs.
  unlike: Pairs = [(1, 6), (4, 5)]
  rows = rows_by(8, (a, b) => if unlike.has((a, b)) { -1 } else { 0 })
  found = ordered_each_way(rows, [(0, 6)])
  expect found.reversible == [Stretch { start: 1, end: 7 }]
  expect found.direction == :ambiguous
}

test "a stray item that could go at either end doesn't unsettle the direction" {
  rows = rows_by(6, (a, b) => if b == 5 { -99 } else { a - b })
  expect ordered_each_way(rows, [(0, 4)]).direction == :known
}

// README.md warns of this. If the search learns to find the rival, the warning needs a new example.
test "above 8 items, precedences that conflict can still give a known direction" {
  rows = rows_by(20, (a, b) => if b == a + 1 { 1 } else { 0 })
  expect ordered_each_way(rows, [(2, 15), (17, 4)]).direction == :known
}
