// With up to 8 items, the order is the best there is, and the direction is exact.

import seriation { Stretch }
import ./model
import ./results { ordered }
import ./samples { Drawn, TinySize, rows_of_digits }

test "six drafts come back the right way round" {
  rows = rows_of_digits(["011100", "101111", "110100", "111001", "010000", "010100"])
  found = ordered(rows, [(5, 2)])
  expect found.order == [4, 5, 1, 3, 0, 2] and found.violation_count == 1
  expect found.direction == :known and found.runs == [Stretch { start: 4, end: 6 }]
}

test "eight items get the best order, though no local move leads to it" {
  found = ordered(rows_of_digits([
    "01101011", "10001100", "10010111", "00101011", "11010001", "01100010", "10110100", "10111000",
  ]))

  best: List<Int> = [1, 4, 0, 7, 3, 2, 6, 5]
  expect found.violation_count == 10 and (found.order == best or found.order == best.reversed())
  expect found.runs == [] and found.direction == :unknown
}

test "a rival is found, though no local move leads to it" {
  rows = rows_of_digits(["00532", "00553", "55012", "35103", "23230"])
  expect ordered(rows, [(1, 0)]).direction == :ambiguous
}

test "the direction is ambiguous if each of the best orders has a rival" {
  found = ordered(rows_of_digits(["00322", "00332", "33003", "23001", "22310"]), [(1, 0)])
  expect found.violation_count == 4 and found.direction == :ambiguous
}

fn expect_exact(size: Size, seed: Int) {
  Drawn { rows, pairs, .. } = samples.draw_arbitrary(size, seed)
  found = ordered(rows, pairs)
  expect found.violation_count == model.fewest(rows, pairs)
  if pairs.is_empty() { return }
  expect (found.direction is :ambiguous) == model.has_rival(rows, found.order, pairs)
}

test "the count and the direction are those of trying every order" (size: TinySize, seed: u32) {
  // The search alone is nearly always right, so it takes many tables to catch it out.
  for draw in 0..20 { expect_exact(size, 20 * Int(seed) + draw) }
}

// These have too many orders to try for each of many drawn tables.
test "so they are for seven items, and for eight" { expect_exact(each(7, 8), each(0..50)) }
