const nan = 0.0 / 0.0

expect Similarities.from_rows([]).size() == 0
expect Similarities.from_rows([[1.0, 2.0], [2.0]]) fails :not_square(1)
expect Similarities.from_rows([[1.0, 2.0]]) fails :not_square(0)
expect Similarities.from_rows([[1.0, 2.0], [3.0, 1.0]]) fails :not_symmetric(0, 1)
expect Similarities.from_rows([[1.0, 2.0], [nan, 1.0]]) fails :not_a_number(0, 1)
expect Similarities.from_measure(2, (_, _) => nan) fails :not_a_number(0, 1)

test "the diagonal may hold anything, and a similarity may be any number" {
  value = each(-3.5, 0.0, F64.max_value(), F64.infinity(), -F64.infinity())
  expect Similarities.from_rows([[nan, value], [value, -1.0]]).between(1, 0) == value
}

test "a measure is asked about each pair once" {
  var asked = List<(Item, Item)>()
  similarities = Similarities.from_measure(3, (a, b) => {
    asked.push((a, b))
    F64(10 * a + b)
  })

  expect asked == [(0, 1), (0, 2), (1, 2)]
  expect similarities.between(1, 2) == 12.0 and similarities.between(2, 1) == 12.0
}

test "an error says where the table is wrong" {
  expect "{TableError.not_square(2)}" == "row 2 doesn't have one value for each item"
  expect "{TableError.not_a_number(0, 1)}" == "the similarity of items 0 and 1 isn't a number"
  expect "{TableError.not_symmetric(0, 1)}" == "items 0 and 1 have two different similarities"
}

test "one bad value is found wherever it is" {
  (a, b) = (each(0..4), each(0..4))
  var rows = List.filled(4, List.filled(4, 1.0))
  rows[a][b] = each(nan, 1.0 + F64.epsilon())
  if a == b {
    expect Similarities.from_rows(rows).size() == 4
  } else if rows[a][b].is_nan() {
    expect Similarities.from_rows(rows) fails TableError.not_a_number(min(a, b), max(a, b))
  } else {
    expect Similarities.from_rows(rows) fails TableError.not_symmetric(min(a, b), max(a, b))
  }
}

expect Similarities.from_rows([[1.0, 0.0], [-0.0, 1.0]]).size() == 2
