// The table of similarities, checked once as it comes in.

// An item is the number of its row in the table, from 0.
pub type Item = Int

// How alike each two items are. Only comparisons between the values matter.
pub type Similarities { rows: List<List<F64>> }
  claim every row in @rows { row.size == @rows.size }

pub type TableError = not_square(Item) | not_a_number(Item, Item) | not_symmetric(Item, Item)

pub TableError is Shown {
  fn text(self) -> Text {
    match self {
      :not_square(row) => "row {row} doesn't have one value for each item"
      :not_a_number(a, b) => "the similarity of items {a} and {b} isn't a number"
      :not_symmetric(a, b) => "items {a} and {b} have two different similarities"
    }
  }
}

// Reads a square, symmetric table, in which a larger value means more alike. The diagonal is
// ignored.
pub fn Similarities.from_rows(rows: [List<F64>]) -> Similarities fails TableError {
  claim if succeeds { result.size() == rows.size }
  claim if succeeds {
    every a in 0..rows.size {
      every b in 0..rows.size { identical(result.value(a, b), rows[a][b]) }
    }
  }

  if rows.find_where(row => row.size != rows.size) is some(row) { fail :not_square(row) }
  for b in 0..rows.size {
    for a in 0..b {
      // A NaN compares as neither more nor less alike, so it would hide violations.
      if rows[a][b].is_nan() or rows[b][a].is_nan() { fail :not_a_number(a, b) }

      // With two values for a pair, an order and its reverse would have different counts.
      if rows[a][b] != rows[b][a] { fail :not_symmetric(a, b) }
    }
  }

  Similarities { rows }
}

// Builds a table by calling `measure(a, b)` once for each pair of items with a < b.
pub fn Similarities.from_measure(size: Size, measure: fn(Item, Item) -> F64) -> Similarities
    fails TableError {
  var rows = List.filled(size, List.filled(size, 0.0))
  for b in 0..size {
    for a in 0..b {
      similarity = measure(a, b)
      rows[a][b] = similarity
      rows[b][a] = similarity
    }
  }

  Similarities.from_rows(rows)
}

// The number of items.
pub fn Similarities.size(self) -> Size { @rows.size }

// How alike two different items are.
pub fn Similarities.between(self, a: Item, b: Item) -> F64 {
  claim identical(result, @value(a, b))

  @rows[a][b]
}

// How alike one item is to each of the items.
pub fn Similarities.row(self, item: Item) -> [F64] { @rows[item] }

// `between` for claims, which need a value for any two numbers.
pub spec fn Similarities.value(self, a: Item, b: Item) -> F64 {
  if 0 <= a < @rows.size and 0 <= b < @rows[a].size { @rows[a][b] } else { 0.0 }
}
