// The table of similarities, checked once as it comes in.

// An item is the number of its row in the table, from 0.
pub type Item = Int

// A table of this many items takes 8 TB. Up to here, any count of triples fits in an Int.
pub const max_items = 1_000_000

// How alike each two items are. Only comparisons between the values matter.
pub type Similarities { rows: List<List<F64>> }
  claim @rows.size <= max_items
  claim every row in @rows { row.size == @rows.size }

  // Each pair has one value, and it's a number.
  claim every b in 0..@rows.size {
    every a in 0..b { is_sound_pair(@rows[a][b], @rows[b][a]) }
  }

pub type TableError = not_square(Item) | not_a_number(Item, Item) | not_symmetric(Item, Item)

pub TableError is Shown {
  fn text(self) -> Text {
    match self {
      :not_square(row) => "row {row} doesn't have one value for each item"
      :not_a_number(a, b) => "the similarity of items {a} and {b} isn't a number"
      :not_symmetric(a, b) => "items {a} and {b} have two different similarities"
    }
  }
}

// Reads a square, symmetric table, in which a larger value means more alike. The diagonal is
// ignored.
pub fn Similarities.from_rows(rows: [List<F64>]) -> Similarities fails TableError {
  require rows.size <= max_items or rows.any(row => row.size != rows.size)

  // Just the bad tables are refused, and the error names a real fault.
  claim succeeds == is_sound_table(rows)
  claim if fails error { is_fault_of(rows, error) }

  claim if succeeds { result.size() == rows.size }
  claim if succeeds {
    every a in 0..rows.size {
      every b in 0..rows.size { identical(result.value(a, b), rows[a][b]) }
    }
  }

  if rows.find_where(row => row.size != rows.size) is some(row) { fail :not_square(row) }
  for b in 0..rows.size {
    for a in 0..b {
      // A NaN compares as neither more nor less alike, so it would hide violations.
      if rows[a][b].is_nan() or rows[b][a].is_nan() { fail :not_a_number(a, b) }

      // With two values for a pair, an order and its reverse would have different counts.
      if rows[a][b] != rows[b][a] { fail :not_symmetric(a, b) }
    }
  }

  Similarities { rows }
}

// Builds a table by calling `measure(a, b)` once for each pair of items with a < b.
pub fn Similarities.from_measure(size: Size, measure: fn(Item, Item) -> F64) -> Similarities
    fails TableError {
  require size <= max_items

  // The table holds what the measure gave, both ways round. Only a NaN is refused.
  claim if succeeds { result.size() == size }
  claim if succeeds {
    every b in 0..size {
      every a in 0..b {
        identical(result.value(a, b), measure(a, b))
          and identical(result.value(b, a), measure(a, b))
      }
    }
  }

  claim if fails error {
    error is :not_a_number(a, b) and 0 <= a < b < size and measure(a, b).is_nan()
  }

  rows = mirrored(List.filled_by(size, b => List.filled_by(b, a => measure(a, b))))
  Similarities.from_rows(rows)
}

// The symmetric table that has these values below its diagonal. Each row of the triangle stops
// short of the diagonal, which gets zeros.
fn mirrored(triangle: [List<F64>]) -> List<List<F64>> {
  claim result.size == triangle.size and every row in result { row.size == triangle.size }
  claim every b in 0..triangle.size {
    every a in 0..min(b, triangle[b].size) {
      identical(result[a][b], triangle[b][a]) and identical(result[b][a], triangle[b][a])
    }
  }

  List.filled_by(triangle.size, a => {
    List.filled_by(triangle.size, b => triangle[max(a, b)].get(min(a, b)) else 0.0)
  })
}

// The number of items.
pub fn Similarities.size(self) -> Size { @rows.size }

// How alike two different items are.
pub fn Similarities.between(self, a: Item, b: Item) -> F64 {
  require 0 <= a < @size(), 0 <= b < @size()

  claim identical(result, @value(a, b))
  claim if a != b { result == @value(b, a) }

  @rows[a][b]
}

// How alike one item is to each of the items.
pub fn Similarities.row(self, item: Item) -> [F64] {
  require 0 <= item < @size()

  claim result.size == @size()
  claim every other, similarity in result { identical(similarity, @value(item, other)) }

  @rows[item]
}

// `between` for claims, which need a value for any two numbers.
pub spec fn Similarities.value(self, a: Item, b: Item) -> F64 {
  if 0 <= a < @rows.size and 0 <= b < @rows[a].size { @rows[a][b] } else { 0.0 }
}

// These are some of its items, and there are no more of them than it has.
pub fn Similarities.has_items(self, items: [Item]) -> Bool {
  items.size <= @rows.size and items.all(item => 0 <= item < @rows.size)
}

// It doesn't matter which way round a pair is read. A NaN isn't equal to anything, so it's no NaN.
pub proof fn is_symmetric(similarities: Similarities, a: Item, b: Item) {
  claim a == b or similarities.value(a, b) == similarities.value(b, a)
}

spec fn is_sound_pair(one_way: F64, other_way: F64) -> Bool {
  not one_way.is_nan() and not other_way.is_nan() and one_way == other_way
}

spec fn is_sound_table(rows: [List<F64>]) -> Bool {
  (every row in rows { row.size == rows.size }) and every b in 0..rows.size {
    every a in 0..b { is_sound_pair(rows[a][b], rows[b][a]) }
  }
}

spec fn is_fault_of(rows: [List<F64>], error: TableError) -> Bool {
  is_square = every row in rows { row.size == rows.size }
  match error {
    :not_square(row) => 0 <= row < rows.size and rows[row].size != rows.size
    :not_a_number(a, b) =>
      is_square and 0 <= a < b < rows.size and (rows[a][b].is_nan() or rows[b][a].is_nan())
    :not_symmetric(a, b) =>
      is_square and 0 <= a < b < rows.size and (rows[a][b] < rows[b][a] or rows[a][b] > rows[b][a])
  }
}
