// A slow, plain version of the spec's terms. It calls none of the package's code.

pub type Rows = List<List<F64>>

// Every triple of the order whose values don't fall away from the diagonal, in sorted order.
pub fn violations(rows: Rows, order: [Int]) -> List<(Int, Int, Int)> {
  var found = List<(Int, Int, Int)>()
  for i in 0..order.size {
    for j in i + 1..order.size {
      for k in j + 1..order.size {
        (a, b, c) = (order[i], order[j], order[k])
        if not (rows[a][b] >= rows[a][c] and rows[b][c] >= rows[a][c]) { found.push((a, b, c)) }
      }
    }
  }

  found.sorted()
}

pub fn count(rows: Rows, order: [Int]) -> Int { violations(rows, order).size }
