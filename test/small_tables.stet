// Tries every small table that has a perfect order, with its rows in every order.

import parallel
import /seriation { Precedence, Similarities, seriate_with }

type Rows = List<List<Int>>

// Every table whose values are below `levels`, and fall away from the diagonal.
fn perfect_tables(size: Size, levels: Int) -> List<Rows> {
  var tables: List<Rows> = [List.filled(size, List.filled(size, levels - 1))]
  for distance in 1..size {
    for a in 0..size - distance {
      b = a + distance
      tables = tables.flat_map(rows => {
        List.filled_by(min(rows[a][b - 1], rows[a + 1][b]) + 1, value => {
          var changed = copy rows
          changed[a][b] = value
          changed[b][a] = value
          changed
        })
      })
    }
  }

  tables
}

fn every_order(size: Size) -> List<List<Int>> {
  var orders: List<List<Int>> = [[]]
  for item in 0..size {
    orders =
      orders.flat_map(order => List.filled_by(item + 1, at => order[..at] + [item] + order[at..]))
  }

  orders
}

// `place` says where each item is in the hidden order. The facts give the true order of a few
// items.
fn recover(rows: Rows, place: [Int], fact_count: Size) {
  similarities = Similarities.from_rows(place.map(a => place.map(b => F64(rows[a][b]))))
  facts = List.filled_by(fact_count, a => {
    (earlier, later) = if place[a] < place[a + 1] { (a, a + 1) } else { (a + 1, a) }
    Precedence { earlier, later }
  })

  // An exact answer would hide a fault in the search that larger tables rely on.
  if seriate_with(similarities, facts, 0).violation_count != 0 {
    panic("no perfect order was found for {rows}, placed as {place}, with {fact_count} facts")
  }
}

fn main() {
  for (size, levels) in [(4, 6), (5, 4), (6, 2)] {
    (tables, places) = (perfect_tables(size, levels), every_order(size))
    parallel.each_index(tables.size, at => {
      for place in places {
        for fact_count in [0, 2] { recover(tables[at], place, fact_count) }
      }
    })

    Console.print("{size} items with {levels} values: {tables.size * places.size} tables")
  }
}
