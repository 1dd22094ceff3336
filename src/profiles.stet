// A starting order that goes by whole rows of the table. A sweep trusts each value, so one stray
// value can lead it astray, but that hardly changes how much two rows differ.

part proofs/profiles

import parallel
import ./orders { has_each_once }
import ./similarities { Item, Similarities, max_items }

// How many of a row's values are below one of them.
type Rank = i32 where 0 <= it <= max_items

// Two items, and how much their rows differ.
data Pair { a: Item, b: Item, difference: Int }

// Each item starts as a path of its own. Then the pairs whose rows differ least go first, and each
// joins two paths if its items are at their ends.
pub fn linked(similarities: Similarities) -> List<Item> {
  claim has_each_once(result, similarities.size())

  size = similarities.size()
  var paths: List<List<Item>> = List.filled_by(size, item => [item])
  var path_of = orders.as_given(size)
  proof singles_hold_each_once(paths)
  for pair in closest_first(similarities) {
    // Joining only moves items from one path to another.
    invariant paths.size == size and hold_each_once(paths, size)

    (front, back) = (path_of[pair.a], path_of[pair.b])
    if front != back and is_end(paths[front], pair.a) and is_end(paths[back], pair.b) {
      join(edit paths, front, back, pair)
      path_of = path_of.map(path => if path == back { front } else { path })
    }
  }

  proof flattened_has_each_once(paths, size)
  paths.flatten()
}

// Moves the back path onto the end of the front one, turning them so that the pair's items meet.
fn join(edit paths: List<List<Item>>, front: Int, back: Int, pair: Pair) {
  require 0 <= front < paths.size, 0 <= back < paths.size

  claim paths.size == (old paths).size
  claim every item: Item { times_held(paths, item) == times_held(old paths, item) }

  var joined = replace(edit paths[front], [])
  var rest = replace(edit paths[back], [])
  if joined.last() != pair.a { joined.reverse() }
  if rest.first() != pair.b { rest.reverse() }
  joined.append(rest)
  paths[front] = joined
}

fn is_end(path: [Item], item: Item) -> Bool { path.first() == item or path.last() == item }

// Every pair of items, by how much their rows differ.
fn closest_first(similarities: Similarities) -> List<Pair> {
  claim every pair in result { 0 <= pair.a < pair.b < similarities.size() }

  rows = List.filled_by(similarities.size(), item => ranks(similarities.row(item), item))
  var pairs = parallel
    .filled_by(rows.size, b => {
      List.filled_by(b, a => Pair { a, b, difference: difference(rows[a], rows[b]) })
    })
    .flatten()
  pairs.sort_by_int(pair => pair.difference)
  pairs
}

// An item's row as ranks, since only comparisons may matter. Whatever the diagonal holds, the item
// is most like itself.
fn ranks(row: [F64], item: Item) -> List<Rank> {
  require 0 <= item < row.size <= max_items

  claim result.size == row.size

  var others = row[..item] + row[item + 1..]
  others.sort_with((a, b) => a < b)
  List.filled_by(row.size, other => {
    Rank(if other == item { others.size } else { others.partition_point(low => low < row[other]) })
  })
}

simd fn difference(row: [Rank], other: [Rank]) -> Int {
  require row.size == other.size, row.size <= max_items

  var sum = 0
  for at in 0..row.size {
    sum += Int(max(row[at], other[at]) - min(row[at], other[at]))
  }

  sum
}
