// Nearest-first sweeps, which give the local moves their starting orders.

part proofs/sweeps

import ./orders { has_each_once }
import ./similarities as tables { Item, Similarities }
import ./violations { total, violates }

// Returns an order with no violations if there is one, and otherwise a rough one.
//
// This is the similarity-first search of Laurent and Seminaroti (2017). They showed that n - 1
// sweeps are enough, provided that each breaks its ties in favor of the item that the one before
// visited last.
pub fn repeat(similarities: Similarities) -> List<Item> {
  claim has_each_once(result, similarities.size())

  var order = orders.as_given(similarities.size()), seen = Set<List<Item>>()
  for _ in 0..similarities.size() {
    invariant has_each_once(order, similarities.size())

    // After an order has come up twice, the sweeps would only go round the same ones again.
    if is_perfect(similarities, order) or seen.has(order) { break }
    seen.add(order)
    order = sweep(similarities, order.reversed())
  }

  order
}

// Visits the first item, and then always the one that's most like the first. A tie goes to the one
// that's most like the second, and so on, and finally to the one that's earlier in the queue.
// allow(slow-guard): the work outweighs the check.
fn sweep(similarities: Similarities, take queue: List<Item>) -> List<Item> {
  require similarities.has_items(queue)

  claim is_permutation(result, old queue)

  // The queue is cut into groups, whose items are tied so far.
  var starts_group = List.filled(queue.size, false)
  for at in 0..queue.size {
    invariant is_permutation(queue, old queue) and similarities.has_items(queue)

    likeness = similarities.row(queue[at])
    var start = at + 1
    while start < queue.size {
      invariant is_permutation(queue, old queue) and similarities.has_items(queue)

      var end = start + 1
      while end < queue.size and not starts_group[end] { end += 1 }

      if end - start > 1 {
        queue[start..end].sort_with((a, b) => likeness[a] > likeness[b])
      }

      for next in start + 1..end {
        starts_group[next] = likeness[queue[next]] < likeness[queue[next - 1]]
      }

      start = end
    }
  }

  queue
}

// A sweep that always goes on to the item that's most like the latest one. It reads only the
// strongest similarities, so it does better where the weak ones are mostly noise.
// allow(slow-guard): the work outweighs the check.
pub fn chain(similarities: Similarities, take queue: List<Item>) -> List<Item> {
  require similarities.has_items(queue)

  claim is_permutation(result, old queue)

  for at in 1..queue.size {
    likeness = similarities.row(queue[at - 1])
    nearest = queue[at..].find_max_by(item => likeness[item]) else panic("an item is left")
    queue.swap(at, at + nearest)
  }

  queue
}

// Whether the order has no violations. It's enough to compare each value with the two that are next
// to it on the diagonal's side.
// allow(slow-guard): the work outweighs the check.
pub fn is_perfect(similarities: Similarities, order: [Item]) -> Bool {
  require orders.is_order(order, similarities.size())

  claim result == (total(similarities, order) == 0)

  proof perfect_means_none(similarities, order)
  every end in 2..order.size {
    every start in 0..end - 1 {
      outer = similarities.between(order[end], order[start])
      outer <= similarities.between(order[end - 1], order[start])
        and outer <= similarities.between(order[end], order[start + 1])
    }
  }
}
