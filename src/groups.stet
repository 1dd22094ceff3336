// The groups of items that share nothing with each other.

part proofs/groups

import ./orders
import ./similarities { Item, Similarities }

// Each group's items are listed by position, and the groups by their first positions.
// allow(slow-guard): the work outweighs the check.
pub fn of(similarities: Similarities, order: [Item]) -> List<List<Item>> {
  require orders.is_order(order, similarities.size())

  claim every item in order { is_in_one(result, item) }
  claim every group in result { is_group(similarities, group) }

  label = labels(similarities)
  by_label = order.group_by(item => label[item])
  prove every key, group in by_label {
    group.size > 0 and group == order.filter(item => label[item] == key)
  }

  prove every key, group in by_label { is_group(similarities, group) } by {
    labeled_is_group(similarities, order, label, key, group)
  }

  by_label.values()
}

// Gives two items the same label just when they're related, directly or through others. There are
// fewer merges than items, so relabeling takes n² steps in all.
fn labels(similarities: Similarities) -> List<Item> {
  claim result.size == similarities.size() and are_linked_to(similarities, result)
  claim every b in 0..result.size { is_joined(similarities, result, b, b) }

  floor = lowest(similarities)
  var label = orders.as_given(similarities.size())
  for b in 0..similarities.size() {
    for a in 0..b {
      invariant label.size == similarities.size() and are_linked_to(similarities, label)
      invariant every done in 0..b { is_joined(similarities, label, done, done) }
      invariant is_joined(similarities, label, b, a)

      prove is_related(similarities, a, b) == (similarities.value(a, b) > floor)
      (kept, dropped) = (label[a], label[b])
      if kept != dropped and similarities.between(a, b) > floor {
        proof related_both_ways(similarities, a, b)
        label = label.map(current => if current == dropped { kept } else { current })
      }
    }
  }

  label
}

// The lowest similarity off the diagonal, or infinity if there's no pair.
fn lowest(similarities: Similarities) -> F64 {
  claim every b in 0..similarities.size() {
    every a in 0..b { result <= similarities.value(a, b) }
  }

  claim result == F64.infinity() or any b in 0..similarities.size() {
    any a in 0..b { result == similarities.value(a, b) }
  }

  var least = F64.infinity()
  for b in 0..similarities.size() {
    for a in 0..b {
      if similarities.between(a, b) < least { least = similarities.between(a, b) }
    }
  }

  least
}

// What the claims mean by a group.

// The two are more alike than some other pair is.
pub spec fn is_related(similarities: Similarities, a: Item, b: Item) -> Bool {
  opaque

  a != b and any d in 0..similarities.size() {
    any c in 0..d { similarities.value(a, b) > similarities.value(c, d) }
  }
}

// None of these items is related to one that's outside them.
pub spec fn is_closed(similarities: Similarities, items: [Item]) -> Bool {
  every a in 0..similarities.size() {
    every b in 0..similarities.size() {
      if items.has(a) and is_related(similarities, a, b) { items.has(b) }
    }
  }
}

// The group is closed, and it can't be split: whatever is closed has all of it or none of it.
pub spec fn is_group(similarities: Similarities, group: [Item]) -> Bool {
  opaque

  group.size > 0
    and (every item in group { 0 <= item < similarities.size() })
    and group.all_distinct(item => item)
    and is_closed(similarities, group)
    and every others: List<Item> {
      if is_closed(similarities, others) {
        every item in group { others.has(item) == others.has(group[0]) }
      }
    }
}

pub spec fn is_in_one(groups: [List<Item>], item: Item) -> Bool {
  (any group in groups { group.has(item) }) and every j in 0..groups.size {
    every i in 0..j { not (groups[i].has(item) and groups[j].has(item)) }
  }
}
