// Why the items that share a label are a group.

part of groups

// Nothing that's closed separates an item from the one that it's labeled with.
spec fn are_linked_to(similarities: Similarities, label: [Item]) -> Bool {
  every others: List<Item> {
    if is_closed(similarities, others) {
      every item in 0..label.size { others.has(item) == others.has(label[item]) }
    }
  }
}

// Each item below `end` that's related to `b` has its label.
spec fn is_joined(similarities: Similarities, label: [Item], b: Item, end: Int) -> Bool {
  require 0 <= end <= b < label.size

  every a in 0..end {
    if is_related(similarities, a, b) { label[a] == label[b] }
  }
}

proof fn related_both_ways(similarities: Similarities, a: Item, b: Item) {
  claim is_related(similarities, a, b) == is_related(similarities, b, a)
}

proof fn labeled_is_group(
  similarities: Similarities,
  order: [Item],
  label: [Item],
  key: Item,
  group: [Item],
) {
  require orders.has_each_once(order, similarities.size()), label.size == order.size
  require are_linked_to(similarities, label)
  require every b in 0..label.size { is_joined(similarities, label, b, b) }
  require group.size > 0 and group == order.filter(item => label[item] == key)

  claim is_group(similarities, group)

  prove every a in 0..label.size {
    every b in 0..label.size {
      if is_related(similarities, a, b) { label[a] == label[b] }
    }
  } by {
    related_both_ways(similarities, a, b)
  }
}
