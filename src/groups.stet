// The groups of items that share nothing with each other.

import ./orders
import ./similarities { Item, Similarities }

// Each group's items are listed by position, and the groups by their first positions.
// allow(slow-guard): the work outweighs the check.
pub fn of(similarities: Similarities, order: [Item]) -> List<List<Item>> {
  require orders.is_order(order, similarities.size())

  label = labels(similarities)
  order.group_by(item => label[item]).values()
}

// Gives two items the same label just when they're related, directly or through others. There are
// fewer merges than items, so relabeling takes n² steps in all.
fn labels(similarities: Similarities) -> List<Item> {
  floor = lowest(similarities)
  var label = orders.as_given(similarities.size())
  for b in 0..similarities.size() {
    for a in 0..b {
      (kept, dropped) = (label[a], label[b])
      if kept != dropped and similarities.between(a, b) > floor {
        label = label.map(current => if current == dropped { kept } else { current })
      }
    }
  }

  label
}

// The lowest similarity off the diagonal, or infinity if there's no pair.
fn lowest(similarities: Similarities) -> F64 {
  var least = F64.infinity()
  for b in 0..similarities.size() {
    for a in 0..b {
      if similarities.between(a, b) < least { least = similarities.between(a, b) }
    }
  }

  least
}
