// Known before-and-after facts, and how to make an order obey them.

import ./orders
import ./similarities { Item }

// One item is known to come somewhere before another.
pub data Precedence { earlier: Item, later: Item }

// A precedence names an item that the table doesn't have.
pub data UnknownItem { item: Item }

// Each of these items has to come before the next, and the last before the first.
pub data Cycle { items: List<Item> }

pub UnknownItem is Shown {
  fn text(self) -> Text { "a precedence names item {@item}, which isn't in the table" }
}

pub Cycle is Shown {
  fn text(self) -> Text {
    steps = (@items + @items.first_items(1)).map(item => "{item}")
    "the precedences form a cycle: {steps.join(" before ")}"
  }
}

// The precedences, indexed for lookup.
pub type Precedences = Set<Precedence>

pub fn checked(facts: [Precedence], size: Size) -> Precedences fails UnknownItem {
  claim succeeds == are_in_range(facts, size)
  claim if fails unknown { is_unknown(facts, size, unknown.item) }
  claim if succeeds { are_known_in_range(result, size) }
  claim if succeeds { result.is_empty() == facts.is_empty() }
  claim if succeeds {
    every fact: Precedence { result.has(fact) == facts.has(fact) }
  }

  claim if succeeds and every fact in facts { fact.earlier < fact.later } { all_rise(result) }
  claim if succeeds and every fact in facts { fact.earlier > fact.later } { all_fall(result) }

  for fact in facts {
    if not (0 <= fact.earlier < size) { fail UnknownItem { item: fact.earlier } }
    if not (0 <= fact.later < size) { fail UnknownItem { item: fact.later } }
  }

  Set.of(facts)
}

pub fn must_precede(known: Precedences, earlier: Item, later: Item) -> Bool {
  known.has(Precedence { earlier, later })
}

// allow(slow-guard): the work outweighs the check.
pub fn are_obeyed(known: Precedences, order: [Item]) -> Bool {
  require orders.is_order(order, order.size), are_known_in_range(known, order.size)

  claim result == none_broken(known, order)

  position = orders.positions(order)
  known.all(fact => position[fact.earlier] < position[fact.later])
}

// Whether the rows' own order obeys them.
pub fn all_rise(known: Precedences) -> Bool { known.all(fact => fact.earlier < fact.later) }

// Whether the reverse of the rows' own order obeys them.
pub fn all_fall(known: Precedences) -> Bool { known.all(fact => fact.earlier > fact.later) }

// Returns the preferred order, with each item that comes too late pulled forward to just before the
// first one that waits for it.
// allow(slow-guard): the work outweighs the check.
pub fn enforce(known: Precedences, preferred: [Item]) -> List<Item> fails Cycle {
  require every item in preferred { 0 <= item < preferred.size }

  claim if succeeds {
    orders.has_each_once(result, preferred.size) and none_broken(known, result)
  }

  claim if fails cycle { is_cycle(known, cycle.items) }
  claim terminates

  // It builds the order anew, and only asks `preferred` which item to take next, so its claims need
  // no proof about where that came from.
  size = preferred.size
  position = orders.positions(preferred)
  var order = List<Item>(), is_placed = List.filled(size, false)

  // Each of these items has to come before the next one, which is waiting for it.
  var chain = List<Item>()
  loop {
    // An item is only placed after all that it waits for, so the order so far breaks nothing.
    invariant order.all_distinct(item => item) and none_broken(known, order)
    invariant every later in order {
      every earlier in 0..size {
        if must_precede(known, earlier, later) { is_placed[earlier] }
      }
    }

    invariant every item in chain { 0 <= item < size and not is_placed[item] }
    invariant chain.all_distinct(item => item) and is_chain(known, chain)
    decreases (size - order.size, size - chain.size)

    proof pigeonhole_in_range(order, item => item, 0, size)
    proof pigeonhole_in_range(chain, item => item, 0, size)
    if next_needed(known, chain.first(), is_placed, position) is some(item) {
      if chain.find(item) is some(at) { fail Cycle { items: chain[..at + 1] } }
      chain.insert(0, item)
    } else if chain.is_empty() {
      proof pigeonhole(range_list(0, size), item => item, order)
      return order
    } else {
      item = chain.remove(0)
      is_placed[item] = true
      order.push(item)
    }
  }
}

// As `enforce`, but it mends a broken precedence by holding back its later item.
// allow(slow-guard): the work outweighs the check.
pub fn enforce_by_delay(known: Precedences, preferred: [Item]) -> List<Item> fails Cycle {
  require every item in preferred { 0 <= item < preferred.size }

  claim if succeeds {
    orders.has_each_once(result, preferred.size) and none_broken(known, result)
  }

  claim if fails cycle { is_cycle(known, cycle.items) }

  opposite = Set.of(known.map(fact => Precedence { earlier: fact.later, later: fact.earlier }))
  backward = enforce(opposite, preferred.reversed()) catch cycle {
    proof reversed_cycle(known, opposite, cycle.items)
    fail Cycle { items: cycle.items.reversed() }
  }

  backward.reversed()
}

// The first unplaced item that has to come before the waiting one, or if nothing is waiting, the
// first unplaced item of all.
fn next_needed(known: Precedences, waiting: Item?, is_placed: [Bool], position: [Size]) -> Item? {
  require position.size == is_placed.size

  claim if result is some(item) {
    0 <= item < is_placed.size and is_needed(known, waiting, is_placed, item)
  }

  claim if result is none {
    every item in 0..is_placed.size { not is_needed(known, waiting, is_placed, item) }
  }

  var first: Item? = none
  for item in 0..is_placed.size {
    if first is some(other) and position[other] < position[item] { continue }
    if is_needed(known, waiting, is_placed, item) { first = item }
  }

  first
}

fn is_needed(known: Precedences, waiting: Item?, is_placed: [Bool], item: Item) -> Bool {
  require 0 <= item < is_placed.size

  if is_placed[item] { return false }
  later = waiting else return true
  must_precede(known, item, later)
}

pub spec fn are_in_range(facts: [Precedence], size: Int) -> Bool {
  every fact in facts { 0 <= fact.earlier < size and 0 <= fact.later < size }
}

pub fn are_known_in_range(known: Precedences, size: Int) -> Bool {
  known.all(fact => 0 <= fact.earlier < size and 0 <= fact.later < size)
}

// A fact names this item, and the table doesn't have it.
pub spec fn is_unknown(facts: [Precedence], size: Int, item: Item) -> Bool {
  not (0 <= item < size) and any fact in facts { fact.earlier == item or fact.later == item }
}

// No item has to come before itself, or before one that's ahead of it.
pub spec fn none_broken(known: Precedences, order: [Item]) -> Bool {
  every j in 0..order.size {
    every i in 0..j + 1 { not must_precede(known, order[j], order[i]) }
  }
}

pub spec fn is_chain(known: Precedences, items: [Item]) -> Bool {
  every at in 1..items.size { must_precede(known, items[at - 1], items[at]) }
}

pub spec fn is_cycle(known: Precedences, items: [Item]) -> Bool {
  items.size > 0 and is_chain(known, items) and must_precede(known, items[items.size - 1], items[0])
}

// `is_cycle`, in terms of the facts as the caller gave them.
pub spec fn is_cycle_among(facts: [Precedence], items: [Item]) -> Bool {
  items.size > 0
    and facts.has(Precedence { earlier: items[items.size - 1], later: items[0] })
    and every at in 1..items.size {
      facts.has(Precedence { earlier: items[at - 1], later: items[at] })
    }
}

proof fn reversed_cycle(known: Precedences, opposite: Precedences, items: [Item]) {
  require is_cycle(opposite, items)
  require every fact in opposite { must_precede(known, fact.later, fact.earlier) }

  claim is_cycle(known, items.reversed())
}
