// Recovers a hidden linear order from pairwise similarities, so that likeness fades with
// separation, and says where that order is undetermined.

pub module

must not panic

part src/steps, src/proofs/seriation

import ./src/blame
import ./src/direction
import ./src/exact
import ./src/exchanges
import ./src/groups
import ./src/joints
import ./src/orders
import ./src/precedences
import ./src/ranges
import ./src/reversals
import ./src/similarities as tables
import ./src/swaps
import ./src/violations

pub type Item = tables.Item
pub type Similarities = tables.Similarities
pub type TableError = tables.TableError
pub type Precedence = precedences.Precedence
pub type UnknownItem = precedences.UnknownItem
pub type Cycle = precedences.Cycle
pub type Stretch = orders.Stretch
pub type Exchange = exchanges.Exchange
pub type Violation = violations.Violation
pub type Direction = direction.Direction
pub type Range = ranges.Range
pub type WeakJoint = joints.WeakJoint
pub type JointKind = joints.JointKind

// An order, and how well it fits its table.
pub type Seriation {
  pub readonly order: List<Item>,
  pub readonly direction: Direction,
  pub readonly violation_count: Int,

  // In each of these, any two neighbors could trade places without changing the count or breaking a
  // precedence. That's only true of one trade at a time, so the table or the precedences may still
  // order items that are further apart. A run's items rise by number.
  pub readonly runs: List<Stretch>,

  // Any one of these could be reversed without changing the count or breaking a precedence. They
  // may nest or overlap. The whole order is left out, and so is whatever lies within one run.
  pub readonly reversible: List<Stretch>,

  // In any one of these, groups of items could trade places on the same terms, where a precedence
  // inside a group rules out reversing the stretch.
  pub readonly exchanges: List<Exchange>,
  similarities: Similarities,
  known: precedences.Precedences,
}
  claim orders.has_each_once(@order, @similarities.size())
  claim @violation_count == violations.total(@similarities, @order)
  claim precedences.are_known_in_range(@known, @order.size)
  claim precedences.none_broken(@known, @order)

// How firm each part of an order is.
pub data Report {
  // For each item, how far it could move by itself in an affordable order.
  ranges: List<Range>,

  // The affordable moves that hinge on one gap, by gap and then by kind.
  weak_joints: List<WeakJoint>,

  // The items that are related, directly or through others, by a similarity above the table's
  // lowest. Each group is listed by position, and the groups by their first positions.
  groups: List<List<Item>>,

  // For each item, how many of the violations it's in.
  blame: List<Int>,
}

pub data NegativeAllowance { allowance: Int }

pub NegativeAllowance is Shown {
  fn text(self) -> Text { "the allowance is {@allowance}, but it can't be negative" }
}

// Looks for an order that obeys the facts, and in which likeness fades with separation.
pub fn seriate(similarities: Similarities, facts: [Precedence] = []) -> Seriation
    fails UnknownItem | Cycle {
  claim terminates

  // Every item is in the order once.
  claim if succeeds { orders.has_each_once(result.order, similarities.size()) }

  // The order obeys every fact, unless one names an unknown item or they really form a cycle.
  claim if succeeds { obeys(facts, result.order) }
  claim if fails Cycle(cycle) { precedences.is_cycle_among(facts, cycle.items) }
  claim (fails UnknownItem) == not precedences.are_in_range(facts, similarities.size())
  claim if fails UnknownItem(unknown) {
    precedences.is_unknown(facts, similarities.size(), unknown.item)
  }

  // The count is exact.
  claim if succeeds {
    result.violation_count == violations.total(similarities, result.order)
  }

  // The reverse order has the same count, which is why it takes a fact to give the direction.
  claim if succeeds {
    result.violation_count == violations.total(similarities, result.order.reversed())
  }

  // It fits as well as the rows' own order, and as well as their reverse, if that obeys the facts.
  spec own = range_list(0, similarities.size())
  claim if succeeds and every fact in facts { fact.earlier < fact.later } {
    result.violation_count <= violations.total(similarities, own)
  }

  claim if succeeds and every fact in facts { fact.earlier > fact.later } {
    result.violation_count <= violations.total(similarities, own.reversed())
  }

  // With up to 8 items, no order that obeys the facts has fewer violations.
  claim if succeeds and similarities.size() <= 8 {
    every other: List<Item> {
      if orders.has_each_once(other, similarities.size()) and obeys(facts, other) {
        result.violation_count <= violations.total(similarities, other)
      }
    }
  }

  // The result keeps the table and the facts that it was made with.
  claim if succeeds { identical(result.similarities, similarities) }
  claim if succeeds {
    every fact: Precedence { result.known.has(fact) == facts.has(fact) }
  }

  // No swap of neighbors lowers the count, unless a fact forbids it.
  claim if succeeds {
    every at in 0..result.order.size - 1 {
      is_pinned(facts, result.order, at) or swaps.effect(similarities, result.order, at) >= 0
    }
  }

  // Two neighbors share a run just when no fact forbids their swap, and it keeps the count.
  claim if succeeds {
    every at in 0..result.order.size - 1 {
      swaps.is_in_run(result.runs, at)
        == (not is_pinned(facts, result.order, at)
          and swaps.effect(similarities, result.order, at) == 0)
    }
  }

  // Each run lies within the order, has two items or more, and ends before the next one starts.
  claim if succeeds {
    every run in result.runs { run.start + 2 <= run.end <= result.order.size }
  }

  claim if succeeds {
    every later in 0..result.runs.size {
      every earlier in 0..later { result.runs[earlier].end <= result.runs[later].start }
    }
  }

  // In every run, the item numbers rise.
  claim if succeeds {
    every run in result.runs {
      every at in run.start..run.end - 1 { result.order[at] < result.order[at + 1] }
    }
  }

  // A stretch is listed as reversible just when it could be turned round at no cost, and neither
  // the direction nor a run says so already.
  claim if succeeds {
    every stretch in result.reversible {
      stretch.start + 2 <= stretch.end <= result.order.size
        and is_reversible(similarities, facts, result.order, stretch.start, stretch.end)
        and not is_reported(result.order.size, result.runs, stretch.start, stretch.end)
    }
  }

  claim if succeeds {
    every start in 0..result.order.size {
      every end in start + 2..result.order.size + 1 {
        if is_reversible(similarities, facts, result.order, start, end) {
          is_reported(result.order.size, result.runs, start, end)
            or result.reversible.has(Stretch { start, end })
        }
      }
    }
  }

  claim if succeeds { reversals.are_in_sequence(result.reversible) }

  // Each exchange gives an order that obeys the facts and has the same count.
  claim if succeeds {
    every exchange in result.exchanges {
      exchange.is_within(result.order.size)
        and is_equally_good(similarities, facts, result.order, exchange.applied_to(result.order))
    }
  }

  // The direction is unknown just when there are no facts.
  claim if succeeds { (result.direction is :unknown) == facts.is_empty() }

  // It's only ambiguous if an order that runs mostly the other way obeys them and fits as well.
  claim if succeeds and result.direction is :ambiguous {
    any rival: List<Item> {
      direction.is_rival(similarities, result.order, rival) and obeys(facts, rival)
    }
  }

  // With up to 8 items, it's only known if there's no such order.
  claim if succeeds and result.direction is :known and similarities.size() <= 8 {
    every rival: List<Item> {
      not (direction.is_rival(similarities, result.order, rival) and obeys(facts, rival))
    }
  }

  seriate_with(similarities, facts, exact.limit)
}

// Lists every violation. A noisy table of n items may have n³/10 or so, which is why they aren't
// stored. If `violation_count` is too many to hold, use `violations_ending_at`.
pub fn Seriation.violations(self) -> List<Violation> {
  claim result.size == @violation_count
  claim every found in result { violations.is_violation_in(@similarities, @order, found) }

  claim every end in 0..@order.size { violations.covers(@similarities, result, @order, end) }

  var found = List<Violation>()
  for end in 0..@order.size {
    invariant found.size == violations.total(@similarities, @order[..end])

    found.append(@violations_ending_at(end))
  }

  found
}

// Lists the violations whose last item is `order[position]`.
pub fn Seriation.violations_ending_at(self, position: Size) -> List<Violation> {
  require position < @order.size

  // These are all of them, and no others. Their number is this position's share of the count.
  claim violations.covers(@similarities, result, @order, position)
  claim every found in result {
    found.last == @order[position] and violations.is_violation_in(@similarities, @order, found)
  }

  claim result.size
    == violations.total(@similarities, @order[..position + 1])
      - violations.total(@similarities, @order[..position])

  violations.ending_at(@similarities, @order, position)
}

// Says how firm the order is, to someone who'd put up with `allowance` more violations. Another
// order is affordable if it obeys the facts, and adds no more than that to the count.
pub fn Seriation.report(self, allowance: Int) -> Report fails NegativeAllowance {
  claim terminates
  claim fails == (allowance < 0)

  // Each item can afford both ends of its range, and no position outside it.
  claim if succeeds {
    result.ranges.size == @order.size and every from, item in @order {
      ranges.is_exact(@similarities, @known, @order, allowance, from, result.ranges[item])
    }
  }

  // The weak joints are just the affordable moves, each with its exact cost.
  claim if succeeds {
    every joint in result.weak_joints {
      joints.is_exact(@similarities, @known, @order, allowance, joint)
    }
  }

  claim if succeeds {
    every gap in 1..@order.size {
      every kind: JointKind {
        if joints.is_weak(@similarities, @known, @order, allowance, gap, kind) {
          joints.is_listed(result.weak_joints, gap, kind)
        }
      }
    }
  }

  claim if succeeds { joints.are_in_sequence(result.weak_joints) }

  // Every item is in exactly one group, which has just the items that are linked to it.
  claim if succeeds {
    every item in @order { groups.is_in_one(result.groups, item) }
  }

  claim if succeeds {
    every group in result.groups { groups.is_group(@similarities, group) }
  }

  // Each item's blame is exact.
  claim if succeeds {
    result.blame.size == @order.size
      and every at, item in @order { result.blame[item] == blame.share(@similarities, @order, at) }
  }

  if allowance < 0 { fail NegativeAllowance { allowance } }
  Report {
    ranges: ranges.by_item(@similarities, @known, @order, allowance),
    weak_joints: joints.weak(@similarities, @known, @order, allowance),
    groups: groups.of(@similarities, @order),
    blame: blame.by_item(@similarities, @order),
  }
}

// What the claims mean by their terms.

spec fn obeys(facts: [Precedence], order: [Item]) -> Bool {
  every fact in facts { orders.comes_before(order, fact.earlier, fact.later) }
}

// A fact says that the item at this position comes before the next one.
spec fn is_pinned(facts: [Precedence], order: [Item], at: Int) -> Bool {
  require 0 <= at < order.size - 1

  facts.has(Precedence { earlier: order[at], later: order[at + 1] })
}

// No fact is about two items of this stretch, and reversing it keeps the count.
spec fn is_reversible(
  similarities: Similarities,
  facts: [Precedence],
  order: [Item],
  start: Int,
  end: Int,
) -> Bool {
  opaque

  require 0 <= start <= end <= order.size

  reversals.effect(similarities, order, start, end) == 0 and every j in start..end {
    every i in start..j {
      not facts.has(Precedence { earlier: order[i], later: order[j] })
    }
  }
}

// The other order holds the same items, obeys the facts and has the same count.
spec fn is_equally_good(
  similarities: Similarities,
  facts: [Precedence],
  order: [Item],
  other: [Item],
) -> Bool {
  orders.has_each_once(other, order.size)
    and violations.total(similarities, other) == violations.total(similarities, order)
    and obeys(facts, other)
}

// The stretch is the whole order, or lies within one run.
spec fn is_reported(size: Int, runs: [Stretch], start: Int, end: Int) -> Bool {
  (start == 0 and end == size) or any run in runs { run.start <= start and end <= run.end }
}
