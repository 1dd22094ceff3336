// The moves that hinge on one gap of the order. Gap g lies between positions g - 1 and g.

import ./orders
import ./precedences { Precedences }
import ./reversals { Reversals }
import ./similarities { Item, Similarities }

pub type JointKind =
  // Everything before the gap is turned round.
  | front
  // Everything after the gap is turned round.
  | back
  // The two sides trade places, and neither is turned.
  | trade

// An affordable move. Its cost is what it adds to the count, and may be negative.
pub data WeakJoint { gap: Size, kind: JointKind, cost: Int }

// The order once the move has been made.
pub fn WeakJoint.applied_to(self, order: [Item]) -> List<Item> {
  require @gap <= order.size

  (front, back) = (order[..@gap], order[@gap..])
  match @kind {
    :front => front.reversed() + back
    :back => front + back.reversed()
    :trade => back + front
  }
}

// The positions of a precedence's two items.
data Link { earlier: Size, later: Size }

// The affordable moves, by gap and then by kind, of an order that obeys the precedences.
// allow(slow-guard): the work outweighs the check.
pub fn weak(
  similarities: Similarities,
  known: Precedences,
  order: [Item],
  allowance: Int,
) -> List<WeakJoint> {
  require orders.is_order(order, similarities.size())
  require precedences.are_known_in_range(known, order.size)

  changes = Reversals.of(similarities, order)
  position = orders.positions(order)
  links = known.map(fact => Link { earlier: position[fact.earlier], later: position[fact.later] })
  var found = List<WeakJoint>()
  for gap in 1..order.size {
    for kind in JointKind.all {
      if not is_move(order.size, gap, kind) { continue }
      cost = cost_of(changes, gap, kind)
      if cost <= allowance and not links.any(link => link.is_broken_by(gap, kind)) {
        found.push(WeakJoint { gap, kind, cost })
      }
    }
  }

  found
}

// Turning a side of one item is no move.
fn is_move(size: Size, gap: Size, kind: JointKind) -> Bool {
  match kind {
    :front => gap > 1
    :back => size - gap > 1
    :trade => true
  }
}

fn cost_of(changes: Reversals, gap: Size, kind: JointKind) -> Int {
  require 0 < gap < changes.size()

  (front, back) = (changes.change(0, gap), changes.change(gap, changes.size()))
  match kind {
    :front => front
    :back => back
    // A trade is the mirror image of turning both sides, and the two turns don't affect each other.
    :trade => front + back
  }
}

fn Link.is_broken_by(self, gap: Size, kind: JointKind) -> Bool {
  match kind {
    :front => @later < gap
    :back => gap <= @earlier
    :trade => @earlier < gap <= @later
  }
}
