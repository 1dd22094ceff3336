// The moves that hinge on one gap of the order. Gap g lies between positions g - 1 and g.

part proofs/joints

import ./allowances
import ./orders
import ./precedences { Precedences, must_precede, none_broken }
import ./reversals { Reversals }
import ./similarities { Item, Similarities }
import ./violations

pub type JointKind =
  // Everything before the gap is turned round.
  | front
  // Everything after the gap is turned round.
  | back
  // The two sides trade places, and neither is turned.
  | trade

// An affordable move. Its cost is what it adds to the count, and may be negative.
pub data WeakJoint { gap: Size, kind: JointKind, cost: Int }

// The order once the move has been made.
pub fn WeakJoint.applied_to(self, order: [Item]) -> List<Item> {
  require @gap <= order.size

  claim result == after_move(order, @gap, @kind)

  (front, back) = (order[..@gap], order[@gap..])
  match @kind {
    :front => front.reversed() + back
    :back => front + back.reversed()
    :trade => back + front
  }
}

// The positions of a precedence's two items.
data Link { earlier: Size, later: Size }

// The affordable moves, by gap and then by kind, of an order that obeys the precedences.
// allow(slow-guard): the work outweighs the check.
pub fn weak(
  similarities: Similarities,
  known: Precedences,
  order: [Item],
  allowance: Int,
) -> List<WeakJoint> {
  require orders.is_order(order, similarities.size())
  require precedences.are_known_in_range(known, order.size)

  claim are_in_sequence(result)
  claim if none_broken(known, order) {
    every joint in result { is_exact(similarities, known, order, allowance, joint) }
  }

  claim if none_broken(known, order) {
    every gap in 1..order.size {
      every kind: JointKind {
        if is_weak(similarities, known, order, allowance, gap, kind) {
          is_listed(result, gap, kind)
        }
      }
    }
  }

  changes = Reversals.of(similarities, order)
  links = links_in(known, order)
  var found = List<WeakJoint>()
  for gap in 1..order.size {
    invariant are_in_sequence(found) and every joint in found { joint.gap < gap }
    invariant if none_broken(known, order) {
      every joint in found { is_exact(similarities, known, order, allowance, joint) }
    }

    invariant if none_broken(known, order) {
      every done in 1..gap {
        every kind: JointKind {
          if is_weak(similarities, known, order, allowance, done, kind) {
            is_listed(found, done, kind)
          }
        }
      }
    }

    proof reversals.effect_is_bounded(similarities, order, 0, gap)
    proof reversals.effect_is_bounded(similarities, order, gap, order.size)
    (front, back) = (changes.change(0, gap), changes.change(gap, order.size))
    moves: List<WeakJoint> = [
      WeakJoint { gap, kind: :front, cost: front },
      WeakJoint { gap, kind: :back, cost: back },
      // A trade is the mirror image of turning both sides, and neither turn affects the other.
      WeakJoint { gap, kind: :trade, cost: front + back },
    ]

    prove every move in moves {
      move.cost == allowances.cost(similarities, order, after_move(order, gap, move.kind))
    } by {
      cost_from_turns(similarities, order, gap, move.kind)
    }

    prove every move in moves {
      if none_broken(known, order) {
        links.any(link => link.is_broken_by(move))
          != none_broken(known, after_move(order, gap, move.kind))
      }
    } by {
      links_obeyed(known, order, links, move)
    }

    kept = moves.filter(move => {
      move.cost <= allowance
        and not move.turns_one_item(order.size)
        and not links.any(link => link.is_broken_by(move))
    })

    prove are_in_sequence(kept)
    prove every joint in kept {
      if none_broken(known, order) { is_exact(similarities, known, order, allowance, joint) }
    }

    prove every kind: JointKind {
      if none_broken(known, order) and is_weak(similarities, known, order, allowance, gap, kind) {
        is_listed(kept, gap, kind)
      }
    } by {
      prove moves[Int(kind)].kind == kind
      prove kept.has(moves[Int(kind)])
    }

    found.append(kept)
  }

  found
}

// allow(slow-guard): the work outweighs the check.
fn links_in(known: Precedences, order: [Item]) -> List<Link> {
  require orders.is_order(order, order.size) and precedences.are_known_in_range(known, order.size)

  claim are_links(known, order, result)

  position = orders.positions(order)
  prove every item in 0..order.size {
    position[item] < order.size and order[position[item]] == item
  }

  known.keys().map(fact => Link { earlier: position[fact.earlier], later: position[fact.later] })
}

fn WeakJoint.turns_one_item(self, size: Size) -> Bool {
  match @kind {
    :front => @gap == 1
    :back => size - @gap == 1
    :trade => false
  }
}

fn Link.is_broken_by(self, move: WeakJoint) -> Bool {
  match move.kind {
    :front => @later < move.gap
    :back => move.gap <= @earlier
    :trade => @earlier < move.gap <= @later
  }
}

// What the claims mean by a move, and by a weak one.

pub spec fn after_move(order: [Item], gap: Int, kind: JointKind) -> [Item] {
  require 0 <= gap <= order.size

  match kind {
    :front => order[..gap].reversed() + order[gap..]
    :back => order[..gap] + order[gap..].reversed()
    :trade => order[gap..] + order[..gap]
  }
}

// The gap is between neighbors, the move doesn't just turn one item, and it's affordable.
pub spec fn is_weak(
  similarities: Similarities,
  known: Precedences,
  order: [Item],
  allowance: Int,
  gap: Int,
  kind: JointKind,
) -> Bool {
  0 < gap < order.size
    and (kind is not :front or gap >= 2)
    and (kind is not :back or gap <= order.size - 2)
    and allowances.is_affordable(
      similarities,
      known,
      order,
      allowance,
      after_move(order, gap, kind),
    )
}

// The joint is weak, and has its true cost.
pub spec fn is_exact(
  similarities: Similarities,
  known: Precedences,
  order: [Item],
  allowance: Int,
  joint: WeakJoint,
) -> Bool {
  opaque

  is_weak(similarities, known, order, allowance, joint.gap, joint.kind)
    and joint.cost == allowances.cost(similarities, order, after_move(order, joint.gap, joint.kind))
}

pub spec fn is_listed(joints: [WeakJoint], gap: Int, kind: JointKind) -> Bool {
  any joint in joints { joint.gap == gap and joint.kind == kind }
}

// They're listed by gap and then by kind, and none is listed twice.
pub spec fn are_in_sequence(joints: [WeakJoint]) -> Bool {
  every j in 0..joints.size {
    every i in 0..j {
      joints[i].gap < joints[j].gap
        or (joints[i].gap == joints[j].gap and Int(joints[i].kind) < Int(joints[j].kind))
    }
  }
}
