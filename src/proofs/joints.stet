// Why a move's cost is in the table of reversals, and which precedences it breaks.

part of joints

// A trade is the mirror image of turning both sides, and the two turns don't affect each other.
proof fn cost_from_turns(similarities: Similarities, order: [Item], gap: Int, kind: JointKind) {
  require 0 < gap < order.size

  spec front = reversals.effect(similarities, order, 0, gap)
  spec back = reversals.effect(similarities, order, gap, order.size)
  claim allowances.cost(similarities, order, after_move(order, gap, kind)) == match kind {
    :front => front
    :back => back
    :trade => front + back
  }

  once = reversals.turned(order, 0, gap)
  twice = reversals.turned(once, gap, order.size)
  prove twice.reversed() == order[gap..] + order[..gap]
  reversals.other_unaffected(similarities, order, 0, gap, gap, order.size)
  violations.mirrored_total(similarities, twice)
}

// There's a link for each precedence, and no other.
spec fn are_links(known: Precedences, order: [Item], links: [Link]) -> Bool {
  opaque

  (every link in links {
    link.earlier < order.size
      and link.later < order.size
      and must_precede(known, order[link.earlier], order[link.later])
  })
    and every later in 0..order.size {
      every earlier in 0..later {
        if must_precede(known, order[earlier], order[later]) {
          any link in links { link.earlier == earlier and link.later == later }
        }
      }
    }
}

proof fn links_obeyed(known: Precedences, order: [Item], links: [Link], move: WeakJoint) {
  require 0 < move.gap < order.size, none_broken(known, order), are_links(known, order, links)

  claim links.any(link => link.is_broken_by(move))
    != none_broken(known, after_move(order, move.gap, move.kind))
}
