// Why a move's cost is in the table of reversals, and which precedences it breaks.

part of joints

// A trade is the mirror image of turning both sides, and the two turns don't affect each other.
proof fn cost_from_turns(similarities: Similarities, order: [Item], gap: Int, kind: JointKind) {
  require 0 < gap < order.size

  spec front = reversals.effect(similarities, order, 0, gap)
  spec back = reversals.effect(similarities, order, gap, order.size)
  claim allowances.cost(similarities, order, after_move(order, gap, kind)) == match kind {
    :front => front
    :back => back
    :trade => front + back
  }

  once = reversals.turned(order, 0, gap)
  prove once == order[..gap].reversed() + order[gap..]
  prove reversals.turned(order, gap, order.size) == order[..gap] + order[gap..].reversed()
  twice = reversals.turned(once, gap, order.size)
  prove twice == order[..gap].reversed() + order[gap..].reversed()
  prove twice.reversed() == order[gap..] + order[..gap]
  reversals.other_unaffected(similarities, order, 0, gap, gap, order.size)
  violations.mirrored_total(similarities, twice)
}

// Where the item at this position goes.
spec fn destination(size: Int, gap: Int, kind: JointKind, at: Int) -> Int {
  match kind {
    :front => if at < gap { gap - 1 - at } else { at }
    :back => if at < gap { at } else { size - 1 + gap - at }
    :trade => if at < gap { at + size - gap } else { at - gap }
  }
}

// Where the item that ends up at this position came from.
spec fn origin(size: Int, gap: Int, kind: JointKind, at: Int) -> Int {
  destination(size, if kind is :trade { size - gap } else { gap }, kind, at)
}

proof fn pair_after_move(order: [Item], gap: Int, kind: JointKind, earlier: Int, later: Int) {
  require 0 < gap < order.size, 0 <= earlier < later < order.size

  spec other = after_move(order, gap, kind)
  spec i = destination(order.size, gap, kind, earlier)
  spec j = destination(order.size, gap, kind, later)
  claim other.size == order.size and 0 <= i < order.size and 0 <= j < order.size
  claim other[i] == order[earlier] and other[j] == order[later]
  claim (j < i) == is_flipped(gap, kind, earlier, later)
}

// The move puts the items at these two positions the other way round.
spec fn is_flipped(gap: Int, kind: JointKind, earlier: Int, later: Int) -> Bool {
  match kind {
    :front => later < gap
    :back => gap <= earlier
    :trade => earlier < gap <= later
  }
}

proof fn move_obeys(known: Precedences, order: [Item], gap: Int, kind: JointKind) {
  require 0 < gap < order.size, none_broken(known, order)

  spec other = after_move(order, gap, kind)
  spec flips_none = every later in 0..order.size {
    every earlier in 0..later {
      not (must_precede(known, order[earlier], order[later])
        and is_flipped(gap, kind, earlier, later))
    }
  }

  claim none_broken(known, other) == flips_none

  prove other.size == order.size
  if none_broken(known, other) {
    prove every later in 0..order.size {
      every earlier in 0..later {
        not (must_precede(known, order[earlier], order[later])
          and is_flipped(gap, kind, earlier, later))
      }
    } by {
      pair_after_move(order, gap, kind, earlier, later)
    }
  } else if flips_none {
    prove every j in 0..other.size {
      every i in 0..j + 1 { not must_precede(known, other[j], other[i]) }
    } by {
      prove other[i] == order[origin(order.size, gap, kind, i)]
      prove other[j] == order[origin(order.size, gap, kind, j)]
    }
  }
}

// There's a link for each precedence, and no other.
spec fn are_links(known: Precedences, order: [Item], links: [Link]) -> Bool {
  opaque

  (every link in links {
    link.earlier < order.size
      and link.later < order.size
      and must_precede(known, order[link.earlier], order[link.later])
  })
    and every later in 0..order.size {
      every earlier in 0..later {
        if must_precede(known, order[earlier], order[later]) {
          any link in links { link.earlier == earlier and link.later == later }
        }
      }
    }
}

proof fn links_obeyed(known: Precedences, order: [Item], links: [Link], move: WeakJoint) {
  require 0 < move.gap < order.size, none_broken(known, order), are_links(known, order, links)

  claim links.any(link => link.is_broken_by(move))
    != none_broken(known, after_move(order, move.gap, move.kind))

  move_obeys(known, order, move.gap, move.kind)
  prove every link in links { link.earlier < link.later }
}
