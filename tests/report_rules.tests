// The report's rules, on generated input.

import random
import seriation { Seriation }
import ./model { Pairs, Rows }
import ./results { ordered_each_way }
import ./samples { SmallSize }

data Sample { rows: Rows, pairs: Pairs, found: Seriation, allowance: Int }

// The facts needn't agree with the table, and the allowance is often near the cost of some move.
fn sample(size: SmallSize, seed: u32) -> Sample {
  var drawn = samples.draw_each(size, seed)
  edit rng = drawn.rng
  pairs = if rng.chance(0.5) { drawn.pairs } else { samples.unrelated_pairs(edit rng, size) }
  allowance = [0, rng.below(size + 1), rng.below(size * size + 1), Int.max_value()][rng.below(4)]
  found = ordered_each_way(drawn.rows, pairs)
  Sample { rows: drawn.rows, pairs, found, allowance }
}

test "the ranges are the model's" (size: SmallSize, seed: u32) {
  Sample { rows, pairs, found, allowance } = sample(size, seed)
  expect found.report(allowance).ranges.map(range => (Int(range.lowest), Int(range.highest)))
    == List.filled_by(size, item => model.range(rows, found.order, pairs, allowance, item))
}

test "the weak joints, and the orders that they give, are the model's" (
  size: SmallSize,
  seed: u32,
) {
  Sample { rows, pairs, found, allowance } = sample(size, seed)
  moves = found.report(allowance).weak_joints.map(joint => model.Move {
    gap: joint.gap,
    kind: joint.kind.name,
    cost: joint.cost,
    order: joint.applied_to(found.order),
  })

  expect moves == model.weak_joints(rows, found.order, pairs, allowance)
}

test "the groups are the model's" (size: SmallSize, seed: u32) {
  Sample { rows, found, allowance, .. } = sample(size, seed)
  expect found.report(allowance).groups == model.groups(rows, found.order)
}

test "a few scattered links make the model's groups" (size: SmallSize, seed: u32) {
  var rng = random.new(seed)
  links = List.filled_by(size, _ => (rng.below(size), rng.below(size)))
  rows = List.filled_by(size, a => {
    List.filled_by(size, b => F64(links.count(link => link == (a, b) or link == (b, a))))
  })

  found = ordered_each_way(rows, samples.unrelated_pairs(edit rng, size))
  expect found.report(0).groups == model.groups(rows, found.order)
}

test "the blame is the model's" (size: SmallSize, seed: u32) {
  Sample { rows, found, allowance, .. } = sample(size, seed)
  expect found.report(allowance).blame
    == List.filled_by(size, item => model.blame(rows, found.order, item))
}
