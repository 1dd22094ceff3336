import random
import /tests/model { Pairs }
import /tests/samples

fn items(sequence: [Int], sizes: [Size]) -> List<Int> {
  sequence.flat_map(group => List.filled_by(sizes[group], at => sizes[..group].sum() + at))
}

fn opposed(sequence: [Int], sizes: [Size]) -> Int {
  model.opposed(items(sequence.sorted(), sizes), items(sequence, sizes))
}

test "a few groups get the best sequence of all" (count: samples.TinySize, seed: u32) {
  var rng = random.new(seed)
  sizes = List.filled_by(count, _ => Size(1 + rng.below(3)))
  pairs = samples.true_pairs(edit rng, orders.as_given(count))

  found = farthest(samples.known(pairs), sizes)
  permitted = model.every_order(count).filter(sequence => model.obeys(sequence, pairs))
  expect permitted.has(found)
  expect permitted.map(sequence => opposed(sequence, sizes)).max() == opposed(found, sizes)
}

test "moves end where no permitted move helps" (count: samples.SmallSize, seed: u32) {
  var rng = random.new(seed)
  sizes = List.filled_by(count, _ => Size(1 + rng.below(2)))
  pairs = samples.true_pairs(edit rng, orders.as_given(count))

  found = by_moves(samples.known(pairs), sizes)
  expect model.has_each_once(found, count) and model.obeys(found, pairs)
  most = opposed(found, sizes)
  for from in 0..count {
    for to in 0..count {
      rest = found[..from] + found[from + 1..]
      moved = rest[..to] + [found[from]] + rest[to..]
      if model.obeys(moved, pairs) { expect opposed(moved, sizes) <= most }
    }
  }
}
