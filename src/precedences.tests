import random
import /tests/model { Pairs }
import /tests/samples { Drawn }

fn enforced(pairs: Pairs, preferred: [Item]) -> List<Item> {
  enforce(checked(samples.facts(pairs), preferred.size), preferred)
}

expect enforced([], []) == []
expect enforced([(3, 1)], [0, 1, 2, 3]) == [0, 3, 1, 2]
expect enforce_by_delay(samples.known([(3, 1)]), [0, 1, 2, 3]) == [0, 2, 3, 1]
expect enforced([(1, 0), (2, 0)], [0, 2, 1]) == [2, 1, 0]
expect enforced([(0, 2)], [0, 1]) fails UnknownItem { item: 2 }
expect enforced([(-1, 0)], [0, 1]) fails UnknownItem { item: -1 }
expect enforced([(1, 1)], [0, 1]) fails Cycle { items: [1] }
expect "{Cycle { items: [1, 2] }}" == "the precedences form a cycle: 1 before 2 before 1"
expect "{UnknownItem { item: 7 }}" == "a precedence names item 7, which isn't in the table"

test "a cycle leaves out the items that only wait for it" {
  expect enforced([(1, 0), (1, 2), (2, 3), (3, 1)], [0, 1, 2, 3]) fails Cycle { items: [2, 3, 1] }
}

test "an order that obeys the precedences is kept" (size: samples.SmallSize, seed: u32) {
  Drawn { order, pairs, .. } = samples.draw_arbitrary(size, seed)
  expect enforced(pairs, order) == order
}

test "an order is said to obey them just when the model says so" (
  size: samples.TinySize,
  seed: u32,
) {
  pairs = samples.draw_arbitrary(size, seed).pairs
  for order in model.every_order(size) {
    expect are_obeyed(samples.known(pairs), order) == model.obeys(order, pairs)
  }
}

type OneOfEight = Int where 0 <= it < 8

test "any precedences are obeyed or have a cycle" (
  drawn: List<(OneOfEight, OneOfEight)>,
  seed: u32,
) {
  var rng = random.new(seed)
  pairs = drawn.map(((a, b)) => (Int(a), Int(b)))
  order = enforced(pairs, samples.shuffled(edit rng, 8)) catch Cycle(cycle) {
    expect model.is_cycle(cycle.items, pairs)
    return
  }

  expect model.has_each_once(order, 8) and model.obeys(order, pairs)
}
