import /tests/model
import /tests/samples { Drawn }

test "a stray item goes all the way home" {
  similarities = Similarities.from_rows(samples.rows_on_line([0, 1, 2, 3, 4, 5]))
  var order: List<Item> = [4, 0, 1, 2, 3, 5]
  _ = improve(similarities, Set(), edit order, 6)
  expect order == [0, 1, 2, 3, 4, 5]
}

test "insertions gain what they report, until none helps" (size: samples.SmallSize, seed: u32) {
  Drawn { rows, order: start, pairs, .. } = samples.draw_arbitrary(size, seed)
  var order = copy start
  loop {
    before = model.count(rows, order)
    change = improve(Similarities.from_rows(rows), samples.known(pairs), edit order, size)
    expect change <= 0 and model.count(rows, order) == before + change
    expect model.has_each_once(order, size) and model.obeys(order, pairs)
    if change == 0 { break }
  }

  least = model.count(rows, order)
  for from in 0..size {
    for to in 0..size {
      rest = order[..from] + order[from + 1..]
      moved = rest[..to] + [order[from]] + rest[to..]
      if model.obeys(moved, pairs) { expect model.count(rows, moved) >= least }
    }
  }
}

test "a walk gives the change at each step, until a precedence or its reach stops it" {
  similarities = Similarities.from_rows(samples.rows_on_line([0, 1, 2, 3, 4]))
  order: List<Item> = [0, 1, 2, 3, 4]
  lineup = Lineup { order }
  expect walk(similarities, Set(), lineup, 0, :later, 5) == [0, 3, 5, 6, 6]
  expect walk(similarities, Set(), lineup, 4, :earlier, 2) == [0, 3, 5]
  expect walk(similarities, samples.known([(0, 2)]), lineup, 0, :later, 5) == [0, 3]
  expect walk(similarities, Set(), lineup, 0, :earlier, 5) == [0]
}
