// The rules of NOTES.md, on generated input.

import random
import seriation { Stretch }
import ./model
import ./results { each_limit, exchanged, ordered_each_way, ordered_with }
import ./samples { Drawn, MediumSize, SmallSize, TinySize, rows_by }
import ./summaries { summary }

test "the result agrees with the model on any table" (size: SmallSize, seed: u32) {
  Drawn { rows, pairs, .. } = samples.draw_arbitrary(size, seed)
  found = ordered_each_way(rows, pairs)
  expect model.has_each_once(found.order, size) and model.obeys(found.order, pairs)
  expect found.violation_count == model.count(rows, found.order)
  expect found.violations().map(triple => (triple.first, triple.middle, triple.last)).sorted()
    == model.violations(rows, found.order)
  expect not model.has_better_swap(rows, found.order, pairs)
  expect not model.has_better_move(rows, found.order, pairs)
  expect not model.has_falling_tie(rows, found.order, pairs)
  expect (found.direction is :unknown) == pairs.is_empty()
}

test "a perfect order is found if the precedences allow one" (size: MediumSize, seed: u32) {
  Drawn { rows, order, pairs, .. } = samples.draw_perfect(size, seed, each(samples.Kind.all))
  expect model.count(rows, order) == 0

  limit = each_limit()
  expect model.count(rows, ordered_with(rows, [], limit).order) == 0
  guided = ordered_with(rows, pairs, limit)
  expect model.count(rows, guided.order) == 0 and model.obeys(guided.order, pairs)
}

test "the undetermined stretches are the model's" (size: SmallSize, seed: u32) {
  Drawn { rows, pairs, .. } = samples.draw_each(size, seed)
  found = ordered_each_way(rows, pairs)
  var reversible = List<Stretch>()
  for start in 0..size {
    for end in start + 2..=size {
      is_free = model.is_free(rows, found.order, pairs, start, end)
      is_in_run = found.runs.any(run => run.start <= start and end <= run.end)
      if end - start == 2 { expect is_in_run == is_free }
      if is_free and not is_in_run and end - start < size {
        reversible.push(Stretch { start, end })
      }
    }
  }

  expect found.reversible == reversible
}

test "each exchange gives another order that's as good" (size: SmallSize, seed: u32) {
  Drawn { rows, pairs, .. } = samples.draw_each(size, seed)
  found = ordered_each_way(rows, pairs)
  for exchange in found.exchanges {
    Stretch { start, end } = exchange.stretch
    groups = exchange.parts.map(part => copy found.order[part.start..part.end])
    expect groups.flatten() == found.order[start..end]

    other = found.order[..start] + groups.reversed().flatten() + found.order[end..]
    expect other == exchange.applied_to(found.order) and other != found.order
    expect model.obeys(other, pairs) and model.count(rows, other) == found.violation_count
    expect not model.is_free(rows, found.order, pairs, start, end)
    expect found.exchanges.count(listed => listed == exchange) == 1
  }
}

test "a perfect order looks determined only if its reverse is its one rival" (
  size: TinySize,
  seed: u32,
) {
  rows = samples.draw_perfect(size, seed).rows
  found = ordered_each_way(rows)
  perfect_count = model.every_order(size).count(order => model.count(rows, order) == 0)
  expect (found.runs.is_empty() and found.reversible.is_empty())
    == (size < 2 or (size > 2 and perfect_count == 2))
}

test "each item that could be elsewhere in a perfect order is in a reported stretch" (
  size: TinySize,
  seed: u32,
) {
  Drawn { rows, pairs, .. } = samples.draw_perfect(size, seed, each(samples.Kind.all))
  if pairs.is_empty() { return }

  found = ordered_each_way(rows, pairs)
  others = model.every_order(size).filter(other => {
    other != found.order and model.obeys(other, pairs) and model.count(rows, other) == 0
  })

  reported = found.runs + found.reversible + found.exchanges.map(exchange => exchange.stretch)
  expect reported.is_empty() == others.is_empty()
  for at, item in found.order {
    if others.any(other => other[at] != item) {
      expect reported.any(stretch => stretch.start <= at < stretch.end)
    }
  }
}

test "a perfect order's direction is ambiguous just when it has a rival" (
  size: TinySize,
  seed: u32,
) {
  Drawn { rows, pairs, .. } = samples.draw_perfect(size, seed)
  if pairs.is_empty() { return }

  found = ordered_each_way(rows, pairs)
  expect (found.direction is :ambiguous) == model.has_rival(rows, found.order, pairs)
}

test "four items with no ties and one fact are ambiguous just when they have a rival" {
  (earlier, later) = (each(0..4), each(0..4))
  if earlier == later { return }

  limit = each_limit()
  for ranks in model.every_order(6) {
    rows = rows_by(4, (a, b) => ranks[b * (b - 1) / 2 + a])
    found = ordered_with(rows, [(earlier, later)], limit)
    expect (found.direction is :ambiguous) == model.has_rival(rows, found.order, [(earlier, later)])
  }
}

// The search doesn't guarantee this, so the seeds are fixed.
test "a few facts don't settle the direction of many items that only resemble one hub" {
  var rng = random.new(each(0..100))
  hidden = samples.shuffled(edit rng, 20 + rng.below(11))
  hub = hidden[hidden.size / 2]
  pairs = copy samples.true_pairs(edit rng, hidden).first_items(3)

  // Only the hub's place affects the count, so the items that no fact names can all change sides.
  rows = rows_by(hidden.size, (a, b) => if a == hub or b == hub { 1 } else { 0 })
  expect ordered_each_way(rows, pairs).direction != :known
}

test "a known direction has no rival among the orders that the result lists" (seed: u32) {
  var rng = random.new(seed)
  limit = each_limit()
  for _ in 0..10 {
    // A table that's nearly all ties has long stretches that can move, despite its violations.
    size = 5 + rng.below(6)
    unlike = List.filled_by(2 + rng.below(3), _ => (rng.below(size), rng.below(size)))
    rows = rows_by(size, (a, b) => -unlike.count(pair => pair == (a, b) or pair == (b, a)))

    found = ordered_with(rows, samples.unrelated_pairs(edit rng, size), limit)
    if found.direction is not :known { continue }

    listed = found.reversible.map(stretch => model.turned(found.order, stretch.start, stretch.end))
      + exchanged(found)
    for other in listed {
      expect 4 * model.opposed(found.order, other) <= size * (size - 1)
    }
  }
}

test "on any table, an ambiguous direction has a rival" (size: TinySize, seed: u32) {
  Drawn { rows, pairs, .. } = samples.draw_arbitrary(size, seed)
  found = ordered_each_way(rows, pairs)
  if found.direction is :ambiguous { expect model.has_rival(rows, found.order, pairs) }
}

test "only comparisons and the set of facts decide the result" (size: SmallSize, seed: u32) {
  var drawn = samples.draw_arbitrary(size, seed)
  (rows, pairs) = (drawn.rows, drawn.pairs)

  // The values keep their ranks, each zero gets either sign, and the diagonal holds anything.
  scale = [-F64.infinity(), -1e-300, 0.0, 1e-300, F64.max_value(), F64.infinity()]
  var rescaled = rows.map(row => row.map(value => scale[value.to_int_clamped(-2, 3) + 2]))
  for at, edit row in rescaled {
    for edit value in row {
      if value == 0.0 and drawn.rng.chance(0.5) { value = -0.0 }
    }

    row[at] = [0.0 / 0.0, F64.infinity(), -F64.infinity()][drawn.rng.below(3)]
  }

  (limit, repeated) = (each_limit(), pairs.reversed() + pairs)
  expect summary(ordered_with(rescaled, repeated, limit), 3)
    == summary(ordered_with(rows, pairs, limit), 3)
}
