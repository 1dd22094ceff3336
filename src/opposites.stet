// Puts groups of items as nearly backward as the precedences between them allow.
//
// The groups are numbered in their present order, which obeys the precedences. Two items are
// opposed if their groups have changed sides. Opposing the most pairs is a hard problem in general,
// so the answer is only exact for a few groups.

import ./orders
import ./precedences { Precedences, must_precede }
import ./similarities { max_items }

// The exact search takes twice as long for each further group.
const max_exact_groups = 12

// The first few groups of a sequence, and how many pairs they oppose, among themselves and with the
// groups that are still to come.
data Opening { sequence: List<Int>, opposed: Int }

// Returns a sequence of the groups that obeys the precedences, given the size of each group.
pub fn farthest(between: Precedences, sizes: [Size]) -> List<Int> {
  require are_small(sizes)

  claim is_sequence(result, sizes.size)

  if sizes.size <= max_exact_groups and by_search(between, sizes) is some(sequence) {
    return sequence
  }

  by_moves(between, sizes)
}

// What can follow an opening only depends on which groups it holds, so it's enough to keep the best
// one for each set of groups. Returns none if the precedences form a cycle.
fn by_search(between: Precedences, sizes: [Size]) -> List<Int>? {
  require are_small(sizes) and sizes.size <= max_exact_groups

  claim if result is some(sequence) { is_sequence(sequence, sizes.size) }

  count = sizes.size
  var openings = Map<List<Bool>, Opening>()
  openings[List.filled(count, false)] = Opening { sequence: [], opposed: 0 }
  for length in 0..count {
    invariant are_openings(openings, count, length)

    var longer = Map<List<Bool>, Opening>()
    for is_placed, opening in openings {
      invariant are_openings(longer, count, length + 1)

      var passed = 0
      for group in 0..count {
        invariant are_openings(longer, count, length + 1) and 0 <= passed <= group * max_items

        if is_placed[group] { continue }
        opposed = opening.opposed + sizes[group] * passed
        passed += sizes[group]
        if any other in 0..group { not is_placed[other] and must_precede(between, other, group) } {
          continue
        }

        var placed = copy is_placed
        placed[group] = true
        if longer.get(placed) is some(best) and best.opposed >= opposed { continue }
        longer[placed] = Opening { sequence: opening.sequence + [group], opposed }
      }
    }

    openings = longer
  }

  openings.get(List.filled(count, true))?.sequence
}

// Moves each group in turn to its best permitted place, until none moves.
fn by_moves(between: Precedences, sizes: [Size]) -> List<Int> {
  require are_small(sizes)

  claim is_sequence(result, sizes.size)

  var sequence = orders.as_given(sizes.size)
  for _ in 0..sizes.size {
    invariant is_sequence(sequence, sizes.size)

    before = copy sequence
    for group in before {
      invariant is_permutation(sequence, before)

      sequence.remove(sequence.find(group) else panic("a move only rearranges the groups"))
      sequence.insert(best_place(between, sizes, sequence, group), group)
    }

    if sequence == before { break }
  }

  sequence
}

// Where among the others a group opposes the most items, between those that it has to follow and
// those that it has to precede.
fn best_place(between: Precedences, sizes: [Size], others: [Int], group: Int) -> Size {
  require are_small(sizes) and others.size < sizes.size
  require every other in others { 0 <= other < sizes.size }

  claim result <= others.size

  var best: Size = 0, gain = 0
  for at, other in others {
    if must_precede(between, group, other) { break }

    // This is the gain over the best place so far.
    gain += if other > group { sizes[other] } else { -sizes[other] }
    if gain > 0 or must_precede(between, other, group) {
      best = at + 1
      gain = 0
    }
  }

  best
}

// It has as many places as there are groups, and a group in each.
pub spec fn is_sequence(sequence: [Int], count: Int) -> Bool {
  sequence.size == count and every group in sequence { 0 <= group < count }
}

fn are_small(sizes: [Size]) -> Bool {
  sizes.size <= max_items and sizes.all(size => size <= max_items)
}

spec fn are_openings(openings: Map<List<Bool>, Opening>, count: Int, length: Int) -> Bool {
  every is_placed, opening in openings {
    is_placed.size == count
      and opening.sequence.size == length
      and (every group in opening.sequence { 0 <= group < count })
      and 0 <= opening.opposed <= length * max_exact_groups * max_items * max_items
  }
}
