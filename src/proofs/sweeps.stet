// Why it's enough to compare each value with its two neighbors in the table.

part of sweeps

spec fn falls_at(similarities: Similarities, order: [Item], start: Int, end: Int) -> Bool {
  require 0 <= start, start + 2 <= end < order.size

  outer = similarities.value(order[end], order[start])
  outer <= similarities.value(order[end - 1], order[start])
    and outer <= similarities.value(order[end], order[start + 1])
}

spec fn falls_everywhere(similarities: Similarities, order: [Item]) -> Bool {
  every end in 2..order.size {
    every start in 0..end - 1 { falls_at(similarities, order, start, end) }
  }
}

proof fn perfect_means_none(similarities: Similarities, order: [Item]) {
  require order.all_distinct(item => item)

  claim falls_everywhere(similarities, order) == (total(similarities, order) == 0)

  violations.zero_means_none(similarities, order)
  if falls_everywhere(similarities, order) {
    prove every k in 0..order.size {
      every j in 0..k {
        every i in 0..j { not violates(similarities, order[i], order[j], order[k]) }
      }
    } by {
      falls_across(similarities, order, i, j, k)
    }
  } else if total(similarities, order) == 0 {
    prove every end in 2..order.size {
      every start in 0..end - 1 { falls_at(similarities, order, start, end) }
    } by {
      tables.is_symmetric(similarities, order[end], order[start])
    }
  }
}

proof fn falls_across(similarities: Similarities, order: [Item], i: Int, j: Int, k: Int) {
  require 0 <= i < j < k < order.size, falls_everywhere(similarities, order)
  decreases k - i

  claim similarities.value(order[k], order[i]) <= similarities.value(order[j], order[i])
  claim similarities.value(order[k], order[i]) <= similarities.value(order[k], order[j])

  if j < k - 1 { falls_across(similarities, order, i, j, k - 1) }
  if j > i + 1 { falls_across(similarities, order, i + 1, j, k) }
}
