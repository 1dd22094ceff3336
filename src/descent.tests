import /tests/chains
import /tests/model

test "a start that creeps is only followed to the end if none is better" {
  rows = chains.with_stray(List.filled_by(100, item => 87 * item % 100), 3, (20, 75))
  similarities = Similarities.from_rows(rows)
  swept = sweeps.repeat(similarities)
  folded = Counted { order: swept, count: violations.count(similarities, swept) }

  finished = descend(similarities, Set(), folded, folded.count)
  abandoned = descend(similarities, Set(), folded, 54)
  expect descend(similarities, Set(), folded) == finished
  expect finished.count < abandoned.count < folded.count
  for end in [finished, abandoned] { expect end.count == model.count(rows, end.order) }
}
