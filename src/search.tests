import /tests/model
import /tests/samples

test "a start that creeps is only followed to the end if none is better" {
  rows = samples.chain_with_stray(List.filled_by(100, item => 87 * item % 100), 3, (20, 75))
  similarities = Similarities.from_rows(rows)
  folded = counted(similarities, [sweeps.repeat(similarities)])[0]

  finished = improved(similarities, Set(), folded, folded.count)
  abandoned = improved(similarities, Set(), folded, 54)
  expect finished.count < abandoned.count < folded.count
  for end in [finished, abandoned] { expect end.count == model.count(rows, end.order) }
}
