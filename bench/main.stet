// Times the search on large tables, and compares its count with that of the order behind each one.
// It also times a report on each result, and the search with facts that contradict the table.
// Its argument is the number of items.

import random
import seriation { Precedence, Similarities, seriate }

// Two items that are a distance d apart on a line of length 1 have the similarity
// `max(span - d, 0)`, plus a random amount of up to `noise`.
table Shape    | span: F64 | noise: F64 {
  clean        | 1.0       | 0.0
  banded       | 0.1       | 0.0
  all_tied     | 0.0       | 0.0
  noisy        | 1.0       | 0.2
  noisy_banded | 0.2       | 0.05
  pure_noise   | 0.0       | 1.0
}

// False facts are true of a random order, and not of the hidden one.
fn time(shape: Shape, size: Size, fact_count: Size, are_true: Bool) {
  var rng = random.new(1)
  points = List.filled_by(size, _ => rng.float())
  similarities = Similarities.from_measure(size, (a, b) => {
    max(shape.span - (points[a] - points[b]).abs(), 0.0) + shape.noise * rng.float()
  })

  hidden = points.sorted_indexes((a, b) => a < b)
  var told = copy hidden
  if not are_true { rng.shuffle(edit told) }
  facts = List.filled_by(fact_count, _ => {
    at = rng.below(size - 1)
    Precedence { earlier: told[at], later: told[at + 1 + rng.below(size - 1 - at)] }
  })

  start = Clock.monotonic()
  found = seriate(similarities, facts)
  elapsed = Clock.monotonic() - start
  report = found.report(found.violation_count / 20)
  reporting = Clock.monotonic() - start - elapsed

  // A chain of facts leaves only the hidden order, and so gives its count.
  chain = List.filled_by(size - 1, at => Precedence { earlier: hidden[at], later: hidden[at + 1] })
  counts =
    "{found.violation_count} violations, against {seriate(similarities, chain).violation_count}"
  Console.print("{shape.name}, {fact_count} {are_true} facts: {elapsed.ms()} ms, {counts}")
  Console.print("  report: {reporting.ms()} ms, {report.weak_joints.size} weak joints")
}

fn main() -> u8 {
  size = Env.args().first()?.to_int() else 0
  if size < 2 {
    Log.line("give the number of items, which has to be at least 2")
    return 2
  }

  for shape in Shape.all {
    for fact_count in [0, 20] { time(shape, size, fact_count, true) }
    for fact_count in [3, 500] { time(shape, size, fact_count, false) }
  }

  0
}
