// Orders 1,000 items that have runs of hundreds, and checks that each run rises.
// test/optimized.sh runs it.

import random
import seriation { Precedence, Seriation, Similarities, seriate }

const size = 1000

fn check(name: Str, found: Seriation, count: Int, run_sizes: [Int]) {
  runs = found.runs.map(run => copy found.order[run.start..run.end])
  if found.violation_count != count { panic("{name}: {found.violation_count} violations") }
  if runs.map(run => run.size) != run_sizes { panic("{name}: wrong runs, {found.runs}") }
  if not runs.all(run => run.is_sorted()) { panic("{name}: a run doesn't rise") }
}

fn main() {
  alike = Similarities.from_measure(size, (_, _) => 7.0)
  check("all alike", seriate(alike), 0, [size])

  // Item 0 can't pass item 999, so it ends up last, and in no run.
  split = seriate(alike, [Precedence { earlier: 999, later: 0 }])
  check("all alike, with a fact", split, 0, [999])

  // The items have three dates, which are dealt at random. The first two items are at the ends.
  var rng = random.new(1), dates = List.filled_by(size, item => item % 3)
  (dates[1], dates[2]) = (2, 1)
  rng.shuffle(edit dates[2..])
  dated = Similarities.from_measure(size, (a, b) => F64(9 - (dates[a] - dates[b]).abs()))
  check("forward", seriate(dated, [Precedence { earlier: 0, later: 1 }]), 0, [334, 333, 333])
  check("backward", seriate(dated, [Precedence { earlier: 1, later: 0 }]), 0, [333, 333, 334])

  // Now those two are as alike as any, which is wrong however the items between them are ordered.
  stray = Similarities.from_measure(size, (a, b) => {
    if (a, b) == (0, 1) { 9.0 } else { F64(9 - (dates[a] - dates[b]).abs()) }
  })

  check("stray", seriate(stray, [Precedence { earlier: 1, later: 0 }]), 333, [332, 333, 333])
}
