// Counts the shuffled chains with one stray value that come back worse than their true order. Its
// argument is the number of chains of each width and size. test/optimized.sh runs it.

import parallel
import random
import seriation { Precedence, Similarities, seriate }
import /tests/chains

type Width = Int where 2 <= it <= 3

// One chain in three has a true precedence.
fn is_folded(width: Width, size: Size, seed: Int) -> Bool {
  var rng = random.new(seed), dates = List.filled_by(size, item => item)
  rng.shuffle(edit dates)

  // The dates are shuffled, so items 0 and 1 are a random pair.
  similarities = Similarities.from_rows(chains.with_stray(dates, width, (dates[0], dates[1])))

  var facts = List<Precedence>()
  if seed % 3 == 0 {
    (earlier, later) = if dates[2] < dates[3] { (2, 3) } else { (3, 2) }
    facts.push(Precedence { earlier, later })
  }

  // In the true order, the stray pair makes one violation with each item that lies between them,
  // unless that's a neighbor of both.
  between = (dates[0] - dates[1]).abs() - 1
  seriate(similarities, facts).violation_count > if between == 1 { 0 } else { between }
}

fn main() -> u8 {
  trials = Env.args().first()?.to_int() else 0
  if trials < 1 {
    Log.line("give the number of chains, which has to be at least 1")
    return 2
  }

  var is_too_common = false
  for width in [2, 3] {
    for size in [10, 30, 100] {
      folded =
        parallel.filled_by(trials, seed => is_folded(width, size, seed)).count(is_worse => is_worse)
      Console.print("width {width}, {size} items: {folded} of {trials} are worse")
      if 500 * folded >= trials { is_too_common = true }
    }
  }

  u8(is_too_common)
}
