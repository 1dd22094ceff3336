// The search and the report use several threads. Their results mustn't depend on which finishes
// first, on how many cores there are, or on other calls that run at the same time.

import cores
import parallel
import random
import seriation { Precedence, Similarities, seriate }
import /tests/summaries { summary }

data Input { similarities: Similarities, facts: List<Precedence> }

// These tables have no perfect order and few different values, so the starts often lead to
// different orders with the same count.
fn input(seed: Int) -> Input {
  var rng = random.new(seed)
  size = if seed % 20 == 0 { 60 } else { 5 + rng.below(12) }
  similarities = Similarities.from_measure(size, (_, _) => F64(rng.below(2)))
  facts = List.filled_by(rng.below(4), item => Precedence { earlier: item + 1, later: item })
  Input { similarities, facts }
}

fn answer(given: Input) -> Text { summary(seriate(given.similarities, given.facts), 2) }

fn main() {
  inputs = List.filled_by(600, seed => input(seed))
  first = inputs.map(given => answer(given))
  for _ in 0..5 {
    if inputs.map(given => answer(given)) != first { panic("a later call gave another result") }
    if parallel.map(inputs, given => answer(given)) != first {
      panic("calls at the same time gave another result")
    }
  }

  found = seriate(inputs[0].similarities, inputs[0].facts)
  reports = List.filled_by(100, allowance => found.report(allowance))
  if parallel.filled_by(100, allowance => found.report(allowance)) != reports {
    panic("reports on one result at the same time came out differently")
  }

  for limit in [2, 1] {
    cores.at_most(limit)
    if inputs.map(given => answer(given)) != first { panic("{limit} cores gave another result") }
  }
}
