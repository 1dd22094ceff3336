// Orders chains of 1,000 items that have one stray value, and compares each time with that of an
// ordinary noisy table. Its arguments are how many times as long a chain may take, and how many
// stray pairs to try. test/optimized.sh and slow/strays.sh run it.

import random
import seriation { Precedence, Similarities, seriate }
import /tests/chains

const size = 1000

fn date_of(item: Int) -> Int { 387 * (item % size) % size }

fn timed(similarities: Similarities, facts: [Precedence]) -> (Int, Duration) {
  start = Clock.monotonic()
  count = seriate(similarities, facts).violation_count
  (count, Clock.monotonic() - start)
}

fn noisy_time(facts: [Precedence]) -> Duration {
  var rng = random.new(1)
  similarities = Similarities.from_measure(size, (a, b) => {
    F64(size - (date_of(a) - date_of(b)).abs()) + 200.0 * rng.float()
  })

  timed(similarities, facts).1
}

fn check(early: Int, late: Int, facts: [Precedence], limit: Duration) {
  rows = chains.with_stray(List.filled_by(size, date_of), 3, (early, late))
  (count, elapsed) = timed(Similarities.from_rows(rows), facts)
  Console.print("{early} and {late}, {facts.size} facts: {count} violations, {elapsed.ms()} ms")
  if count >= late - early { panic("that's worse than the true order") }
  if elapsed > limit { panic("that took too long") }
}

fn main() {
  [factor, count] = Env.args().filter_map(arg => arg.to_int()) else panic("give two numbers")

  // After the pairs that are at the ends or close together, they're drawn at random.
  var rng = random.new(1)
  var strays: List<(Int, Int)> = [(200, 750), (0, 999), (0, 500), (1, 998), (500, 504), (40, 80)]
  while strays.size < count {
    (a, b) = (rng.below(size), rng.below(size))
    if a < b { strays.push((a, b)) }
  }

  // Item 1 is dated 387, and item 2 is dated 774.
  for fact_count in [0, 1] {
    facts = List.filled(fact_count, Precedence { earlier: 1, later: 2 })
    limit = noisy_time(facts) * factor
    Console.print("the limit is {limit.ms()} ms")
    for at in 0..count { check(strays[at].0, strays[at].1, facts, limit) }
  }
}
