// Orders a chain of 1,000 items that has one stray value, and compares the time with that of an
// ordinary noisy table. Its argument is how many times as long the chain may take.
// test/large_strays.sh runs it.

import random
import seriation { Precedence, Similarities, seriate }

const size = 1000

fn date_of(item: Int) -> Int { 387 * item % size }

fn timed(similarities: Similarities, facts: [Precedence]) -> (Int, Duration) {
  start = Clock.monotonic()
  count = seriate(similarities, facts).violation_count
  (count, Clock.monotonic() - start)
}

fn noisy_time(facts: [Precedence]) -> Duration {
  var rng = random.new(1)
  similarities = Similarities.from_measure(size, (a, b) => {
    F64(size - (date_of(a) - date_of(b)).abs()) + 200.0 * rng.float()
  })

  timed(similarities, facts).1
}

fn check(early: Int, late: Int, facts: [Precedence], limit: Duration) {
  similarities = Similarities.from_measure(size, (a, b) => {
    (from, to) = (min(date_of(a), date_of(b)), max(date_of(a), date_of(b)))
    F64(if (from, to) == (early, late) { 2 } else { max(3 - (to - from), 0) })
  })

  (count, elapsed) = timed(similarities, facts)
  Console.print("{early} and {late}, {facts.size} facts: {count} violations, {elapsed.ms()} ms")
  if count >= late - early { panic("that's worse than the true order") }
  if elapsed > limit { panic("that took too long") }
}

fn main() {
  factor = Env.args().first()?.to_int() else panic("give the factor")
  check(200, 750, [], noisy_time([]) * factor)
}
