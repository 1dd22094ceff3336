// Recovers orders that are too long for the ordinary tests.

import random
import seriation { Precedence, Similarities, seriate }

const size = 400

// `likeness` gives the similarity of the items at two places of the hidden order.
fn recover(name: Str, likeness: fn(Int, Int) -> Int) {
  var rng = random.new(1), place = List.filled_by(size, item => item)
  rng.shuffle(edit place)
  similarities = Similarities.from_measure(size, (a, b) => F64(likeness(place[a], place[b])))
  facts = List
    .filled_by(size / 4, item => Precedence { earlier: item, later: item + 1 })
    .filter(fact => place[fact.earlier] < place[fact.later])

  found = seriate(similarities, facts)
  if found.violation_count != 0 { panic("{name}: {found.violation_count} violations are left") }
}

fn main() {
  recover("a narrow band", (a, b) => max(3 - (a - b).abs(), 0))
  recover("unrelated groups", (a, b) => if a / 10 == b / 10 { 10 - (a - b).abs() } else { 0 })
  recover("blocks nested as deep as they can be", (a, b) => min(a, b))
  recover("uneven steps", (a, b) => min(a, b) * min(a, b) / 9000 - max(a, b).isqrt())
  recover("the lesser of two slopes", (a, b) => min(min(a, b) / 7, (size - max(a, b)) / 11))
}
