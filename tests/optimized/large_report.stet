// Reports on 1,000 noisy items, and checks some of the answers by counting whole orders again.
// test/optimized.sh runs it.

import random
import seriation { Precedence, Similarities, seriate }

const size = 1000

fn count(similarities: Similarities, order: [Int]) -> Int {
  rows = order.map(a => order.map(b => similarities.between(a, b)))
  var found = 0
  for first, row in rows {
    for last in first + 2..rows.size {
      for middle in first + 1..last {
        found += Int(row[last] > min(row[middle], rows[last][middle]))
      }
    }
  }

  found
}

fn main() {
  // The hidden order is the table's own. Its first 700 items share nothing with the rest.
  var rng = random.new(1)
  similarities = Similarities.from_measure(size, (a, b) => {
    if (a < 700) == (b < 700) { F64(size - (b - a) + rng.below(100)) } else { 0.0 }
  })

  found = seriate(similarities, [Precedence { earlier: 0, later: 699 }])
  if found.violation_count < 1_000_000 { panic("the table isn't noisy enough") }
  allowance = found.violation_count / 1000
  report = found.report(allowance)

  if report.groups.map(group => group.size).sorted() != [300, 700] { panic("wrong groups") }
  if report.blame.sum() != 3 * found.violation_count { panic("the blame doesn't add up") }

  item = 350
  rest = found.order.filter(other => other != item)
  if report.blame[item] != found.violation_count - count(similarities, rest) {
    panic("wrong blame")
  }

  (lowest, highest) = (report.ranges[item].lowest, report.ranges[item].highest)
  for to in [lowest - 1, lowest, highest, highest + 1] {
    cost = count(similarities, rest[..to] + [item] + rest[to..]) - found.violation_count
    if (cost <= allowance) != (lowest <= to <= highest) { panic("wrong range, at {to}") }
  }

  if report.weak_joints.is_empty() { panic("the groups could trade places") }
  for joint in report.weak_joints.first_items(2) + report.weak_joints.last_items(2) {
    cost = count(similarities, joint.applied_to(found.order)) - found.violation_count
    if joint.cost != cost { panic("{joint} costs {cost}") }
  }
}
