// Orders seven graves by the pottery styles that they share.

import seriation { Precedence, Seriation, Similarities, seriate }

// Each letter stands for a style.
data Grave { name: Text, styles: Text }

const graves: List<Grave> = [
  Grave { name: "Ash", styles: "cdef" },
  Grave { name: "Birch", styles: "fgh" },
  Grave { name: "Cedar", styles: "abc" },
  Grave { name: "Elm", styles: "cdef" },
  Grave { name: "Fir", styles: "ghia" },  // Its style a is an heirloom.
  Grave { name: "Hazel", styles: "bcd" },
  Grave { name: "Oak", styles: "efg" },
]

fn shared_styles(a: Grave, b: Grave) -> Int {
  a.styles.bytes.count(style => b.styles.bytes.has(style))
}

fn names(items: [Int]) -> Text { items.map(item => graves[item].name).join(", ") }

fn show_order(found: Seriation) {
  Console.print("  order: {names(found.order)} (direction {found.direction.name})")

  // A run only promises a trade of two neighbors, and only one such trade at a time.
  for run in found.runs {
    for at in run.start..run.end - 1 {
      pair = names(found.order[at..at + 2])
      Console.print("  neighbors that could trade places, if no others do: {pair}")
    }
  }

  for stretch in found.reversible {
    Console.print("  could be reversed: {names(found.order[stretch.start..stretch.end])}")
  }

  for exchange in found.exchanges {
    Console.print("  could also be: {names(exchange.applied_to(found.order))}")
  }
}

fn show_report(found: Seriation, allowance: Int) {
  report = found.report(allowance)
  Console.print("Putting up with {allowance} more violations:")
  for at, item in found.order {
    range = report.ranges[item]
    place = "is at {at}, with the range {range.lowest} to {range.highest}"
    Console.print("  {graves[item].name} {place} and blame {report.blame[item]}")
  }

  for joint in report.weak_joints {
    other = names(joint.applied_to(found.order))
    Console.print("  weak joint at gap {joint.gap} ({joint.kind.name}, cost {joint.cost}): {other}")
  }

  for group in report.groups { Console.print("  group: {names(group)}") }
}

fn main() {
  similarities =
    Similarities.from_measure(graves.size, (a, b) => F64(shared_styles(graves[a], graves[b])))
  Console.print("From the pottery alone:")
  show_order(seriate(similarities))

  found = seriate(similarities, [Precedence { earlier: 6, later: 5 }])
  Console.print("Knowing that Oak lies under Hazel:")
  show_order(found)

  Console.print("{found.violation_count} triples break the pattern:")
  for triple in found.violations() {
    Console.print("  {names([triple.first, triple.middle, triple.last])}")
  }

  show_report(found, 2)
}
