// Orders seven graves by the pottery styles that they share.

import seriation { Precedence, Seriation, Similarities, seriate }

// Each letter stands for a style.
data Grave { name: Text, styles: Text }

const graves: List<Grave> = [
  Grave { name: "Ash", styles: "cdef" },
  Grave { name: "Birch", styles: "fgh" },
  Grave { name: "Cedar", styles: "abc" },
  Grave { name: "Elm", styles: "cdef" },
  Grave { name: "Fir", styles: "ghia" },  // Its style a is an heirloom.
  Grave { name: "Hazel", styles: "bcd" },
  Grave { name: "Oak", styles: "efg" },
]

fn shared_styles(a: Grave, b: Grave) -> Int {
  a.styles.bytes.count(style => b.styles.bytes.has(style))
}

fn names(items: [Int]) -> Text { items.map(item => graves[item].name).join(", ") }

fn report(found: Seriation) {
  Console.print("  order: {names(found.order)} (direction {found.direction.name})")
  for run in found.runs {
    Console.print("  could trade places: {names(found.order[run.start..run.end])}")
  }

  for stretch in found.reversible {
    Console.print("  could be reversed: {names(found.order[stretch.start..stretch.end])}")
  }

  for exchange in found.exchanges {
    Console.print("  could also be: {names(exchange.applied_to(found.order))}")
  }
}

fn main() {
  similarities =
    Similarities.from_measure(graves.size, (a, b) => F64(shared_styles(graves[a], graves[b])))
  Console.print("From the pottery alone:")
  report(seriate(similarities))

  found = seriate(similarities, [Precedence { earlier: 6, later: 5 }])
  Console.print("Knowing that Oak lies under Hazel:")
  report(found)

  Console.print("{found.violation_count} triples break the pattern:")
  for triple in found.violations() {
    Console.print("  {names([triple.first, triple.middle, triple.last])}")
  }
}
