// Why what the steps prove of the indexed precedences holds of the facts as the caller gave them.

part of seriation

proof fn reversible_is_neutral(
  similarities: Similarities,
  facts: [Precedence],
  known: precedences.Precedences,
  order: [Item],
) {
  require every fact: Precedence { known.has(fact) == facts.has(fact) }

  claim every start in 0..order.size {
    every end in start..order.size + 1 {
      is_reversible(similarities, facts, order, start, end)
        == reversals.is_neutral(similarities, known, order, start, end)
    }
  }
}

proof fn obeying_breaks_none(facts: [Precedence], known: precedences.Precedences, size: Int) {
  require every fact: Precedence { known.has(fact) == facts.has(fact) }

  claim every order: List<Item> {
    if orders.has_each_once(order, size) {
      obeys(facts, order) == precedences.none_broken(known, order)
    }
  }
}
