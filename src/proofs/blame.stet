// Why each item behind another adds just the triples that end with it and hold the other.

part of blame

proof fn one_more_behind(
  similarities: Similarities,
  ahead: [Item],
  item: Item,
  between: [Item],
  last: Item,
) {
  claim total(similarities, ahead + [item] + (between + [last]))
      - total(similarities, ahead + (between + [last]))
    == total(similarities, ahead + [item] + between)
      - total(similarities, ahead + between)
      + ahead.count(first => violates(similarities, first, item, last))
      + between.count(middle => violates(similarities, item, middle, last))

  ending_with_item(similarities, ahead, item, between, last)
}

proof fn ending_with_item(
  similarities: Similarities,
  ahead: [Item],
  item: Item,
  between: [Item],
  last: Item,
) {
  decreases between.size

  claim total_ending_in(similarities, ahead + [item] + between, last)
    == total_ending_in(similarities, ahead + between, last)
      + ahead.count(first => violates(similarities, first, item, last))
      + between.count(middle => violates(similarities, item, middle, last))

  if between.size > 0 {
    rest = between[..between.size - 1]
    ending_with_item(similarities, ahead, item, rest, last)
    prove (ahead + [item] + between)[..ahead.size + between.size] == ahead + [item] + rest
    prove (ahead + between)[..ahead.size + rest.size] == ahead + rest
  }
}
