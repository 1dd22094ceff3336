# seriation
This Stet package recovers a hidden linear order from pairwise similarities, such as the order of undated graves or manuscript drafts. You say how alike each two items are. It looks for an order in which likeness fades with separation, and tells you where that order is undetermined.

Three items make a **violation** if, as they stand in the order, the outer two are more alike than the middle one is to one or both of them. A tie is no violation. The fewer violations an order has, the better it fits.

A **precedence** is a fact that you already know: one item comes somewhere before another. The order obeys all of your precedences, even if that costs violations. They're optional, but an order and its reverse fit equally well, so only a precedence can tell which way it runs.

## Ordering a table
Add the package to your project with `stet add PATH_TO_THIS_FOLDER local/seriation`, which takes a minute or two the first time. Items are the table's row numbers, from 0. This program orders four items, knowing that item 2 comes before item 1.

```stet
import local/seriation { Precedence, Similarities, seriate }

fn main() {
  similarities = Similarities.from_rows([
    [9.0, 5.0, 4.0, 8.0],
    [5.0, 9.0, 1.0, 5.0],
    [4.0, 1.0, 9.0, 4.0],
    [8.0, 5.0, 4.0, 9.0],
  ])

  found = seriate(similarities, [Precedence { earlier: 2, later: 1 }])
  Console.print("{found.order}, with {found.violation_count} violations")
  for run in found.runs {
    for at in run.start..run.end - 1 {
      Console.print("neighbors {found.order[at..at + 2]} could trade places, if no others do")
    }
  }
}
```
```text
[2, 0, 3, 1], with 0 violations
neighbors [0, 3] could trade places, if no others do
```

A larger value means more alike, so negate distances. Only comparisons between the values matter, and the diagonal is ignored. A table that isn't square and symmetric, or that has a NaN, is refused with a `TableError`. You can also build one with `Similarities.from_measure(size, (a, b) => …)`, which asks about each pair once.

`seriate` fails with a `Cycle`, which lists its `items`, if the precedences contradict each other, and with `UnknownItem` if one names an item that isn't in the table. Otherwise it gives this result:

- `order` holds every item once.
- `violation_count` is the number of violations, and `violations()` lists them, each as `first`, `middle` and `last`. A large, noisy table has many millions, so `violations_ending_at(position)` gives them in parts.
- `direction` is `:unknown` if you gave no precedence. It's `:ambiguous` if a *rival* was found, which is an order that obeys the precedences, has no more violations, and has more than half of the pairs the other way round. Otherwise it's `:known`.
- `runs` are the stretches in which any two neighbors could trade places, without changing the count or breaking a precedence. A stretch's items are `order[start..end]`, and those of a run rise by number.
- `reversible` has the other stretches that could be turned round on those terms, apart from the whole order.
- `exchanges` has the groups that could trade places on those terms, where a precedence inside one rules out a reversal. Each has a `stretch`, whose `parts` could go in the opposite sequence, and `applied_to(order)` gives that order.

## Asking for a report
The result only shows exact ties, and a noisy table has few. `found.report(allowance)` shows the near misses too. The allowance is the number of extra violations that you'd put up with, and a negative one fails with `NegativeAllowance`. Another order's *cost* is its count minus the result's. It's *affordable* if it obeys your precedences and costs no more than the allowance.

In this table, one thin link holds items 0 to 2 to items 3 to 5, and item 6 shares nothing.

```stet
import local/seriation { Precedence, Similarities, seriate }

fn main() {
  similarities = Similarities.from_rows([
    [9.0, 3.0, 2.0, 0.0, 0.0, 0.0, 0.0],
    [3.0, 9.0, 3.0, 0.0, 0.0, 0.0, 0.0],
    [2.0, 3.0, 9.0, 1.0, 0.0, 0.0, 0.0],
    [0.0, 0.0, 1.0, 9.0, 3.0, 2.0, 0.0],
    [0.0, 0.0, 0.0, 3.0, 9.0, 3.0, 0.0],
    [0.0, 0.0, 0.0, 2.0, 3.0, 9.0, 0.0],
    [0.0, 0.0, 0.0, 0.0, 0.0, 0.0, 9.0],
  ])

  found = seriate(similarities, [Precedence { earlier: 3, later: 5 }])
  report = found.report(2)
  Console.print("order {found.order}, groups {report.groups}, blame {report.blame}")
  for item in [2, 6] {
    Console.print("item {item}: {report.ranges[item].lowest} to {report.ranges[item].highest}")
  }

  for joint in report.weak_joints {
    other = joint.applied_to(found.order)
    Console.print("gap {joint.gap}, {joint.kind.name}, cost {joint.cost}: {other}")
  }
}
```
```text
order [0, 1, 2, 3, 4, 5, 6], groups [[0, 1, 2, 3, 4, 5], [6]], blame [0, 0, 0, 0, 0, 0, 0]
item 2: 1 to 2
item 6: 0 to 6
gap 2, front, cost 1: [1, 0, 2, 3, 4, 5, 6]
gap 3, front, cost 2: [2, 1, 0, 3, 4, 5, 6]
gap 5, back, cost 2: [0, 1, 2, 3, 4, 6, 5]
gap 6, trade, cost 0: [6, 0, 1, 2, 3, 4, 5]
```

- `ranges` gives each item the `lowest` and `highest` position, from 0, that it can have in an affordable order where only it has moved. The positions between those needn't be affordable.
- `weak_joints` are the affordable moves at each gap, where gap g lies between positions g − 1 and g. `:front` turns round all that's before the gap, `:back` all that's after it, and `:trade` swaps the two sides without turning them.
- `groups` are the items that are related, directly or through others. Two items are related if their similarity is above the lowest in the table.
- `blame` gives each item the number of violations that it's in. Look again at the items with the most.

A twentieth of `violation_count` is a fair first allowance. On simulated cemeteries that were well linked and had no heirlooms, those ranges held the true position for over nine graves in ten.

For a fuller example, run `stet run demo/main.stet` in this folder.

## Reading the answers with care
**A run only promises one trade of neighbors at a time.** Its items needn't be free to go in any sequence. The rows `0120`, `1011`, `2102` and `0120`, with one digit for each value, give the run 0, 1, 2 and 1 violation, but turning that run round gives 4. A run can even hold pairs that your precedences order: four tied items, with 0 before 2, 0 before 3 and 1 before 3, are one run. And a precedence between two neighbors splits a run, though items on either side may still be able to pass each other.

**With violations, an order may be less determined than it looks.** Among random tables of 5 to 7 items with precedences, 13 to 19% of the results that list no stretch have another order that fits as well.

**A range isn't a confidence interval.** It only moves one item, so read it with the joints and groups. Above, item 2's range starts at position 1, but turning the front at gap 3 takes it to position 0 within the same allowance.

**`:known` only says that no rival to this order was found.**
- A margin of one violation is enough.
- Among tied items, it can hang on the numbering. Three items with every pair at 0 are `:known` with 0 before 2, but `:ambiguous` with 0 before 1.
- Above 8 items, a rival can be missed, even one that fits better or that a weak joint gives. Take items 0 to 19, where only consecutive ones are alike, with 2 before 15 and 17 before 4. That's `:known`, though nothing favors either direction.

## How well it does, and how fast
Repeated nearest-first sweeps, and a comparison of whole rows, give some starting orders. Local moves then shift single items and reverse stretches for as long as that lowers the count. With up to 8 items, an exact step follows. With more, an order that has violations needn't be the best, so a weak joint can have a negative cost. These rates are for random tables with 2 to 6 different values and up to 3 precedences:

| Items | 9 | 10 | 12 |
|-|-|-|-|
| A better order existed | 6% | 9% | 17% |
| A best order's rival was missed | 21% | 27% | 34% |

An order with no violations only has a rival missed if more than 12 items or groups are free to go in any sequence and have precedences among them. With 13 to 16 tied items and many precedences, 6 to 10% were missed.

Stray values can fold the order of a sparse table, though that's rare. In a *chain of width w*, a pair's similarity is w less the difference of their dates, and at least 0. When pairs drawn at random were made as alike as neighbors, this many shuffled chains came back worse than their true order:

| Stray pairs | Items | Width 3 | Width 2 |
|-|-|-|-|
| 1 | 10, 30 and 100 | 0 of 30,000 | 0 of 30,000 |
| 5 | 100 | 0 of 1,000 | 4 of 1,000 |

Time grows at least as the cube of the number of items, and memory as its square. On four cores, 1,000 items take about 70 MB. A report on them takes about 2 seconds, and ordering them takes this many:

| The table | No precedences | Some true ones | 3 random ones | 500 random ones |
|-|-|-|-|-|
| Clean | 1 | 1 to 2 | 2 to 6 | 45 to 60 |
| A chain with one stray value | 2 to 4 | 6 to 8 | 6 to 8 | |
| Noisy | 4 to 6 | 9 | 9 | 25 to 40 |
| Pure noise | 40 | 70 | 70 | 90 |

Random precedences mostly contradict the table. On a sparse table, such as a chain, even a few of those will now and then take minutes. The programs in bench/ measure the times, and the rates for one stray pair.

## What's proved, and what's only tested
These are proved for every input:
- `from_rows` refuses just the faulty tables, names a real fault, and otherwise keeps your values.
- Ordering and reporting always end, and only fail for the reasons above. A cycle or an unknown item that's reported is a real one.
- The order holds every item once, and obeys every precedence. Its count and its list of violations are exact, and its reverse has the same count.
- No permitted swap of neighbors lowers the count. Nor does the rows' own order or its reverse fit better, if it obeys the precedences.
- The runs and the reversible stretches are just those described, and each run rises. Each exchange obeys the precedences and keeps the count.
- The direction is `:unknown` just when there's no precedence, and is only `:ambiguous` if a rival exists.
- With up to 8 items, no order that obeys the precedences fits better, and no rival is missed.
- A report's ranges, weak joints, groups and blame are exact.
- Nothing panics, unless you ask about an item or a position that doesn't exist, apply a move to an order that's too short for it, or build a table of over 1,000,000 items.

The proofs don't cover running out of memory, and they take Stet's own library on trust. `stet add` mentions a few loops that may not end, since it doesn't run the proofs that they do.

The rest is only tested. The exact step would hide the search's faults, so the tests of the search also run with it turned off. That lets them try it on tables that are small enough to compare with every possible order.
- If some order obeys the precedences and has no violations, the result has none. That's tried on over 700,000 small tables, on drawn ones of up to 30 items, and on a few of 400.
- In such a result, an item that's in no run, reversible stretch or exchange can't be anywhere else, except by reversing the whole order. That's tried for up to 6 items, and with no precedences, the test only asks that some stretch is listed.
- The search finds the rival of such a result, on tables of up to 6 items, and any rival that a listed reversal or exchange gives. With violations, it's right for every table of 4 items with no ties and one precedence.
- No permitted shift of one item, or reversal of a stretch, lowers the count.
- Fewer than 1 in 500 shuffled chains with one stray value come back worse than their true order, and a large one takes no longer than a noisy table of its size.
- The same input gives the same result and report, on any number of cores. Only comparisons between the values affect them.
- An exchange's parts make up its stretch, nothing is listed twice, and groups are listed by position.
- `from_measure` keeps what your measure gave. That's only proved for a few measures of our own.

The scripts in slow/, which are run by hand, check the two examples above and the stray chain's time. NOTES.md has the finer rules, and AGENTS.md says where the code and the tests are.
