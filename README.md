# seriation
A Stet package that recovers a hidden linear order from pairwise similarities, such as the order of undated graves or manuscript drafts. It looks for an arrangement in which likeness fades with separation, obeys the before-and-after facts that you know, and says where the order is undetermined.

## Using it
Add it to your project with `stet add PATH_TO_THIS_FOLDER local/seriation`. That takes a minute or two the first time, as it proves that the package can't panic. Items are the table's row numbers, from 0.

```stet
import local/seriation { Precedence, Similarities, seriate }

fn main() {
  similarities = Similarities.from_rows([
    [9.0, 5.0, 4.0, 8.0],
    [5.0, 9.0, 1.0, 5.0],
    [4.0, 1.0, 9.0, 4.0],
    [8.0, 5.0, 4.0, 9.0],
  ])

  found = seriate(similarities, [Precedence { earlier: 2, later: 1 }])
  Console.print("{found.order}, with {found.violation_count} violations")
  for run in found.runs {
    for at in run.start..run.end - 1 {
      Console.print("neighbors {found.order[at..at + 2]} could trade places, if no others do")
    }
  }
}
```
```text
[2, 0, 3, 1], with 0 violations
neighbors [0, 3] could trade places, if no others do
```

The table has to be square and symmetric, with no NaN, or it's refused with a `TableError`. Larger means more alike, so negate distances. Only comparisons matter, and the diagonal is ignored. `Similarities.from_measure(size, (a, b) => …)` builds a table by asking about each pair once.

The precedences are optional. `seriate` fails with a `Cycle`, which lists its `items`, if they contradict each other, and with `UnknownItem` if one names an item that isn't in the table.

| The result's | Is |
|-|-|
| `order` | Every item, once. |
| `direction` | `:unknown` without a precedence, since the reverse fits as well. With any, it's `:known`, or `:ambiguous` if a rival was found: an order that obeys them, fits as well, and has more than half of the pairs the other way round. |
| `violation_count` | How many triples have an outer pair that's more alike than one of their inner pairs. |
| `violations()` | Those triples, as `first`, `middle` and `last`. A large, noisy table has many millions, so `violations_ending_at(position)` gives them in parts. |
| `runs` | The stretches in which any two neighbors could trade places, without changing the count or breaking a precedence. That's only true of one trade at a time. Each run's items rise by number. |
| `reversible` | The other stretches that could be turned round on those terms, apart from the whole order. |
| `exchanges` | Groups that could trade places on those terms, where a precedence inside one rules out a reversal. Each has a `stretch`, whose `parts` could go in the opposite sequence, and `applied_to(order)` gives that order. |

Ties go by catalog number: in every run, the item numbers rise from its first position to its last, whichever way round the order lies. A reversible stretch or an exchange needn't go by number. The rest of the result, and any report on it, describes the order as it's returned.

**A run only promises that two neighbors could trade places, one trade at a time.** Its items needn't be free to go in any sequence. The rows `0120`, `1011`, `2102` and `0120`, with one digit for each value, give the run 0, 1, 2 and 1 violation, but turning that run round gives 4. A run can even hold pairs that your precedences order: four tied items, with 0 before 2, 0 before 3 and 1 before 3, are one run.

**`:known` only says that no rival to this order was found.** It can say less about the evidence than it seems to:
- Among tied items, the direction can hang on the numbering, since a rival is measured against the order that's returned. Three items with every pair at 0 are `:known` with 0 before 2, but `:ambiguous` with 0 before 1.
- Above 8 items, a rival can be missed, so conflicting precedences can still give `:known`. Take items 0 to 19, where only consecutive ones are alike, with 2 before 15 and 17 before 4. That's `:known`, though nothing favors either direction.

A stretch is a `start` and an `end`, and its items are `order[start..end]`. If there are no violations, an item that's in no run, reversible stretch or exchange can't be anywhere else, except by reversing the whole order. With violations, there may be other orders that fit as well: among random tables of 5 to 7 items with precedences, whose results report nothing, 13 to 19% have one. A precedence between two neighbors splits a run, though items on either side of the split may still be able to pass each other.

## How firm the order is
Runs, reversals and exchanges only show exact ties, and a noisy table has few. `found.report(allowance)` shows the near misses too. The allowance is the number of extra violations that you'd put up with. Another order is *affordable* if it obeys the precedences that the result was made with, and its *cost*, which is its count minus the result's, is no more than the allowance. You can ask one result for many reports. A negative allowance fails with `NegativeAllowance`.

In this table, items 0 to 2 and items 3 to 5 are only held together by one thin link, between 2 and 3, and item 6 shares nothing.

```stet
import local/seriation { Precedence, Similarities, seriate }

fn main() {
  similarities = Similarities.from_rows([
    [9.0, 3.0, 2.0, 0.0, 0.0, 0.0, 0.0],
    [3.0, 9.0, 3.0, 0.0, 0.0, 0.0, 0.0],
    [2.0, 3.0, 9.0, 1.0, 0.0, 0.0, 0.0],
    [0.0, 0.0, 1.0, 9.0, 3.0, 2.0, 0.0],
    [0.0, 0.0, 0.0, 3.0, 9.0, 3.0, 0.0],
    [0.0, 0.0, 0.0, 2.0, 3.0, 9.0, 0.0],
    [0.0, 0.0, 0.0, 0.0, 0.0, 0.0, 9.0],
  ])

  found = seriate(similarities, [Precedence { earlier: 3, later: 5 }])
  report = found.report(2)
  Console.print("order {found.order}, groups {report.groups}, blame {report.blame}")
  for item in [2, 6] {
    Console.print("item {item}: {report.ranges[item].lowest} to {report.ranges[item].highest}")
  }

  for joint in report.weak_joints {
    other = joint.applied_to(found.order)
    Console.print("gap {joint.gap}, {joint.kind.name}, cost {joint.cost}: {other}")
  }
}
```
```text
order [0, 1, 2, 3, 4, 5, 6], groups [[0, 1, 2, 3, 4, 5], [6]], blame [0, 0, 0, 0, 0, 0, 0]
item 2: 1 to 2
item 6: 0 to 6
gap 2, front, cost 1: [1, 0, 2, 3, 4, 5, 6]
gap 3, front, cost 2: [2, 1, 0, 3, 4, 5, 6]
gap 5, back, cost 2: [0, 1, 2, 3, 4, 6, 5]
gap 6, trade, cost 0: [6, 0, 1, 2, 3, 4, 5]
```

| The report's | Is |
|-|-|
| `ranges` | For each item, the `lowest` and `highest` position, from 0, that it can have in an affordable order where only it has moved. Its own position always counts. Those between the two needn't be affordable. |
| `weak_joints` | The affordable moves at each gap, where gap g lies between positions g − 1 and g. Each has a `gap`, a `kind` and a `cost`, and `applied_to(order)` gives its order. `:front` turns round all that's before the gap, `:back` all that's after it, and `:trade` swaps the two sides without turning them. Turning one item is no move. They're listed by gap, and then in that sequence. |
| `groups` | The items that are related, directly or through others. Two are related if their similarity is above the lowest in the table, leaving out the diagonal. Each group is listed by position, and the groups by their first positions. Precedences may interleave groups, but don't join them. |
| `blame` | For each item, how many of the violating triples it's in. Look again at the items with the most. |

Groups and blame don't depend on the allowance.

**A range isn't a confidence interval.** It only moves one item, so it must be read with the joints and groups. Above, item 2's range starts at position 1, but turning the front at gap 3 takes it to position 0 within the same allowance.

A twentieth of `violation_count` is a fair first allowance. On drawn cemeteries that were well linked and had no heirlooms, those ranges held the true position for over nine graves in ten.

Above 8 items, the search doesn't try every trade, so once in a while a weak joint has a negative cost, and gives a better order. As rarely, one gives a rival that the search missed, though the direction is `:known`. A weak joint isn't counted as a rival, and asking for a report never changes the direction.

demo/main.stet is a fuller example. Build it with `stet build demo/main.stet -o tmp/demo`, and run `tmp/demo`.

## How it searches
Repeated nearest-first sweeps give starting orders. Another start links the items whose whole rows are most alike, which one stray value hardly affects. Local moves then shift single items and reverse stretches for as long as that lowers the count, and a start that's slow to catch up with a better one is given up. The precedences first decide what the table leaves open, and then override it where they must. If that leaves violations, both directions are tried. If the rows' own order or its reverse obeys the precedences and fits better, the search goes on from there, so the result is never worse than that. Last, neighbors that could trade places are put in number order, one trade at a time. With violations, that can change which items share a run, or open the way for another move, and then the search goes on.

**With up to 8 items, the answer is exact.** No order that obeys the precedences has fewer violations, and given any precedence, the direction is `:ambiguous` exactly when a rival exists.

**Above 8 items, it has these limits.** The rates are for random tables with 2 to 6 different values and up to 3 precedences, unless they say otherwise.
- A result with violations is a local optimum. A better order existed for 6% of tables with 9 items, 9% with 10 and 17% with 12.
- If there are violations, a rival can be missed, and it may even fit better than the result. Where the result was a best order and had a rival, that was missed 21% of the time with 9 items, 27% with 10 and 34% with 12.
- If there are none, the search for a rival is complete, unless more than 12 items or groups are free to go in any order and have precedences among them. It missed 6 to 10% of the rivals among 13 to 16 tied items with many precedences.
- Stray values can fold the order of a sparse table, though that's rare. In a *chain of width w*, a pair's similarity is w less the difference of their dates, and at least 0. These are the shuffled chains that came back worse than their true order, when pairs drawn at random were made as alike as neighbors:

| Stray pairs | Items | Width 3 | Width 2 |
|-|-|-|-|
| 1 | 10, 30 and 100 | 0 of 30,000 | 0 of 30,000 |
| 5 | 100 | 0 of 1,000 | 4 of 1,000 |

At any size, a margin of one violation is enough for `:known`.

Time grows at least as the cube of the number of items, and memory as its square. On four cores, 1,000 items take about 70 MB, and this many seconds:

| The table | No precedences | Some true ones | 3 random ones | 500 random ones |
|-|-|-|-|-|
| Clean | 1 | 1 to 2 | 2 to 6 | 45 to 60 |
| A chain with one stray value | 2 to 4 | 6 to 8 | 6 to 8 | |
| Noisy | 4 to 6 | 9 | 9 | 25 to 40 |
| Pure noise | 40 | 70 | 70 | 90 |

Random precedences mostly contradict the table. On a sparse table, such as a chain, even a few of those will now and then take minutes. A report takes about 2 seconds on any table of that size. bench/ has the programs that measure the times, and the rates for one stray pair.

## What's proved, and what's tested
Above 8 items, the proofs only say that the search does as well as the rows' own order. That it finds a perfect order, the exchanges or a rival is only tested, and "How it searches" says when it can miss. So `:ambiguous` is proved to be right at any size, and `:known` only for up to 8 items.

Proved of the table:
- `from_rows` refuses just the tables that aren't square, or that have a NaN or two different values for a pair. Its error names a real fault. Otherwise the table holds the values that you gave.
- Every `Similarities` is symmetric, with no NaN off its diagonal. So an order and its reverse have the same count.
- `from_measure` holds what the measure gave, both ways round, and only refuses a NaN. That isn't proved for every measure, but just for those in the demo and the scripts that have no side effects.

Proved of `seriate`, for every table and every list of precedences:
- It ends, and doesn't panic or recurse. Running out of memory isn't covered.
- It only fails if a precedence names an item that isn't in the table, or if the precedences form a cycle. The item or the cycle that it reports is a real one.
- The order holds every item once, and obeys every precedence.
- The violation count is exact. `violations()` has that many triples: every violating one, and no other. `violations_ending_at` has just those that end at its position.
- It has no more violations than the rows' own order, or than their reverse, if that order obeys the precedences.
- With up to 8 items, no order that obeys the precedences has fewer violations.
- No swap of neighbors that the precedences permit lowers the count.
- Two neighbors share a run exactly when their swap is permitted and leaves the count as it is. Runs lie within the order, have two items or more, don't overlap, and are listed by position.
- In every run, the item numbers rise from its first position to its last.
- A stretch is in `reversible` exactly when reversing it breaks no precedence and keeps the count, and it's neither the whole order nor within one run. They're listed by start and then by end.
- Each exchange, applied to the order, gives one that holds every item once, obeys every precedence and has the same count.
- The direction is `:unknown` exactly when there are no precedences. It's only `:ambiguous` if a rival exists. With up to 8 items, it's only `:known` if none does.

Proved of `report`, for every result and every allowance:
- It ends, doesn't panic, and fails just when the allowance is negative.
- It goes by the table and the precedences that you gave `seriate`.
- Each item's range holds its position. Both ends are affordable, and no position outside it is.
- The weak joints are just the affordable moves, each listed once with its exact cost, by gap and then by kind. `applied_to` gives the order that was costed.
- Every item is in exactly one group, once. No item is related to one outside its group, and no group could be split without parting two related items.
- Each item's blame is the number of violations that it's in.

Checked at run time, with a panic if your call is wrong:
- The items that you give `between` and `row` are in the table, and the position that you give `violations_ending_at` is in the order.
- An exchange or a weak joint fits in the order that you apply it to.
- A table has at most 1,000,000 items.

Nothing else in the package can panic. `stet add` still mentions a few loops that may not end, since it doesn't run the proofs that they do. The proofs take Stet's own library on trust, including that a parallel loop gives a plain loop's result.

Only tested, and where a test uses small tables to check the search, it also runs with the exact answer turned off:
- Above 8 items, if some order obeys the precedences and has no violations, the result has none. The tests try every such table of 4 items with 6 values, 5 with 4 and 6 with 2, with its rows in every order. They also draw five kinds of table of up to 30 items, and have a few of 400.
- If the order has no violations, every item that could be somewhere else is in a reported stretch. That's compared with every other order, for up to 6 items. With no precedences, the test only asks that something is reported.
- Above 8 items, if an order with no violations is `:known`, it has no rival. That's compared with every other order, for up to 6 items. It can be false if more than 12 items or groups are free to go in any order.
- With violations, the search for a rival is right for every table of 4 items with no ties and one precedence, and for some fixed examples. On other tables it's sometimes wrong.
- Fewer than 1 in 500 shuffled chains with one stray value come back worse than their true order. That's 1,000 chains of each width and size in the table above.
- A chain of 1,000 items with one stray value takes no longer than a noisy table. That's slow/strays.sh, which the gate doesn't run. The gate tries one stray pair, and allows four times as long.
- No permitted shift of one item, or reversal of a stretch, lowers the count. That's compared with every such move, on drawn tables of up to 12 items.
- Numbering leaves the order that the search found alone, if its runs already rise.
- The direction isn't `:known` if a listed reversal or exchange gives a rival.
- An exchange's parts make up its stretch, and `applied_to` puts them in the opposite sequence. No stretch or exchange is listed twice.
- A group's items are listed by position, and the groups by their first positions.
- The same input gives the same result and the same report, on any number of cores and with other calls running.
- Only comparisons between the values matter, to a result or a report. The diagonal doesn't, and nor does the order in which the precedences are listed.
- A project that adds the package can run the examples above, and has nothing of the package's to prove again. That's slow/importer.sh, which the gate doesn't run.
- On fixed examples: how well noisy tables are ordered, and that `from_measure` asks about each pair once.
