# seriation
A Stet package that recovers a hidden linear order from pairwise similarities, such as the order of undated graves or manuscript drafts. It looks for an arrangement in which likeness fades with separation, obeys the before-and-after facts that you know, and says where the order is undetermined.

## Using it
Add it to your project with `stet add PATH_TO_THIS_FOLDER local/seriation`. Items are the table's row numbers, from 0.

```stet
import local/seriation { Precedence, Similarities, seriate }

fn main() {
  similarities = Similarities.from_rows([
    [9.0, 5.0, 4.0, 8.0],
    [5.0, 9.0, 1.0, 5.0],
    [4.0, 1.0, 9.0, 4.0],
    [8.0, 5.0, 4.0, 9.0],
  ])

  found = seriate(similarities, [Precedence { earlier: 2, later: 1 }])
  Console.print("{found.order}, with {found.violation_count} violations")
  for run in found.runs { Console.print("{found.order[run.start..run.end]} could trade places") }
}
```
```text
[2, 3, 0, 1], with 0 violations
[3, 0] could trade places
```

The table has to be square and symmetric, with no NaN, or it's refused with a `TableError`. Larger means more alike, so negate distances. Only comparisons matter, and the diagonal is ignored. `Similarities.from_measure(size, (a, b) => …)` builds a table by asking about each pair once.

The precedences are optional. `seriate` fails with a `Cycle`, which lists its `items`, if they contradict each other, and with `UnknownItem` if one names an item that isn't in the table.

| The result's | Is |
|-|-|
| `order` | Every item, once. |
| `direction` | `:unknown` without a precedence, since the reverse fits as well. With any, it's `:known`, or `:ambiguous` if an order was found that runs mostly the other way, obeys them and fits as well. |
| `violation_count` | How many triples have an outer pair that's more alike than one of their inner pairs. |
| `violations()` | Those triples, as `first`, `middle` and `last`. A large, noisy table has many millions, so `violations_ending_at(position)` gives them in parts. |
| `runs` | The stretches in which any two neighbors could trade places, without changing the count or breaking a precedence. That's true of one trade at a time. |
| `reversible` | The other stretches that could be turned round on those terms, apart from the whole order. |

A stretch is a `start` and an `end`, and its items are `order[start..end]`.

demo/main.stet is a fuller example. Build it with `stet build demo/main.stet -o tmp/demo`, and run `tmp/demo`.

## How it searches
Repeated nearest-first sweeps give starting orders. Local moves then shift single items and reverse stretches for as long as that lowers the count. The precedences first decide what the table leaves open, and then override it where they must. On a noisy table the result is a local optimum, and a better order may exist.

Time grows at least as the cube of the number of items, and memory as its square. On four cores, 1,000 items take 1 to 2 seconds if the table is clean, 6 to 10 if it's noisy, and 30 to 50 if it's pure noise, in about 70 MB. bench/main.stet measures the times.

## What's proved, and what's tested
Proved, for every call that returns or fails:
- The order holds every item once, and obeys every precedence.
- `seriate` only fails if a precedence names an unknown item, or with a cycle that the precedences really have.
- The violation count is exact. `violations()` has that many triples, and every violating one is among them.
- No swap of neighbors that the precedences permit lowers the count.
- Two neighbors share a run exactly when their swap is permitted and leaves the count as it is.
- The direction is `:unknown` exactly when there are no precedences.

Only tested:
- If some order obeys the precedences and has no violations, the result has none.
- `reversible` agrees with a slow model, as all of the above do.
- On fixed examples: how well noisy tables are ordered, telling `:known` from `:ambiguous`, `from_measure`, and refusing a bad table.
- The search ends, and doesn't panic. Its unproved indexes are checked as it runs.
