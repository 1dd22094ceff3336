# Notes

## Open questions about the spec
None.

## Rules that must always hold
1. Every item is in my order exactly once.
2. The order obeys every precedence that I gave. If they can't all be obeyed, I'm shown a real cycle among them.
3. The violation count is exact, and the triples that I'm shown are just the violating ones.
4. No swap of two neighbors that my precedences permit lowers the count.
5. I'm told that two neighbors could trade places exactly when that's permitted and leaves the count as it is.
6. If I gave no precedence, the direction is reported as unknown.
7. If some order obeys my precedences and has no violations, I get such an order.
8. The direction is only reported as ambiguous if my order has a rival. It's never reported as known if one of the reversals or exchanges that I'm shown gives a rival.
9. A call always ends, and never panics. Ordering gives a result or one of its two failures. A report only fails if my allowance is negative.
10. If my order has no violations, every item that could be somewhere else is in a run, a reversible stretch or an exchange, unless it only moves when the whole order is reversed.
11. An item's range is exact: both ends are affordable, and no position outside it is. An order is affordable if it obeys every precedence that my result was made with, and its count exceeds my result's by no more than my allowance.
12. The weak joints are just the affordable moves, each with its exact cost.
13. Every item is in exactly one group, and each item's blame is exact.
14. In every run that I'm shown, the item numbers rise from its first position to its last.
15. My result never has more violations than my rows' own order or its reverse, if that order obeys my precedences.
16. With up to 8 items, no order that obeys my precedences has fewer violations, and the direction is never known if my order has a rival.

## Other rules
- A triple is one violation if its outer pair is more alike than either inner pair, even if it beats both. Ties are no violation.
- If the precedences form a cycle, there's no order. The call fails and names one cycle.
- A run promises that any one swap of two neighbors in it is permitted and keeps the count, and says nothing of other shuffles. A precedence between two neighbors splits a run.
- Only runs go by item number. A reversible stretch or an exchange needn't. The rest of the result, and any report on it, describes the order as it's returned.
- With violations, a result reports the free swaps and reversals, and the exchanges that were found. It needn't report every order that fits as well.
- With precedences, the direction is `:ambiguous` if a rival is found: an order that obeys them, has no more violations, and has more than half of the pairs the other way round. Otherwise it's `:known`, even by a margin of one violation. Above 8 items, a rival can be missed. Among tied items, whether there's one can hang on the numbering.
- A weak joint isn't counted as a rival, and asking for a report never changes the direction.
- With violations and more than 8 items, the order is a local optimum, and needn't be the best.
- Of shuffled chains of width 3 that have one stray value, fewer than 1 in 500 come back worse than their true order. A large one takes no longer than an ordinary noisy table of its size.
- The same table and precedences always give the same result, and with the same allowance, the same report.
- The order in which the precedences are listed doesn't matter, except to which unknown item is reported.
- Values are compared exactly, with no tolerance. That goes for a table's symmetry too. To have near values count as ties, round them first.
- Infinite and negative similarities are allowed.
- A table may have no items, or one. It may have at most 1,000,000, which would take 8 TB, so that every count fits in an Int.
- A precedence may be repeated. One that puts an item before itself is a cycle of one.
- An unknown item is reported ahead of a cycle, and only one of either is reported.
- Runs don't overlap, and are listed by position. Reversible stretches are listed by start and then by end.
- Exchanges are listed from the outside in, and only if there are precedences. One is left out if its stretch is reversible or lies within one run. Among groups that could go in many sequences, they show each trade of neighbors, and just enough longer moves to include every group that could be somewhere else.
- A range only moves its own item, and always holds that item's position. The positions between its ends needn't be affordable.
- A gap's moves are to turn the front, turn the back and trade the sides, and are listed by gap and then in that sequence. Turning one item is no move. A move is listed even if a run, a reversible stretch or an exchange shows it too, and its cost may be negative.
- Two items are related if their similarity is above the lowest off the diagonal, and a group is all that are related, directly or through others. Precedences don't join groups. A group's items are listed by position, and the groups by their first positions.
- Groups and blame don't depend on the allowance.
