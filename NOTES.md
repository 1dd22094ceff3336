# Notes

## Open questions about the spec
- **What is one violation?** We count a triple once if its outer pair is more alike than either inner pair, even if it beats both. Ties are no violation.
- **Is there an order when the precedences form a cycle?** We give none. The call fails and names one cycle, since any order would silently drop one of the user's facts.
- **How freely can a run's items trade places?** We promise that any one swap of two neighbors in it is permitted and keeps the count. Other shuffles of the run may not. A precedence between two neighbors splits a run, though items on either side of the split may still be able to pass each other. The alternative is one run for all of the tied items, which wouldn't take the precedences into account.
- **How much must be reported as undetermined if there are violations?** We report the free swaps and reversals, and the exchanges that we find. Other orders may fit as well: of the results for random tables of 5 to 7 items that report nothing, 5 to 13% have one. The alternative is to try every order, which only works up to about 10 items.
- **When do precedences settle the direction?** We say `:ambiguous` if we find a rival: an order that obeys them, has no more violations, and has more than half of the pairs the other way round. Finding one is a hard problem in general, so `:known` means that none was found. README.md says when that search is complete. It misses about 1% of the rivals on small tables with violations, and missed 6 to 10% among 13 to 16 tied items with many precedences. A margin of one violation also counts as `:known`. The alternative is a fourth answer, such as `:likely`, wherever the search isn't complete, which includes every noisy table.
- **How good must the order be if there are violations?** The spec only asks that no swap of neighbors helps, and we return a local optimum. In a table where each item resembles only its nearest one or two on each side, a single stray value led to a worse order than the true one, with part of it folded, in 8 to 29% of trials with 100 items. The alternative is a slower search that also moves whole stretches.

## Rules that must always hold
1. Every item is in my order exactly once.
2. The order obeys every precedence that I gave. If they can't all be obeyed, I'm shown a real cycle among them.
3. The violation count is exact, and the triples that I'm shown are just the violating ones.
4. No swap of two neighbors that my precedences permit lowers the count.
5. I'm told that two neighbors could trade places exactly when that's permitted and leaves the count as it is.
6. If I gave no precedence, the direction is reported as unknown.
7. If some order obeys my precedences and has no violations, I get such an order.
8. The direction is only reported as ambiguous if my order has a rival. It's never reported as known if one of the reversals or exchanges that I'm shown gives a rival.
9. A call always ends, with a result or one of the two failures, and never panics.
10. If my order has no violations, every item that could be somewhere else is in a run, a reversible stretch or an exchange, unless it only moves when the whole order is reversed.

## Other rules
- The same table and precedences always give the same result.
- The order in which the precedences are listed doesn't matter, except to which unknown item is reported.
- Values are compared exactly, with no tolerance. That goes for a table's symmetry too. To have near values count as ties, round them first.
- Infinite and negative similarities are allowed.
- A table may have no items, or one. It may have at most 1,000,000, which would take 8 TB, so that every count fits in an Int.
- A precedence may be repeated. One that puts an item before itself is a cycle of one.
- An unknown item is reported ahead of a cycle, and only one of either is reported.
- Runs don't overlap, and are listed by position. Reversible stretches are listed by start and then by end.
- Exchanges are listed from the outside in, and only if there are precedences. One is left out if its stretch is reversible or lies within one run. Among groups that could go in many sequences, they show each trade of neighbors, and just enough longer moves to include every group that could be somewhere else.
