# Notes

## Open questions about the spec
None.

## Rules that must always hold
1. Every item is in my order exactly once.
2. The order obeys every precedence that I gave. If they can't all be obeyed, I'm shown a real cycle among them.
3. The violation count is exact, and the triples that I'm shown are just the violating ones.
4. No swap of two neighbors that my precedences permit lowers the count.
5. Among the orders that obey my precedences, mine has no violations if any has none, and never has more than my rows' own order or its reverse. With up to 8 items, none has fewer.
6. I'm told that two neighbors could trade places exactly when that's permitted and leaves the count as it is. In every run, the item numbers rise from its first position to its last.
7. If I gave no precedence, the direction is unknown. It's only ambiguous if my order has a rival. It's never known if a reversal or an exchange that I'm shown gives a rival, or with up to 8 items, if there's any rival at all.
8. If my order has no violations, every item that could be somewhere else is in a run, a reversible stretch or an exchange, unless it only moves when the whole order is reversed.
9. A call always ends, and never panics. Ordering gives a result or one of its two failures. A report only fails if my allowance is negative.
10. An item's range is exact: both ends are affordable, and no position outside it is. An order is affordable if it obeys every precedence that my result was made with, and its count exceeds my result's by no more than my allowance.
11. The weak joints are just the affordable moves, each with its exact cost.
12. Every item is in exactly one group, and each item's blame is exact.

## Other rules
- A table may have no items, or one. Its values may be infinite or negative.
- Values are compared exactly, with no tolerance, and that goes for a table's symmetry too. To have near values count as ties, round them first.
- Precedences may be repeated, and one that puts an item before itself is a cycle of one. Their sequence only matters to which unknown item is reported.
- An unknown item is reported ahead of a cycle, and only one of either is reported.
- A reversible stretch or an exchange needn't go by item number. The whole result, and any report on it, describes the order as it's returned, with its runs numbered.
- Runs don't overlap, and are listed by position. Reversible stretches are listed by start and then by end.
- Exchanges are listed from the outside in, and only if there are precedences. One is left out if its stretch is reversible or lies within one run. Among groups that could go in many sequences, they show each trade of neighbors, and just enough longer moves to include every group that could be somewhere else.
- Weak joints are listed by gap, and then as front, back and trade. Turning one item is no move. A move is listed even if a run, a reversible stretch or an exchange shows it too.
- Precedences may interleave groups, but don't join them. A group's items are listed by position, and the groups by their first positions.
- Asking for a report never changes the direction. Its groups and blame don't depend on the allowance.
