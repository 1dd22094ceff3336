# Reviews

## 2027-01-08, at aa1e8d7
**No bug found.** Four limits could hurt a user, and are listed below for the owner to decide.

### What I tried
All of it went through a built caller. The answers were checked by a separate model, in Python.
- 9,300 tables of 3 to 11 items that were built from a known order, many with ties, and with true or false precedences. Against a list of all their perfect orders, one was always found if it existed, the direction was right, and every item that could be elsewhere was in a reported stretch.
- 8,000 clean, disturbed and random tables, against the code from before runs went by number. Every run rose, no count rose, and a result whose runs already rose was unchanged, as was its report. No shift or reversal helped.
- 1,500 drawn cemeteries of 8 to 43 graves, with twins, empty graves and unrelated groups. Precedences that say nothing of the direction never made it `:known`. One result fitted worse than the true order.
- Times for 18 shapes of table with 9 kinds of precedence list at 300 items, and for the slower ones at 1,000. Numbering the runs caused no marked slowdown at 300.
- Tables of no items and of one, cycles, unknown items, a huge allowance, and a new project that adds the package.

### For the owner to decide
README.md names each of the first three, and you've accepted the first two before. Worst first:

1. **`:known` is wrong more often than README.md said, and the rival can fit better.** On 80,000 random tables of 4 to 6 items with 1 to 3 precedences, 8,880 results had violations and a rival. Of those, 299 were `:known`. That's 3.4%, where README.md said about 1%, so I've corrected it. In 10 of them, the rival had fewer violations. For example, take the rows `011100`, `101111`, `110100`, `111001`, `010000` and `010100`, with one digit for each value, and 5 before 2. The result is 5, 3, 0, 1, 2, 4, with 2 violations, and `:known`. But 4, 5, 1, 3, 2, 0 obeys the precedence, has 8 of the 15 pairs the other way round, and has 1 violation. Is `:known` still the right word at that rate?
2. **One stray value can fold the order, and the report doesn't show it.** Take 100 items, where a and b have the similarity max(0, 3 − |a − b|), except that (14, 86) is 2. The rows' own order has 71 violations. The result has 257: it's 15 to 85, then 14, 86, 13 down to 0, and 87 to 99. At the suggested allowance of 12, no weak joint has a negative cost, and item 0's range is 80 to 92. Of 300 such tables, with the stray pair drawn at random, 14 got a worse order than the one that they came in. Should a result ever be worse than the table's own order?
3. **One stray value makes a large sparse table some 200 times slower.** Take 1,000 items, where item i has the date 387 × i mod 1,000, and a pair's similarity is max(0, 3 − the difference of their dates). That takes 0.3 s. With the pair dated 200 and 750 set to 2, it takes 69 s, though the count is that of the true order. A similar table took 79 s even with its rows in the true order. Pure noise took 30 s. README.md's times also leave out precedences that contradict the table: 500 random ones took a clean table from 0.4 s to 43 s, and with 3, a table whose items form a ring took 113 s. Is that acceptable?
4. **Among tied items, the direction depends on the catalog numbers.** Take three items with every pair at 0. With 0 before 2 the direction is `:known`, and with any other single precedence it's `:ambiguous`, though only the numbering differs. That follows the rules, since a rival is measured against the returned order. But a reader would take `:known` to be about the evidence. Should README.md warn of it?

The other gaps that README.md names were no worse than it says. Of 1,500 results with violations that reported no stretch, 72 had another order that fitted as well. Among 13 to 15 tied items, 2 rivals in 201 were missed. No weak joint had a negative cost in 30,000 small tables.
