# Reviews

## 2027-01-08, at aa1e8d7
**No bug found.** Four limits could hurt a user, and are listed below for the owner to decide.

### What I tried
All of it went through a built caller. The answers were checked by a separate model, in Python.
- 9,300 tables of 3 to 11 items that were built from a known order, many with ties, and with true or false precedences. Against a list of all their perfect orders, one was always found if it existed, the direction was right, and every item that could be elsewhere was in a reported stretch.
- 8,000 clean, disturbed and random tables, against the code from before runs went by number. Every run rose, no count rose, and a result whose runs already rose was unchanged, as was its report. No shift or reversal helped.
- 1,500 drawn cemeteries of 8 to 43 graves, with twins, empty graves and unrelated groups. Precedences that say nothing of the direction never made it `:known`. One result fitted worse than the true order.
- Times for 18 shapes of table with 9 kinds of precedence list at 300 items, and for the slower ones at 1,000. Numbering the runs caused no marked slowdown at 300.
- Tables of no items and of one, cycles, unknown items, a huge allowance, and a new project that adds the package.

### For the owner to decide
README.md names each of the first three, and you've accepted the first two before. Worst first:

1. **`:known` is wrong more often than README.md said, and the rival can fit better.** On 80,000 random tables of 4 to 6 items with 1 to 3 precedences, 8,880 results had violations and a rival. Of those, 299 were `:known`. That's 3.4%, where README.md said about 1%, so I've corrected it. In 10 of them, the rival had fewer violations. For example, take the rows `011100`, `101111`, `110100`, `111001`, `010000` and `010100`, with one digit for each value, and 5 before 2. The result is 5, 3, 0, 1, 2, 4, with 2 violations, and `:known`. But 4, 5, 1, 3, 2, 0 obeys the precedence, has 8 of the 15 pairs the other way round, and has 1 violation. Is `:known` still the right word at that rate?
2. **One stray value can fold the order, and the report doesn't show it.** Take 100 items, where a and b have the similarity max(0, 3 − |a − b|), except that (14, 86) is 2. The rows' own order has 71 violations. The result has 257: it's 15 to 85, then 14, 86, 13 down to 0, and 87 to 99. At the suggested allowance of 12, no weak joint has a negative cost, and item 0's range is 80 to 92. Of 300 such tables, with the stray pair drawn at random, 14 got a worse order than the one that they came in. Should a result ever be worse than the table's own order?
3. **One stray value makes a large sparse table some 200 times slower.** Take 1,000 items, where item i has the date 387 × i mod 1,000, and a pair's similarity is max(0, 3 − the difference of their dates). That takes 0.3 s. With the pair dated 200 and 750 set to 2, it takes 69 s, though the count is that of the true order. A similar table took 79 s even with its rows in the true order. Pure noise took 30 s. README.md's times also leave out precedences that contradict the table: 500 random ones took a clean table from 0.4 s to 43 s, and with 3, a table whose items form a ring took 113 s. Is that acceptable?
4. **Among tied items, the direction depends on the catalog numbers.** Take three items with every pair at 0. With 0 before 2 the direction is `:known`, and with any other single precedence it's `:ambiguous`, though only the numbering differs. That follows the rules, since a rival is measured against the returned order. But a reader would take `:known` to be about the evidence. Should README.md warn of it?

The other gaps that README.md names were no worse than it says. Of 1,500 results with violations that reported no stretch, 72 had another order that fitted as well. Among 13 to 15 tied items, 2 rivals in 201 were missed. No weak joint had a negative cost in 30,000 small tables.

## 2027-01-08, at 425df73
**No bug found.** This looked where the review above didn't. Its four limits still wait for the owner, and there are two more below.

### What I tried
All of it went through a built caller, and was checked by a separate model in Python.
- **Odd values.** 20,000 tables of 4 to 12 items, each given three ways: plainly; with 0 and −0 mixed; and as infinities and the largest and smallest floats, with NaN on the diagonal and the precedences doubled and shuffled. The results and the reports were the same.
- **Larger tables with a known answer.** 4,000 tables of 12 to 80 items, made of groups within groups, with up to 160 precedences. A perfect order was always found, and the direction always matched an exact search for a rival. No item outside the reported stretches moved in any other perfect order that I drew. A family of tables that's meant to need the most sweeps was ordered perfectly too, at 4 to 40, 100, 300 and 1,000 items.
- **More than 12 free groups.** No rival was missed in 500 tables of 13 to 15 unrelated groups of unequal sizes, with 3 to 30 precedences.
- **Adding precedences.** On 4,000 drawn cemeteries of 6 to 60 graves, precedences that the result already obeyed never raised its count. Those that its reverse obeyed raised it 6 times, by 4 at most. With true ones, 3 results fitted worse than the true order, at worst by 74 violations to 40. In 2,646 clean tables with one false precedence among true ones, the result was never worse than moving one of its two items.
- **Reports.** On 600 tables of 13 to 40 items, the count, ranges, weak joints and blame matched a recount, and no shift or reversal helped. Ten tables of 250 items gave the same answers on one core as on four.
- **Times.** 17 shapes of table with 9 kinds of precedence list at 300 items, and 8 of them with 3 kinds at 1,000. They included deeply nested groups, stars, and a precedence for every pair. The slowest took 9 s. Seven sparse cemeteries of 1,000 graves, with runs of up to 542, took 6 to 21 s, and none was slower than before runs went by number. A clean table of 3,000 items took 23 s, and its report 40 s.

### For the owner to decide
Both follow the rules as they're written. Worst first:

1. **The sequence within a run can be evidence, though README.md says in bold that it isn't.** A run only promises one trade of neighbors at a time, as README.md also says, so its farther pairs may be firmly ordered.
   - Take the rows `0120`, `1011`, `2102` and `0120`, with one digit for each value. The result is 0, 1, 2, 3, with 1 violation and the run 0, 1, 2. Turning that run round gives 4 violations. On the 4,000 cemeteries, turning a run of three or more raised the count for 206 of 5,153 such runs, in one case from 33 to 43.
   - Take four items with every pair at 7, and with 0 before 2, 0 before 3 and 1 before 3. All four are one run, so README.md's example would print "[0, 1, 2, 3] could trade places", though three of the six pairs are known.

   A user who publishes a run as being in no known sequence would be wrong here. Should the bold sentence speak only of neighbors in a run?
2. **The direction can be `:known` when the evidence is exactly balanced.** This is the missed rival that README.md names, but on a clean table, where only the precedences conflict. Take 20 items, where a and a + 1 have the similarity 1 and all other pairs have 0, with 2 before 15 and 17 before 4. Renaming each item i as 19 − i leaves the table and the precedences as they are, so nothing favors either direction. The result is 0 to 3, then 19, 18, 17, then 4 to 16, with 15 violations, and `:known`. Its renamed twin obeys both precedences, has 15 violations too, and has 106 of the 190 pairs the other way round. That happened in 19 of 5,605 such balanced cases, of 6 to 40 items. It bears on the first question of the review above.
