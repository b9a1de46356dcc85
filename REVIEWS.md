# Reviews

## 2027-01-06, at 4b57a30

### What was tried
- 6,000 generated pairs of tapes, against a separate model in exact fractions: each figure and refusal,
  the totals, the sum of the B - A column, the rows that `--min` leaves out, and about 7,900
  settlements. They all matched.
- Odd keys, notes and `--min` amounts, and the edges of overflow.
- Links, pipes, files cut short, a tape piped into itself, B edited during a run, and 40 `add`s at once.
- Tapes of 200,000 receipts: shuffled, sorted, nearly all equal, and one to a pile. None took 2 s.
- Long tapes with dozens of receipts a cent or two out, which is what `--min` is for.

### Bugs
**1. `settle` can remove all of B's receipts, and say that the tapes agree.** It's rare: A has to come
through a pipe, and B has to be edited by hand while A is arriving. In bash:

```
tape add a 12.34+ 45+ 8.20+ T
tape add b 12.34+ 54+ 8.20+ T
(sleep 1; echo '# checked' >> b) &
tape settle <(cat a; sleep 2) b all
```

- Right: B has 12.34, 45.00 and 8.20, as it does without the edit, or the command is refused and B is
  left alone. After `all`, B has just A's amounts (NOTES.md, rule 10), and an entry that agreed stays
  (rule 11).
- Seen: all three receipts are removed, and B's file is just `T` and `# checked`. It prints the removed
  lines, `0.00  T  total of 0 items (was 74.54)` and `The tapes agree.`, and exits with 0. A's total is
  65.54. The same happens with A piped to `/dev/stdin`.

**2. Receipts that are a cent or two out are reported as large slips and omissions, which `--min` then
shows.** This one is common. With A as `19.95+ 3+ 91.93+ T` and B as `19.93+ 3+ 91.94+ T`,
`tape compare a b --min 0.05` prints:

```
 Line    A     Line    B     B - A
    1   19.95                  -19.95  omitted from B
                  3   91.94    +91.94  omitted from A
    3   91.93     1   19.93    -72.00  swapped digits
Total  114.88        114.87     -0.01
```

- Right: line 1 is 0.02 out and line 3 is 0.01 out, so there's no row for either, and the report ends
  with `2 are under 0.05.` The tapes are in the same order, and nothing was omitted or swapped. SPEC.md
  says that entries are aligned, and the ticket is about just such rows.
- Seen: the three rows above, and none counted as small. Acting on the first, `tape settle a b A1`
  puts that receipt on B a second time, for a total of 134.82.
- How often: take 300 different receipts from 1.00 to 99.99, in the same order on both tapes, with 36
  of them a cent or two out and nothing else wrong. Of 200 such pairs, 100 showed false rows under
  `--min 0.05`, up to 9 of them. With 60 out among 1,000 receipts, 162 did, up to 19.

**3. In a pile that was turned over, two neighbors that are a cent out are paired crosswise.** A is
`3+ 20+ 50+ 9+ T`, and B is `9+ 50.01+ 20.01+ 3+ T`. Run `tape compare a b --min 0.05`.

- Right: 20.00 goes with 20.01 and 50.00 with 50.01, and `2 are under 0.05.` That's the answer when B
  is in A's order, and README.md says that receipts may be in any order. B is just A's order reversed.
- Seen: 20.00 beside 50.01 for +30.01, and 50.00 beside 20.01 for -29.99, both "different amounts".
  None is counted as small.

### For the owner to decide
Each was seen, and follows from a rule or a gap that README.md or NOTES.md names.

1. **Should a receipt that's a cent out be paired when its place doesn't settle it?** Today it's two
   rows for the whole amount, which `--min` can't leave out:
   - In a shuffled pile, `3+ 12.34+ 61.07+ 7+` and `7+ 3+ 61.07+ 12.35+` give two omissions.
   - Beside a real omission, `3+ 12.34+ 61.07+ 7+` and `3+ 12.35+ 7+` give three.
   - Beside an equal receipt, `3+ 7.50+ 7.50+ 9+` and `3+ 7.50+ 7.51+ 9+` give a double entry and an
     omission.
2. **Should `--min` leave out a pair that's only a guess?** `112.34+ 3+ 7+ 9+` and `3+ 7+ 9+ 112.43+`
   are taken for one receipt with swapped digits, so `--min 0.10` shows neither. If they're two
   receipts, two omissions of over 112 are hidden.
3. **Should each `Pile` row add up under `--min`?** For `3+ 0.02+ T 5+ 8+ T` and `3+ T 5.01+ 9+ T`,
   `--min 0.05` shows +1.00 above a `Pile 2` of +1.01, and then -0.01 for the small ones of both piles.
   NOTES.md asks this too, and whether that last row is wanted, since the ticket doesn't have it.
4. **Should `settle` bring a missing pile's T with it?** With A as `1+ T 2+ T 3+ T` and B as
   `1+ T 3+ T`, `all` puts the 2 in B's first pile. That total was right, and goes from 1.00 to 3.00.
   The change is marked, but the last line is `The tapes agree.`
5. **Should `settle` remove an entry that the next line uses?** With A as `20+ 30+ T` and B as
   `20+ 5+ x2+ 30+ T`, `B2` turns the unpicked 10.00 into 40.00, and the difference grows from 15.00 to
   40.00. An `M+` there likewise takes the 20. Both are marked with "(was ...)".
6. **Should `compare` warn of figures that it doesn't compare?** `5M+ 7M+ T` and `5M+ 70M+ T` "agree".
7. **Should `add` refuse a name that's nearly keys?** With the name forgotten and a comma for the point,
   `tape add 12,50+ 3+ T` starts a tape called `12,50+`, with a total of 3.00.

## 2027-01-06, a second review, at ce90f75

### What was tried
- Receipts with notes, piles that end in a tax, missing and reordered piles, carries, voided entries
  and grand totals through memory, each compared and then settled.
- About 4,000 generated pairs with omissions, double entries, swaps and slipped points planted apart,
  in the same and the opposite order, some with few prices. Each gave the right count and causes.
- Keys that look like options, odd line numbers and file names, closed streams, and keying at a terminal.
- Runs that were killed or hit a file size limit, and 60 `add`s, `insert`s and `remove`s at once, some
  through a link. No tape was damaged, and no change was lost.
- Tapes with 100,000 repeats, notes, taxed piles or unrelated amounts. None took 2 s.

### Bugs
**1. Of two receipts for one amount, the wrong one is blamed, and `settle` removes the one that's on
both tapes,** though their notes tell them apart.

```
tape add a 3+ 7.50+ '#stamps' 9+ T
tape add b 3+ 7.50+ '#bus' 7.50+ '#stamps' 9+ T
tape compare a b
tape settle a b all
```

- Right: the discrepancy is B2, the bus fare, and settling leaves the stamps. They're on both tapes with
  the same amount and note, and an entry that agreed stays (NOTES.md, rule 11).
- Seen: the only row is B3, `double entry on B, with line 2 # stamps`, and the pick `B2` is refused.
  `all` removes the stamps, keeps the bus fare, and says `The tapes agree.` Settling the other way
  instead gives A the stamps twice, and no bus fare. The totals are right, but the receipts aren't.
- They needn't be neighbors. With A as `7.50+ '#bus' 3+ 7.50+ '#stamps' T` and B as
  `7.50+ '#stamps' 3+ T`, the stamps are said to be omitted or doubled, and `all` puts them on B twice.

**2. A pile's tax is paired with another pile's, so a tax line that's on both tapes is "omitted", and
settling it charges tax twice.** A is `30+ 8%+ T 45+ 8%+ T`. B is `54+ 8%+ T`, which misses the first
pile and has a swap in the second. `tape compare a b` prints:

```
 Line   A     Line   B     B - A
    1  30.00                 -30.00  omitted from B
    2   2.40     2   4.32     +1.92  same keys, worked out from different figures or switches
    4  45.00     1  54.00     +9.00  swapped digits
    5   3.60                  -3.60  omitted from B
```

- Right: A1 and A2 are omitted, and A5 goes with B2, for +0.72. Those two have the same keys, and are
  just below A4 and B1, which the report pairs. It gets this right if A's piles are in the other order.
- Seen: the rows above. `tape settle a b A4 A5`, which picks just the second pile's lines, makes B
  `45+ 8%+ 8%+ T`. Its total is 52.49, where 48.60 is right.
- With `--whole`, no pile has to be missing: `30+ T 54+ 8%+ T` as B is paired in the same wrong way.

**3. The keys `--` are dropped from the command line without a word, and the wrong total is saved.**
It's rare. Run `tape add refunds 100+ 5- -- T`, to take off 5 three times.

- Right: 85.00, or a refusal, as for `---`. The same keys give 85.00 in quotes or on standard input,
  and `100+ 5+ ++ T` gives 115.00. Many commands take `--` for the end of their options, but here it's
  valid keys, and neither README.md nor the help warns of it.
- Seen: `95.00  T  total of 2 items`, with exit code 0. `run` and `correct` drop it too.

### For the owner to decide
Each was seen. They're numbered on from the first review's.

8. **Should a grand total through memory count again?** `12+ T M+ 45+ T M+ MR + T` ends in 57.00, and
   with 54 for 45 in 66.00. `compare` gives totals of 114.00 and 132.00, and a difference of +18.00.
   Against `12+ T 45+ T`, `settle ... all` puts the 57.00 on B as a receipt.
9. **Should a pile's first receipt be settled into the pile before it?** With A as `11+ T 25+ 37+ T` and
   B as `11+ T 37+ T 90+ T`, `all` puts the 25 with the 11, though B has the pile that it belongs in.
   The run then ends with `2 discrepancies`, neither of them rounding.
10. **Should piles that were added in another order be matched?** `11+ 12+ T 25+ 37+ T` and
    `25+ 37+ T 11+ 12+ T` show four "different amounts", with no hint to try `--whole`. Settling `A1`
    overwrites the 25 with a second 11, and totals that were equal then differ by 14.00.
11. **Should a replaced line keep a note that names another receipt?** With `12+ '#taxi'` on A where B
    has `80+ '#hotel'`, `settle` writes `12.00 + # hotel`, which was on neither tape.
12. **Should `insert` warn when it parts a total from its carry?** On `12+ 45+ T + 8+ T`, inserting `7+`
    at line 4 adds 7 twice and drops the first page. The total goes from 65.00 to 22.00, and is marked.
13. **Should one typo lose a whole pile that's keyed at a terminal?** With `4,50+` on line 2, `add` took
    100 more lines in silence, and at Ctrl-D refused them all.
