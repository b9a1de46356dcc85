# tape

A decimal adding machine for the terminal. It keeps its tape in a file, reruns the tape after a
correction, compares two tapes to find why their totals differ, and settles the discrepancies.

Build it with `stet release -o out/tape`, and put out/ on your PATH.

## Adding
As on a desk machine, the key comes after the amount. Keys are taken from the command line, or from
standard input if there are none (end with Ctrl-D).

```
$ tape run 3x4.25+ 19.99+ 2.50- S 8.25%+ T
1  12.75  +  3 x 4.25
2  19.99  +
3   2.50  -
4  30.24  S  subtotal of 3 items
5   2.49  +  8.25% of 30.24, rounded from 2.4948
6  32.73  T  total of 4 items
$ tape add first 12.34+ 45+ '#taxi' 8.20+ 19.95+ 7.50+ 61.07+ T
1   12.34  +
2   45.00  +  # taxi
3    8.20  +
4   19.95  +
5    7.50  +
6   61.07  +
7  154.06  T  total of 6 items
```

| Keys | What they do |
|-|-|
| `12.50+` `12.50-` | Add or subtract an amount |
| `S` `T` | Print a subtotal, or print the total and start a new pile |
| `3x4.25+` `10/3-` `80x15%+` | Work out a result, and add or subtract it. End with `=` just to print it |
| `8.25%+` `10%-` | Add or take off a percentage of the sum so far |
| `5M+` `5M-` `MR` `MC` | Add to memory, subtract from it, print it, clear it |
| `+` `M+` `x2=` | With no first amount, use the last figure printed, as in `T M+` or `MR +` |
| `HALF` `EVEN` `UP` `CUT` | Round to the nearest with halves away from zero (the default) or to even, away from zero, or toward it |
| `D0` to `D6` | Round to that many decimals. The default is `D2` |
| `'#taxi'` | A note, to the end of the line or argument. Quote it, or the shell drops it and what follows |

The machine holds 12 digits before the point and 6 after. Anything that overflows is refused, and
the tape's file is left as it was. `tape show FILE` prints a tape. The file is plain text with one
keystroke to a line, and you may edit it.

`add` won't start a tape whose name reads as keys or a note, such as `12.34+` or `T`, since the file
name has probably been forgotten. To start one, put `./` before the name. Once it exists, it opens
by either name. A name that's only nearly keys, such as `12,50+`, is taken for a name.

Standard input is read to its end before any key is run. So at a terminal, one typo refuses the whole
pile at Ctrl-D. Key a long pile in several `add`s, or in a file.

An argument that's just `--` is refused where keys go. To press `-` twice, write `- -`. Before a file
name, `--` ends the options, as in `tape add -- -march 1+`.

## Comparing and correcting
```
$ echo '12.34+ 54+ 8.20+ 8.20+ 199.50+ 61.07+ T' | tape add second > /dev/null
$ tape compare first second
A: first
B: second

 Line    A     Line    B     B - A
    2   45.00     2   54.00     +9.00  swapped digits # taxi
                  4    8.20     +8.20  double entry on B, with line 3
    4   19.95     5  199.50   +179.55  decimal point slipped 1 place
    5    7.50                   -7.50  omitted from B
Total  154.06        343.31   +189.25

4 discrepancies, for a difference of +189.25.
$ tape correct second 2 45+
Line 2 was: 54.00 +
2   45.00  +
3    8.20  +
4    8.20  +
5  199.50  +
6   61.07  +
7  334.31  T  total of 6 items (was 343.31)
```

`tape insert FILE LINE KEYS` and `tape remove FILE LINE` rerun the tape in the same way. To label a line,
correct it with just a note, as in `tape correct second 2 '#taxi'`. The line keeps its key.
An entry that's inserted between a total and its carry gets no warning, though the `+` then repeats it.

The receipts in a pile may be in any order. Tapes with the same number of piles are compared pile by
pile, unless you give `--whole`. `--all` shows the entries that agree too. A cause is a likely one,
and only the receipts can say which tape is right. Piles go by their order, so give `--whole` if they
were added in another. Memory isn't compared, so `5M+ 7M+ T` agrees with `5M+ 70M+ T`.

`--min AMOUNT` leaves out the small change: each discrepancy whose B - A, without its sign, is less than
AMOUNT. Write it as you'd key it, with no sign. A rounding row is never left out. Unless the small ones
cancel out, one row gives their sum, so that the B - A column still adds up to the `Total` row.

```
$ tape add third 12.35+ 54+ 8.20+ 19.97+ 7.50+ 61.07+ T > /dev/null
$ tape compare first third --min 0.05
A: first
B: third

 Line    A     Line    B     B - A
    2   45.00     2   54.00     +9.00  swapped digits # taxi
                                +0.03  sum of the discrepancies under 0.05
Total  154.06        163.09     +9.03

3 discrepancies, for a difference of +9.03.
2 are under 0.05.
```

The `Pile` and `Total` rows, the count and the exit code still include the small ones. With `--all`
they're listed too, and `--min` just counts them. `settle` has no `--min`, and its `all` picks them.

To carry a page's total forward, key `T +`, as in `12.34+ 45+ T + 8.20+ T`. For `compare`, that's one
pile of three receipts, with a total of 65.54. The carry is in no row, and the pile runs on to the
first total that isn't carried. Any rounding of the carried totals is part of the pile's.

A carry is only a `+` with no amount, when the last figure printed above it is a T's. Notes, switches
and MC may come between. A total that's brought forward any other way is an entry, and so counts
again: a second `+`, `S +`, `T -`, `MR +`, a calculation on the total, or keying it again by hand.
So a grand total through memory, as in `12+ T M+ 45+ T M+ MR + T`, doubles the total and any difference.

### Which entries are paired
Each step pairs only what the steps above it have left, and `--min` has no effect on any.

1. **Equal amounts with the same note,** wherever they are in the pile. The note has to be on the
   entry's own line, and just the same, so `#bus` isn't `#Bus`. It never pairs unequal amounts.
2. **Other equal amounts,** by their order. A differing note alone is no discrepancy.
3. **Amounts under 0.10 apart in the same place,** in the same or the opposite order, whatever slip
   another amount might fit. The same place is equally far along two stretches of the same length: the
   whole piles, or what lies between entries that agree. So a receipt that's a cent out can still be two
   large rows if it has moved, if its stretch has an omission, or if step 2 paired it with another
   receipt's amount. Beside an equal receipt, as in `7.50+ 7.50+` and `7.50+ 7.51+`, it's a double entry
   and an omission.
4. **The same calculation,** such as `8%+`, whatever it came to. Two that are just below entries that
   are paired with each other come first, so a tax goes with its own pile's. The rest go by their order.
   A tax can still go with another pile's if the entry above it has no partner or several likely ones, or
   if an earlier step paired the two taxes as equal or near.
5. **Guesses:** amounts that are one slip apart, and then any that fill stretches of the same length.
   Two different receipts, such as 112.34 and 112.43, may so be listed as one small discrepancy, which
   `--min` leaves out. `settle` acts on the same guesses.

## Settling
`tape settle A B PICKS...` makes B follow A in the discrepancies that you pick, in one save. Pick one by
either of its lines in the report, as in `A5` or `b4`, or say `all` for every one but rounding. Give
`--whole` if you compared with it. A is never changed, so where B was right, settle the other way round.
Compare again first, since settling moves B's line numbers. **Don't settle two tapes both ways at once:**
let one run finish first, or a discrepancy may just change sides while both runs say that it's gone.

```
$ tape settle first second B4 B5 A5
Line 4 was: 8.20 +
Line 5 was: 199.50 +
4   19.95  +  (from A4)
5    7.50  +  (from A5)
6   61.07  +
7  154.06  T  total of 6 items (was 334.31)
The tapes agree.
```

- An entry that's only on B is removed.
- One that's only on A is put in, with its note. **Its place is a guess,** usually just below the
  receipt that it follows on A, so check any subtotal that matters to you. It brings no T, so if the
  tapes have different numbers of piles, it may go into the pile before its own.
- Where the amounts differ, B's line stays if it has come right by itself, as a percentage may.
  Otherwise it's replaced, and keeps its note, or takes A's if it has none. The note stays even if it
  names another receipt.
- A new line gets A's keys if they make A's amount in that place, and otherwise the plain amount.
- A bare `+` or `-` that repeated an entry keeps its amount unless you pick it, and is rewritten as
  that amount if need be. Every other line keeps its keys, and is rerun. So an `x2+` or `M+` whose entry
  is removed uses the figure above that.

Nothing is saved if a pick names no discrepancy, if an entry that agreed with A would change its
amount, or if the tapes can't be run or compared, before or after. If the entry is a percentage,
`correct` it to its plain amount, and settle again.

## Exit codes
The exit code is 0 for success, 1 if `compare` found a discrepancy, 2 for an error, and 3 if the
work was done but couldn't be printed. If the output's reader goes away, as `head` does, it's 141.

## What's proved
The proofs start from keystrokes that have been read, and stop at the figures and rows that are to
be printed. They're about runs that end without a panic. Reading a tape's file is only tested.

Adding:
- Every subtotal and total equals the entries above it, back to the last total, under the rounding
  switch then in force. MR equals the M+ and M- lines above it, back to the last MC.
- A keyed amount goes into the sum or the memory to its last digit. Only an entry or T changes the
  sum, and only M+, M- or MC changes the memory.
- A percentage is of the unrounded sum, and a first amount that's left out is the last figure
  printed. A product, quotient or percentage is rounded once, from its exact value.
- A tape stops only at the first line that overflows, divides by zero, has no figure above to use,
  or takes a percentage of no entries. src/model.stet says all that each key does.

Correcting:
- A correction changes only its own line's keystrokes, and keeps the note unless the new keys have
  one. A tape is run from just its keystrokes.
- A correction that gives only notes keeps the line's key. A tape that ran still runs, and has the
  same figures.
- `run`, `show` and `compare` write no file. The other commands save once at most, by Stet's
  `io.update`, and are never refused after that has succeeded.

Comparing:
- Every + and - line that isn't a carry is in just one row, with its own line number and amount. The
  only other row is for rounding, and holds what each total differs by from its entries.
- A pile's total is its entries, once each, plus any rounding of that total and of those carried into
  it. So a carry never counts a receipt twice.
- The discrepancies add up to exactly the difference in the totals, for each pile and for the whole.
  So tapes with different totals always have one.
- Choosing the rows for `--min` leaves out just the discrepancies under AMOUNT, and never a rounding
  row. The chosen rows, with the sum of the small ones, still add up to the difference.
- The count of discrepancies is zero just when there are none, even if they cancel out.
- An amount that's in both piles equally often is in no discrepancy. So a pile's amounts in another
  order show none, unless they were rounded to another total.
- A receipt that's in both piles equally often, with the same amount and the same written note, is in
  no discrepancy.
- Two tapes that run are refused only if the total of a pile, or of a whole tape, overflows.

Which unequal amounts share a row isn't proved.

Settling, when it isn't refused:
- After `all`, B's entries are just A's amounts, each as often, though they may be in other piles.
  That picking a line, such as `A5`, settles its discrepancy is only tested.
- An entry that agreed with A is still on B, for the same amount.
- An entry of B's that wasn't picked still has its keys and its note, unless it was a bare + or -.
  If it's worked out from the lines above, as `10%+` is, its amount may change.
- The settled tape is what keying its lines on a cleared machine prints. Only B is saved.
  That nothing changes if A and B are one file is only tested.

## What's checked on every run
- That no entry is paired twice. If one is, `compare` stops with a panic. The proofs about shuffled
  piles and notes rest on this check.
- That settling changes no entry that agreed, or else it's refused, and that it turns no carry into an
  entry, or else it stops with a panic and saves nothing. The first two proofs about settling rest on
  these checks.

## What's only tested
On generated inputs, as well as examples:
- Reading keys and writing the file, and that a sign before an amount is refused.
- That the printed B - A column adds up to the printed difference, that with `--all` A and B add up
  to their totals, and that each printed entry is the one on its tape.
- That `--min` takes just the small rows out of the printed report, and none with `--all`, that it
  prints their count and any sum, and that it changes no total and no count of discrepancies.
- That a printed figure is exact, or says what it was rounded from.
- That after any corrections, the file and the printed tape are what keying it right would give, and
  that a refused one leaves the file alone.
- That a correction of only notes prints and saves what the line's key and those notes would.
- That `add` refuses keys or a note in place of a new tape's name, and that a refused `add` leaves no
  file.
- Recognizing swapped digits and slipped points, and that one slip in a pile that's in the same or
  the opposite order is one discrepancy, however many receipts are equal.
- That every key on the command line is run, or the command is refused.
- That receipts a few cents out are paired by their place, and that a tax goes with its own pile's.
- That of a receipt with a note that one pile has more often, only the extra ones can be blamed.
- That `settle` does what a slow model of its rules does: where an entry goes, the order of the lines,
  their keys and notes, that a bare + or - keeps its amount, which lines are printed and marked, and
  that it's refused just when a line would jam or an entry that agreed would change.

On examples:
- That a pick that names no discrepancy is refused, and that `settle` leaves B's file byte for byte if
  there's nothing to change.
- That after `all`, B has A's amounts even if A comes through a pipe and B is edited meanwhile.
- That `--min` takes only an amount, and changes no exit code.
- That each command passes its own files and options to the proved code.
- The other annotations, such as "(was 55.00)", the exit codes, which other unequal amounts are put
  side by side, and the causes that are named.
- That a crash, a failing disk or two commands at once leave a whole tape and lose no saved entry.
- That exit code 2 leaves the tape as it was, unless the error says that it may have changed.
