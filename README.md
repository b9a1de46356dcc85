# tape

`tape` is a decimal adding machine for the terminal. It's for a bookkeeper who adds a pile of receipts
twice and needs to know why the totals differ. It keeps each tape in a file, lists the discrepancies
between two tapes, and reruns a tape when you put it right.

Build it with `stet release -o out/tape`, and put out/ on your PATH.

## An example
In an empty folder, add a pile twice. As on a desk machine, the key comes after the amount.

```
$ tape add first 12.34+ 45+ '#taxi' 8.20+ 19.95+ 7.50+ T
1  12.34  +
2  45.00  +  # taxi
3   8.20  +
4  19.95  +
5   7.50  +
6  92.99  T  total of 5 items
$ tape add second 12.34+ 54+ 8.20+ 8.20+ 19.95+ T
1   12.34  +
2   54.00  +
3    8.20  +
4    8.20  +
5   19.95  +
6  102.69  T  total of 5 items
```

The totals differ, so compare the tapes.

```
$ tape compare first second
A: first
B: second

 Line   A     Line    B     B - A
    2  45.00     2   54.00     +9.00  swapped digits # taxi
                 4    8.20     +8.20  double entry on B, with line 3
    5   7.50                   -7.50  omitted from B
Total  92.99        102.69     +9.70

3 discrepancies, for a difference of +9.70.
```

A cause is only a likely one, so check the receipts. Here the first tape was right. Correct one line of
the second by hand, and let `settle` do the rest.

```
$ tape correct second 2 45+
Line 2 was: 54.00 +
2  45.00  +
3   8.20  +
4   8.20  +
5  19.95  +
6  93.69  T  total of 5 items (was 102.69)
$ tape settle first second all
Line 4 was: 8.20 +
4  19.95  +
5   7.50  +  (from A5)
6  92.99  T  total of 5 items (was 93.69)
The tapes agree.
```

## Adding and correcting
| Command | What it does |
|-|-|
| `tape add FILE KEYS` | Start a tape, or go on with one |
| `tape run KEYS` | Print a tape without keeping it |
| `tape show FILE` | Print a tape |
| `tape correct FILE LINE KEYS` | Key a line again, or label it with just a note, and rerun the rest |
| `tape insert FILE LINE KEYS` | Put keys above a line, and rerun the rest |
| `tape remove FILE LINE` | Take a line out, and rerun the rest |

If you give no keys, they're read from standard input until you press Ctrl-D. A tape's file is plain
text with one keystroke to a line, and you may edit it.

| Keys | What they do |
|-|-|
| `12.50+` `12.50-` | Add or subtract an amount |
| `S` `T` | Print a subtotal, or print the total and start a new pile |
| `3x4.25+` `10/3-` `80x15%+` | Work out a result, and add or subtract it. End with `=` just to print it |
| `8.25%+` `10%-` | Add or take off a percentage of the sum so far |
| `5M+` `5M-` `MR` `MC` | Add to memory, subtract from it, print it, clear it |
| `+` `M+` `x2=` | With no first amount, use the last figure printed, as in `T M+` or `MR +` |
| `HALF` `EVEN` `UP` `CUT` | Round to the nearest with halves away from zero (the default) or to even, away from zero, or toward it |
| `D0` to `D6` | Round to that many decimals. The default is `D2` |
| `'#taxi'` | A note, to the end of the line or argument. Quote it, or the shell drops it and what follows |

## Comparing
`tape compare A B` takes a pile's receipts in any order. Tapes with the same number of piles are
compared pile by pile, unless you give `--whole`. `--all` shows the entries that agree too.

`--min 0.05` leaves out each discrepancy of less than 0.05 either way, except for rounding. Unless these
small ones cancel out, one row gives their sum, so that the B - A column still adds up.

To carry a page's total forward, key `T +`. For `compare`, `12.34+ 45+ T + 8.20+ T` is one pile of
three receipts.

Entries are paired in five steps, each of which takes only what the steps above it have left.

1. **Equal amounts with the same note** are paired, wherever they are in the pile.
2. **Other equal amounts** are paired by their order. A differing note alone is no discrepancy.
3. **Amounts under 0.10 apart in the same place** are paired, in the same or the opposite order.
4. **The same calculation,** such as `8%+`, is paired whatever it came to. Two that are just below a pair
   come first, so a tax goes with its own pile's. The rest go by their order.
5. **Guesses** pair amounts that are one slip apart, and then any that fill stretches of the same length.

## Settling
`tape settle A B PICKS` makes B follow A in the discrepancies that you pick, by removing, putting in or
replacing entries. Pick one by either of its lines in the report, as in `A5` or `b4`, or say `all` for
every one but rounding. Give `--whole` if you compared with it.

A is never changed, so where B was right, settle the other way round. Compare again first, since
settling moves B's line numbers.

Nothing is saved if a pick names no discrepancy, if the tapes can't be run or compared, before or after,
or if an entry that agreed with A would change its amount. If that entry is a percentage, `correct` it
to its plain amount, and settle again.

## Exit codes
The exit code is 0 for success, 1 if `compare` found a discrepancy, 2 for an error, and 3 if the
work was done but couldn't be printed. If the output's reader goes away, as `head` does, it's 141.

## Limits
Keying:
- The machine holds 12 digits before the point and 6 after. Anything that overflows is refused.
- An argument of keys that looks like an option, such as `-S`, `'-- T'` or just `--`, is refused. Put a
  space after each `-`, as in `- S`, `- - T` or `- -`.
- `add` won't start a tape whose name reads as keys or a note, such as `T`, unless you put `./` before
  it. But if you forget the name, a typo such as `12,50+` is taken for one.
- Standard input is read to its end before any key is run, so one typo refuses the whole pile. Key a long
  pile in several `add`s, or in a file.
- An entry that's inserted between a total and its carry gets no warning, though the `+` then repeats it.

Comparing:
- Piles go by their order, so give `--whole` if they were added in another.
- Memory isn't compared, so `5M+ 7M+ T` agrees with `5M+ 70M+ T`.
- A total that's brought forward without `T +` counts again. So a grand total through memory, as in
  `12+ T M+ 45+ T M+ MR + T`, doubles the total and any difference.
- A receipt that's a cent out can be two large rows if it has moved, if its stretch of the pile has an
  omission, or if it equals another receipt's amount. Beside an equal receipt, as in `7.50+ 7.50+` and
  `7.50+ 7.51+`, it's a double entry and an omission.
- A tax can go with another pile's if the entry above it has no partner or several likely ones, or if
  the two taxes were paired as equal or near.
- Two different receipts, such as 112.34 and 112.43, may be guessed to be one small discrepancy, which
  `--min` leaves out. `settle` acts on the same guesses.

Settling:
- The place of an entry that's put in is a guess, so check any subtotal that matters. It brings no T, so
  if the tapes have different numbers of piles, it may go into the pile before its own.
- A replaced line keeps its note, even if that names another receipt.
- An `x2+` or `M+` whose entry is removed uses the figure above that.
- Don't settle two tapes both ways at once, or a discrepancy may just change sides while both runs say
  that it's gone.

## What's proved
The proofs start from keystrokes that have been read, and stop at the figures and rows that are to
be printed. They're about runs that end without a panic.

Adding:
- Every subtotal and total equals the entries above it, back to the last total, under the rounding
  switch then in force. MR equals the M+ and M- lines above it, back to the last MC.
- A keyed amount goes into the sum or the memory to its last digit. Only an entry or T changes the
  sum, and only M+, M- or MC changes the memory.
- A percentage is of the unrounded sum, and a first amount that's left out is the last figure
  printed. A product, quotient or percentage is rounded once, from its exact value.
- A tape stops only at the first line that overflows, divides by zero, has no figure above to use,
  or takes a percentage of no entries. src/model.stet says all that each key does.

Correcting:
- A correction changes only its own line's keystrokes, and keeps the note unless the new keys have
  one. A tape is run from just its keystrokes.
- A correction that gives only notes keeps the line's key. A tape that ran still runs, and has the
  same figures.
- `run`, `show` and `compare` write no file. The other commands save once at most, by Stet's
  `io.update`, and are never refused after that has succeeded.

Comparing:
- Every + and - line that isn't a carry is in just one row, with its own line number and amount. The
  only other row is for rounding, and holds what each total differs by from its entries.
- A pile's total is its entries, once each, plus any rounding of that total and of those carried into
  it. So a carry never counts a receipt twice.
- The discrepancies add up to exactly the difference in the totals, for each pile and for the whole.
  So tapes with different totals always have one.
- Without `--all`, `--min` leaves out just the discrepancies under its amount, and never a rounding
  row. The chosen rows, with the sum of the small ones, still add up to the difference.
- The count of discrepancies is zero just when there are none, even if they cancel out.
- An amount that's in both piles equally often is in no discrepancy. So a pile's amounts in another
  order show none, unless they were rounded to another total.
- A receipt that's in both piles equally often, with the same amount and the same written note, is in
  no discrepancy.
- Two tapes that run are refused only if the total of a pile, or of a whole tape, overflows.

Which unequal amounts share a row isn't proved.

Settling, when it isn't refused:
- After `all`, B's entries are just A's amounts, each as often, though they may be in other piles.
  That picking a line, such as `A5`, settles its discrepancy is only tested.
- An entry that agreed with A is still on B, for the same amount.
- An entry of B's that wasn't picked still has its keys and its note, unless it was a bare + or -.
  If it's worked out from the lines above, as `10%+` is, its amount may change.
- The settled tape is what keying its lines on a cleared machine prints. Only B is saved.
  That nothing changes if A and B are one file is only tested.

## What's checked on every run
`compare` stops with a panic if an entry is paired twice. The proofs about shuffled piles and notes rest
on this check.

`settle` is refused if it would change an entry that agreed, and panics without saving if it would turn
a carry into an entry. The first two proofs about settling rest on these checks.

## What's only tested
These are tested on generated inputs, as well as on examples:
- Keys and files are read and written correctly, and every key on the command line is run or refused.
- A printed figure is exact or says what it was rounded from, and a printed report adds up, with or
  without `--min`.
- After any corrections, the file and the printed tape are what keying it right would give. A refused
  correction leaves the file alone, and a refused `add` leaves no file.
- Slips are recognized, near amounts and taxes are paired as described above, and only the extra copies
  of a noted receipt can be blamed.
- `settle` places, keys, prints and refuses what a slow model of its rules does.

These are tested only on examples:
- Each command passes its own files and options to the proved code, refuses a bad pick or `--min`, and
  gives the right exit code.
- The other annotations, pairs and causes are right.
- `settle` leaves B's file byte for byte if there's nothing to change, and works when A is a pipe.
- A crash, a failing disk or two commands at once leave a whole tape and lose no saved entry. Exit code 2
  leaves the tape as it was, unless the error says that it may have changed.
