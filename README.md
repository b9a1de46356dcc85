# tape

A decimal adding machine for the terminal. It keeps its tape in a file, reruns the tape after a
correction, and compares two tapes to find why their totals differ.

Build it with `stet release -o out/tape`, and put out/ on your PATH.

## Adding
As on a desk machine, the key comes after the amount. Keys are taken from the command line, or from
standard input if there are none (end with Ctrl-D).

```
$ tape run 3x4.25+ 19.99+ 2.50- S 8.25%+ T
1  12.75  +  3 x 4.25
2  19.99  +
3   2.50  -
4  30.24  S  subtotal of 3 items
5   2.49  +  8.25% of 30.24, rounded from 2.4948
6  32.73  T  total of 4 items
$ tape add first 12.34+ 45+ '#taxi' 8.20+ 19.95+ 7.50+ 61.07+ T
1   12.34  +
2   45.00  +  # taxi
3    8.20  +
4   19.95  +
5    7.50  +
6   61.07  +
7  154.06  T  total of 6 items
```

| Keys | What they do |
|-|-|
| `12.50+` `12.50-` | Add or subtract an amount |
| `S` `T` | Print a subtotal, or print the total and start a new pile |
| `3x4.25+` `10/3-` `80x15%+` | Work out a result, and add or subtract it. End with `=` just to print it |
| `8.25%+` `10%-` | Add or take off a percentage of the sum so far |
| `5M+` `5M-` `MR` `MC` | Add to memory, subtract from it, print it, clear it |
| `+` `M+` `x2=` | With no first amount, use the last figure printed, as in `T M+` or `MR +` |
| `HALF` `EVEN` `UP` `CUT` | Round to the nearest with halves away from zero (the default) or to even, away from zero, or toward it |
| `D0` to `D6` | Round to that many decimals. The default is `D2` |
| `'#taxi'` | A note, to the end of the line or argument. Quote it, or the shell drops it and what follows |

The machine holds 12 digits before the point and 6 after. Anything that overflows is refused, and
the tape's file is left as it was. `tape show FILE` prints a tape. The file is plain text with one
keystroke to a line, and you may edit it.

## Comparing and correcting
```
$ echo '12.34+ 54+ 8.20+ 8.20+ 199.50+ 61.07+ T' | tape add second > /dev/null
$ tape compare first second
A: first
B: second

 Line    A     Line    B     B - A
    2   45.00     2   54.00     +9.00  swapped digits # taxi
                  4    8.20     +8.20  double entry on B, with line 3
    4   19.95     5  199.50   +179.55  decimal point slipped 1 place
    5    7.50                   -7.50  omitted from B
Total  154.06        343.31   +189.25

4 discrepancies, for a difference of +189.25.
$ tape correct second 2 45+
Line 2 was: 54.00 +
2   45.00  +
3    8.20  +
4    8.20  +
5  199.50  +
6   61.07  +
7  334.31  T  total of 6 items (was 343.31)
```

`tape insert FILE LINE KEYS` and `tape remove FILE LINE` rerun the tape in the same way.

The receipts in a pile may be in any order. Tapes with the same number of piles are compared pile by
pile, unless you give `--whole`. `--all` shows the entries that agree too. A cause is a likely one,
and only the receipts can say which tape is right.

The exit code is 0 for success, 1 if `compare` found a discrepancy, 2 for an error, and 3 if the
work was done but couldn't be printed.

## What's proved
- Every subtotal and total equals the entries above it, back to the last total, under the rounding
  switch then in force.
- The discrepancies found between two tapes add up to exactly the difference in their totals, for
  each pile and for the whole, however the entries were aligned. Rounding is a discrepancy of its
  own, and accounts for less than 1 of any pile's total.
- A keyed amount goes into the sum or the memory to its last digit, and is refused just when the
  result wouldn't fit.
- A product, quotient or percentage of two figures is rounded once, from its exact value.
- A correction changes only its own line's keystrokes, and a tape is run from just its keystrokes.

## What's only tested
- Reading keys, writing the file, and printing tapes and comparisons with their annotations.
- Which figures a calculation picks up, and recalling and clearing the memory.
- Aligning entries and naming causes, that each entry is listed once, and that a shuffled pile
  shows no discrepancy.
- That a crash, a failing disk or two commands at once leave a whole tape and lose no saved entry.
