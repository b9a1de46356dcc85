# Notes

## Rules that must always hold
1. Every subtotal and total equals the entries above it, back to the last total, under the rounding
   switch then in force.
2. No digit is silently dropped. What doesn't fit is refused, and what's rounded says so.
3. Every key that I give is run, or the command is refused.
4. A refused command leaves my tape as it was, and a refused `add` leaves no file behind. A crash or a
   second run at the same time never loses or garbles my tape.
5. My tape is corrected or settled whole or not at all, and is then just what I'd have got by keying it
   that way the first time.
6. A correction that gives only notes changes no figure on my tape.
7. The discrepancies listed between two tapes add up to exactly the difference in their totals.
8. A pile's amounts in another order are never called a discrepancy. Nor is a receipt that's in both
   piles equally often, with the same amount and the same written note.
9. Carrying a total forward never counts a receipt twice.
10. `compare --min AMOUNT` never leaves out a discrepancy of AMOUNT or more, and changes no total, no
    count of discrepancies and no exit code.
11. After settling `all`, B has just A's amounts, each as often, however A arrives. So only rounding can
    still separate the totals.
12. Settling never changes A, nor the amount of an entry that agreed, nor a plain amount that I didn't
    pick.

## Other rules

### Keys
- An amount with no key after it is refused, and so is a sign before an amount, as in `10+ -3+` or
  `S-3+`. To use the figure above and then key an amount, leave a space: `S - 3+`.
- `D0` to `D6` need a space before an amount, so `D05+` is refused.
- Commas in an amount have to mark thousands, so `12,50` is refused. Keys may be in either case.
- A line, and so a note, ends at LF, CR, CR LF or any other of Unicode's line ends.
- `--` ends the options only where no keys go: before FILE, as in `tape add -- -march 1+`, or between
  FILE and LINE. Keys after it may look like options. `run` has no file name, so it refuses any `--`.
- A line has one operation. A longer calculation goes on from the figure above: `2x3= x4+`.

### The machine
- The rounding switch rounds the subtotal, and not each entry. Keyed amounts are added exactly as
  keyed, and their sum is rounded once. A product or a percentage is rounded when it's worked out, and
  what's printed is added.
- The sum that `8%+` is taken of includes any earlier percentage. It's refused if the pile has no
  entries yet.
- Memory isn't rounded. Memory and the switches last past a total, and from one `add` to the next.

### Adding, correcting and saving
- `add` prints only the new lines, and a correction only the lines from its own onward. A tape with
  entries after its last total ends with their unrounded sum.
- `add` refuses a name that reads as keys before it reads any keys. The whole name has to read so:
  `10/3+` is refused even if there's a folder called `10`, and `12.34` is a name. Once a tape has been
  started with `./`, it opens by either name.
- A correction is refused if any line of the corrected tape can't be run.
- The note that a corrected line keeps goes to the first of the new keys, even if that's a switch.
- A correction of only notes is the line's own key followed by those notes. So the first replaces the
  line's note, the others get lines of their own, and a bare `#` leaves the note as it was.
- LINE is a line of the printed tape. Saving rewrites a hand-edited file to match, with one keystroke
  to a line and no blank lines. The file keeps no earlier versions.
- If saving fails, the error says that the tape may have changed, since a disk can fail after the new
  file is in place.

### Comparing
- Any tape can be compared. Its entries are the figures marked + or -, however they were worked out,
  except for carries. Subtotals and results marked = aren't compared.
- A carry is only a `+` with no amount, when the last figure printed above it is a T's. Notes, switches
  and MC may come between. It's in no row, its pile runs on, and its total's rounding is part of the
  pile's. A second `+`, `S +`, `T -`, `MR +`, `T M+ +`, a calculation on the total or keying it again is
  an entry. `T T +` carries only the second total, which is zero.
- Each total that isn't carried ends a pile, and entries after the last one are a pile that's totaled
  as if T were pressed. A total with no entries above it isn't a pile, even if it's carried. The
  tape's total is the sum of its piles' totals.
- `compare` lists the rounding of a total even if it's the same on both tapes, when it's no
  discrepancy. A pile has one such row, so there's none if its totals' roundings cancel out.
- To pair two entries, a note has to be on each one's own line, and just the same, so `#bus` isn't
  `#Bus`. It never pairs unequal amounts.
- "The same place" is equally far along two stretches of the same length: the whole piles, or what lies
  between entries that agree. Amounts under 0.10 apart are looked for in the order that the piles seem
  to be in, and then in the opposite one.
- An entry is "just below" the one before it in its pile, even if subtotals, notes or switches come
  between.

### Causes
- An extra copy of an amount is called a double entry if it's next to its twin, unless a slip in the
  same place explains it. So a slip in one of two equal neighbors may be listed as a double entry and
  an omission in a shuffled pile. In any pile, so is a wrong amount there that no single slip explains.
  Further from its twin, the copy is reported as either a double entry or an omission.
- Two amounts that fit both a slipped point and swapped digits, as 0.05 and 0.50 do, are called a
  slipped point.
- A swap that puts a zero first isn't "swapped digits". 10.50 keyed as 01.50 reads as 1.50, and so is
  "different amounts", or two omissions if it's elsewhere in the pile.
- `compare` looks for no slip inside a calculation. It compares only results, so `3x4.25+` and
  `3x4.52+` are "different amounts".

### `--min`
- `--min` takes the next argument, whatever it is. One that isn't an amount as it's keyed, with no sign,
  or that the machine can't hold, is refused before either tape is read.
- An entry for zero that's on only one tape is small under any `--min` but 0. Entries that agree are
  never counted as small.
- The row for the sum of the small discrepancies is just above `Total`, and covers all the piles, though
  each `Pile` row includes its own. It has only a B - A, which is printed in full even if it's more than
  the machine holds, and it isn't counted as a discrepancy. `--all` lists the small ones in its place.
  Either way, the report ends by counting any that there are.
- `--min` changes no pairing. `settle` has no `--min`, and its `all` picks the small discrepancies too.

### Settling
- `settle` refuses a pick that names no discrepancy even beside `all`, and lists each such pick as it
  was typed. No pick names a rounding row.
- An entry that `settle` puts in goes just below the partner of the nearest paired entry above it in
  A's pile, whether or not that pair agrees. With none, it goes just above the first entry of B's pile,
  or else at B's top. Several in one place keep A's order.
- While B's next line to print a figure uses the figure above, that place moves to just below that
  line. This goes by B as it was compared, even if the line is about to be removed or rewritten. So if
  7 goes in below the 20 of `20+ 5+ M+` while the 5 is removed, B becomes `20+ 7+ M+`, and M+ takes the 7.
- Where the amounts differ, B's line stays if it has come right by itself, as a percentage may.
  Otherwise it's replaced. A new line gets A's keys if they make A's amount in that place, and otherwise
  the plain amount. It takes A's note, unless it replaces a line that has one.
- A bare `+` or `-` that repeated an entry keeps its amount unless it's picked. If the figure above
  changes or goes, it's rewritten as that amount, with `-` if that's negative, else `+`, and is printed
  with neither "(was ...)" nor "(from ...)". It's rewritten too if it would become a carry.
- Every other line keeps its keys, and is rerun. That includes the last `+` of `5+ M+ +`, `5+ S +` or
  `5+ T + +`, since the figure above it isn't an entry's.
- If B can't be settled, the error names the first line that would jam or change, by B's old number,
  or as "the entry from A5" if it's being put in.
- `settle` takes its turn at B and only reads A. If B is changed while it runs, the changed B is
  settled, and the picks name its lines. If A is a pipe, it's read once, to its end, before that turn.
  Two tapes that are settled both ways at once may each follow the other as it was.
