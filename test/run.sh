#!/bin/sh
# Tries the built program, $PROGRAM, in an empty folder.
set -eu

"$PROGRAM" run 12.50+ 3- T | grep -qF '9.50  T'
"$PROGRAM" --help | grep -q usage

# Lost output is reported, and the tape is still saved.
if [ -w /dev/full ]; then
  code=0
  "$PROGRAM" add kept 1+ > /dev/full 2> err || code=$?
  [ "$code" = 3 ]
  grep -qF 'done, but not printed' err
  grep -qF '1.00 +' kept
fi

# A refused add leaves nothing in its folder, not even a lock.
mkdir empty
for arguments in '12.34+ 45+ T' '10/3+ T' 'new 1/0+'; do
  code=0
  (cd empty && "$PROGRAM" add $arguments) 2> err || code=$?
  [ "$code" = 2 ]
  [ -z "$(ls -A empty)" ]
done

# Runs at the same time lose no entry.
for amount in 1 2 3 4 5 6 7 8; do "$PROGRAM" add shared "$amount+" > /dev/null & done
wait
"$PROGRAM" add shared T | grep -qF '36.00  T  total of 8 items'

# Two long tapes in opposite orders, with a slipped point, which needs rounding, and an omission.
awk 'BEGIN { for (n = 1; n <= 200000; n++) print n ".25+"; print "T" }' | "$PROGRAM" add first > out
tail -n 1 out | grep -qF '20,000,150,000.00  T'
awk 'BEGIN { for (n = 200000; n > 1; n--) print n ".25+"; print "T" }' | "$PROGRAM" add second > out
"$PROGRAM" correct second 1 20000.025+ > out
tail -n 1 out | grep -qF '(was 20,000,149,998.75)'
code=0
"$PROGRAM" compare first second > out || code=$?
[ "$code" = 1 ]
grep -qF 'decimal point slipped 1 place' out
grep -qF 'omitted from B' out
grep -qF '+0.005  rounding of the total' out
grep -qF '3 discrepancies, for a difference of -180,001.47.' out

# One large discrepancy among 199,999 small ones. These are 0.0077 out, so that no amount looks like
# a slip of another receipt's.
awk 'BEGIN { for (n = 1; n <= 200000; n++) print n (n == 7 ? ".5277+" : ".2577+"); print "T" }' > near
code=0
"$PROGRAM" compare first near --min 0.05 > out || code=$?
[ "$code" = 1 ]
[ "$(wc -l < out)" -eq 10 ]
grep -qF '+0.2777  different amounts' out
grep -qF '+1,539.9923  sum of the discrepancies under 0.05' out
tail -n 1 out | grep -qxF '199,999 are under 0.05.'
"$PROGRAM" --help | grep -qF -- '--min AMOUNT'
"$PROGRAM" compare --help | grep -qF -- '--min AMOUNT'

# A long tape that carries its total after every receipt.
awk 'BEGIN { for (n = 1; n <= 200000; n++) print n ".25+ T +" }' | "$PROGRAM" add carried > out
"$PROGRAM" compare first carried > out
grep -qF '20,000,150,000.00' out

# 5,000 discrepancies among 200,000 receipts, settled by all and then by their lines.
awk 'BEGIN {
  for (n = 1; n <= 200000; n++) {
    if (n % 120 != 0) { print n (n % 120 == 40 ? ".52+" : ".25+"); line++ }
    if (n % 120 == 80) { print n ".07+"; print "B" ++line > "picks" }
    else if (n % 40 == 0) print "A" n > "picks"
  }
  print "T"
}' > by_all
cp by_all by_lines
[ "$(wc -l < picks)" -eq 5000 ]
"$PROGRAM" settle first by_all all > out
tail -n 1 out | grep -qxF 'The tapes agree.'
cmp first by_all
"$PROGRAM" settle first by_lines $(cat picks) | cmp - out
cmp first by_lines
"$PROGRAM" --help | grep -qF 'settle A B'

# 200,000 receipts that are each a cent out, in the opposite order. Many fit another's slip.
awk 'BEGIN { for (n = 200000; n >= 1; n--) print n ".26+" }' > turned
"$PROGRAM" compare first turned --min 0.05 | tail -n 1 | grep -qxF '200,000 are under 0.05.'

# 200,000 receipts that only their notes tell apart.
awk 'BEGIN { for (n = 1; n <= 200000; n++) print "7.50 + # fare " n }' > fares
sed 70000d fares > fewer
"$PROGRAM" settle fares fewer A70000 > out
cmp fares fewer

# 100,000 taxed piles. The first is missing, and the others have the wrong sign.
awk 'BEGIN { for (n = 1; n <= 100000; n++) print n "+ 8%+ T" }' > taxed
awk 'BEGIN { for (n = 2; n <= 100000; n++) print n "- 8%+ T" }' > refunded
"$PROGRAM" compare taxed refunded | awk '/omitted/ { printf "%s ", $1 }' | grep -qxF '1 2 '
