#!/bin/sh
# Runs tapes of 200,000 entries through the built program, $PROGRAM.
set -eu

# Two long tapes in opposite orders, with a slipped point, which needs rounding, and an omission.
awk 'BEGIN { for (n = 1; n <= 200000; n++) print n ".25+"; print "T" }' | "$PROGRAM" add first > out
tail -n 1 out | grep -qF '20,000,150,000.00  T'
awk 'BEGIN { for (n = 200000; n > 1; n--) print n ".25+"; print "T" }' | "$PROGRAM" add second > out
"$PROGRAM" correct second 1 20000.025+ > out
tail -n 1 out | grep -qF '(was 20,000,149,998.75)'
code=0
"$PROGRAM" compare first second > out || code=$?
[ "$code" = 1 ]
grep -qF 'decimal point slipped 1 place' out
grep -qF 'omitted from B' out
grep -qF '+0.005  rounding of the total' out
grep -qF '3 discrepancies, for a difference of -180,001.47.' out

# One large discrepancy among 199,999 small ones. These are 0.0077 out, so their sum has fractions
# of a cent to print, while the total needs no rounding.
awk 'BEGIN { for (n = 1; n <= 200000; n++) print n (n == 7 ? ".5277+" : ".2577+"); print "T" }' > near
code=0
"$PROGRAM" compare first near --min 0.05 > out || code=$?
[ "$code" = 1 ]
[ "$(wc -l < out)" -eq 10 ]
grep -qF '+0.2777  different amounts' out
grep -qF '+1,539.9923  sum of the discrepancies under 0.05' out
tail -n 1 out | grep -qxF '199,999 are under 0.05.'

# A long tape that carries its total after every receipt.
awk 'BEGIN { for (n = 1; n <= 200000; n++) print n ".25+ T +" }' | "$PROGRAM" add carried > out
"$PROGRAM" compare first carried > out
grep -qF '20,000,150,000.00' out

# 5,000 discrepancies among 200,000 receipts, settled by all and then by their lines.
awk 'BEGIN {
  for (n = 1; n <= 200000; n++) {
    if (n % 120 != 0) { print n (n % 120 == 40 ? ".52+" : ".25+"); line++ }
    if (n % 120 == 80) { print n ".07+"; print "B" ++line > "picks" }
    else if (n % 40 == 0) print "A" n > "picks"
  }
  print "T"
}' > by_all
cp by_all by_lines
[ "$(wc -l < picks)" -eq 5000 ]
"$PROGRAM" settle first by_all all > out
tail -n 1 out | grep -qxF 'The tapes agree.'
cmp first by_all
"$PROGRAM" settle first by_lines $(cat picks) | cmp - out
cmp first by_lines

# 200,000 receipts that are each a cent out, in the opposite order. Many fit another's slip.
awk 'BEGIN { for (n = 200000; n >= 1; n--) print n ".26+" }' > turned
"$PROGRAM" compare first turned --min 0.05 | tail -n 1 | grep -qxF '200,000 are under 0.05.'

# 200,000 receipts that only their notes tell apart.
awk 'BEGIN { for (n = 1; n <= 200000; n++) print "7.50 + # fare " n }' > fares
sed 70000d fares > fewer
"$PROGRAM" settle fares fewer A70000 > out
cmp fares fewer

# 100,000 taxed piles. The first is missing, and the others have the wrong sign.
awk 'BEGIN { for (n = 1; n <= 100000; n++) print n "+ 8%+ T" }' > taxed
awk 'BEGIN { for (n = 2; n <= 100000; n++) print n "- 8%+ T" }' > refunded
"$PROGRAM" compare taxed refunded | awk '/omitted/ { printf "%s ", $1 }' | grep -qxF '1 2 '
