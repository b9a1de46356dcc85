#!/bin/sh
# Tries the built program, $PROGRAM, on real files and streams.
set -eu

"$PROGRAM" run 12.50+ 3- T | grep -qF '9.50  T'

# Lost output is reported, and the tape is still saved.
if [ -w /dev/full ]; then
  code=0
  "$PROGRAM" add kept 1+ > /dev/full 2> err || code=$?
  [ "$code" = 3 ]
  grep -qF 'done, but not printed' err
  grep -qF '1.00 +' kept
fi

# A refused add leaves nothing in its folder, not even a lock.
mkdir empty
for arguments in '12.34+ 45+ T' '10/3+ T' 'new 1/0+'; do
  code=0
  (cd empty && "$PROGRAM" add $arguments) 2> err || code=$?
  [ "$code" = 2 ]
  [ -z "$(ls -A empty)" ]
done

# Runs at the same time lose no entry.
for amount in 1 2 3 4 5 6 7 8; do "$PROGRAM" add shared "$amount+" > /dev/null & done
wait
"$PROGRAM" add shared T | grep -qF '36.00  T  total of 8 items'
