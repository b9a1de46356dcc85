#!/bin/sh
# Settles with the built program, $PROGRAM, while A arrives through a pipe and B is edited by hand.
set -eu

echo '12.34+ 45+ 8.20+ T' > a

# The blank lines are more than a pipe holds, so the edit comes while A is being read.
send_a_and() {
  cat a
  awk 'BEGIN { for (n = 0; n < 20000; n++) printf "%100s\n", "" }'
  eval "$1"
}

echo '12.34+ 54+ 8.20+ T' > b
send_a_and "echo '# checked' >> b" | "$PROGRAM" settle /dev/stdin b all > out
printf '12.34 +\n45.00 +\n8.20 +\nT\n# checked\n' | diff - b
