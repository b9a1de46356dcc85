#!/bin/sh
# Settles with the built program, $PROGRAM, while A arrives through a pipe and B is edited by hand.
set -eu

echo '12.34+ 45+ 8.20+ T' > a

# The blank lines are more than a pipe holds, so the edit comes while A is being read.
send_a_and() {
  cat a
  awk 'BEGIN { for (n = 0; n < 20000; n++) printf "%100s\n", "" }'
  eval "$1"
}

echo '12.34+ 54+ 8.20+ T' > b
send_a_and "echo '# checked' >> b" | "$PROGRAM" settle /dev/stdin b all > out
printf '12.34 +\n45.00 +\n8.20 +\nT\n# checked\n' | diff - b

# However A arrives and whatever is done to B meanwhile, B ends up with just A's amounts.
by_pipe() { send_a_and "$1" | "$PROGRAM" settle /dev/stdin b all; }
by_redirect() { eval "$1" && "$PROGRAM" settle /dev/stdin b all < a; }
by_named_pipe() {
  send_a_and "$1" > named &
  "$PROGRAM" settle named b all
  wait
}

mkfifo named
for arrival in by_redirect by_pipe by_named_pipe; do
  for edit in : 'echo 7+ >> b' 'echo 9+ T > new && mv new b' ': > b' 'cp a b' 'touch b'; do
    echo '12.34+ 54+ 8.20+ T' > b
    "$arrival" "$edit" > out
    "$PROGRAM" compare a b > out || { echo "$arrival, with $edit:"; cat out; exit 1; }
  done
done

# One pipe that's named as both tapes is one tape.
cat a | "$PROGRAM" compare /dev/stdin /dev/stdin | grep -qxF 'The tapes agree.'
