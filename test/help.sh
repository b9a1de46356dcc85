#!/bin/sh
# Reads the help of the built program, $PROGRAM.
set -eu

"$PROGRAM" --help | grep -q usage
"$PROGRAM" --help | grep -qF 'settle A B'
"$PROGRAM" --help | grep -qF -- '--min AMOUNT'
"$PROGRAM" compare --help | grep -qF -- '--min AMOUNT'
