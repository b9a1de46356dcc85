#!/bin/sh
# Tries the built program, $PROGRAM, in an empty folder.
set -eu

"$PROGRAM" run 12.50+ 3- T | grep -qF '9.50  T'
"$PROGRAM" --help | grep -q usage
