#!/bin/sh
# Plays one short case with the built program, $PROGRAM, in an empty folder.
set -eu

printf 'diff A1\nguess 4677\n' | "$PROGRAM" --case 1 > out
grep -qF 'A1 - N = 560.' out
grep -qF 'Found! N is 4,677.' out
