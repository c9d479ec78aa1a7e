#!/bin/sh
# Tests the output and exit codes of the built program, $PROGRAM. It runs in an empty folder.
set -eu

"$PROGRAM" --help > out
grep -q usage out

echo quit | "$PROGRAM" --seed 3 > out
grep -qF 'my chance of falling is 5/54 (about 9%)' out
grep -qF 'You climb down early | You 0, Bobo 210' out

# A move with a million dice is refused like any other.
{ printf 's6 l'; head -c 1000000 /dev/zero | tr '\0' 1; echo; } | "$PROGRAM" --first --seed 3 > out
grep -qF 'each can have just one job' out

# Input that can't be read is reported.
code=0
"$PROGRAM" < . > out 2> err || code=$?
test "$code" = 2
grep -qF 'standard input' err
