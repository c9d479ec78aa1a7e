#!/bin/sh
# Tests the output and exit codes of the built program, $PROGRAM. It runs in an empty folder.
set -eu

"$PROGRAM" --help > out
grep -q usage out

echo quit | "$PROGRAM" --seed 3 > out
grep -qF 'my chance of falling is 5/54 (about 9%)' out
grep -qF 'You climb down early | You 0, Bobo 210' out

# A move with a million dice is refused like any other.
{ printf 's6 l'; head -c 1000000 /dev/zero | tr '\0' 1; echo; } | "$PROGRAM" --first --seed 3 > out
grep -qF 'each can have just one job' out

# The largest searches are for an opener who meets with its first move, upright on a still wire. Each
# of the two hints may take three seconds.
typed='s6 l33,r,s4 f2,r,s6,b,s6,r,s6 l11,r,s4,r,s6,b,s4 l1 f3,r,s4 l2 f11,r,s6 l1,r,s4 f4,b'
typed="$typed,s6 l5 f32,r,s5 f4,r,s6 f2,b,s6 l4 f2,r,s5 f3,r,s5 f11,r,s6 f5311"
echo "$typed,h,r,h" | tr , '\n' | (ulimit -t 6; "$PROGRAM" --first --seed 77) > out
test "$(sed -n '/^Honk!/,$p' out | grep -c whispers)" = 2

# So may judging a choice there. The bank's three seconds include all of Bobo's last turn.
echo "$typed,b" | tr , '\n' | (ulimit -t 3; "$PROGRAM" --first --seed 77) > out
grep -qF 'You chose bank. Better was roll.' out
echo "$typed,r,s4 l1 f32" | tr , '\n' | (ulimit -t 6; "$PROGRAM" --first --seed 77 --coach) > out
sed -n '/^Honk!/,/^===/p' out | grep -qF 'That cut your chance of winning'

# The largest search for a move that meets is with four dice, upright on a nearly still wire. It's made
# for the hint, and again to judge the move.
typed='s1 l1,r,s6 l6 f1,r,s6 f1,b,s6 l6 f32,r,s6 f11,r,s6 f5,b,s6 l3 f5,r,s6 l11 f5,b,s5 l41 f33,r'
typed="$typed,s6 l1 f3,r,s4 l1 f3,b,s6 l6 f4,r,s6 l1 f3,r,s5 f2,b,s1 f5531,r"
echo "$typed,h,s6" | tr , '\n' | (ulimit -t 3; "$PROGRAM" --first --seed 750 --coach) > out
grep -qF 'whispers: step 5 lean 4' out
grep -q '^Honk!' out

# Input that can't be read is reported.
code=0
"$PROGRAM" < . > out 2> err || code=$?
test "$code" = 2
grep -qF 'standard input' err
