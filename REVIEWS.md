# Reviews

## 2027-01-07, of commit 0835396
**No bug found.** All of this was tried on the built program.

- 1,603 whole shows, with 55,334 choices, were checked against a new exact model of the rules in NOTES.md,
  the opener's search and the rival's reply included. They were played from both seats, at nerves from 0
  to 100, by the hints, at random and by a mix. The scores, fractions, hints, Bobo's choices, coached slips
  and boldest and worst gambles all agreed. The model leaves out how applause decides between equal chances
  of winning, and of the closing notes it checks only the counts.
- 1,795 more shows were steered toward the largest searches: an opener who meets early, on a still wire.
  With four shows running at once, the longest wait in either set was 2.4 seconds.
- About 40 odd command lines, including the extreme seeds and repeated options. Mistyped moves, capitals,
  tabs, CRLF, bytes that aren't UTF-8, a closed input, and the program's output as its input.

### For the owner to decide
These are limits that README.md or NOTES.md already names, so they aren't bugs. But each could mislead a
player. Commas separate the lines that are typed, and chances of winning are the model's.

1. **The coach can blame you for avoiding an almost sure loss.** With `--seed 240 --coach`, type
   `s5 l24 f4,r,s6 f2,r,s6 f3,b,s5 l31 f5,r,s4 f2,r,s5 f2,b,s6 l24 f21,r,s5 l4 f25,b,s6 f2,r,s6 l14 f4,r,s6 l1 f5,b,s4 f11,r,s5 l4 f3,h,b`.
   You're one pace from Bobo. Rolling forces a lost meeting 87% of the time, and wins 0.2% of the time,
   while banking brings another turn. The hint is `roll`, and the bank is a slip that "cost 37.1 applause".
   In 61 of the 1,603 shows, a hint said to roll at over a 30% chance of a lost meeting.
2. **A hint can give an opener a poor meeting.** With `--seed 183 --first`, type
   `s6 l42,r,s6,r,s2 f23,b,s5 l4 f22,r,s6 f1,r,s5 f2,r,s3 f2,b,s6 l6 f42,r,s5 f12,r,s5 f2,b,s5 l5 f43,r,s5 l1 f5,r,s5 f13,b,s6 l3 f26,r,h`.
   The hint, `step 5 lean 6 flail 5 5`, meets with a 39% chance of winning. `step 5 flail 5` meets with 61%.
3. **Stepping short of a likely win is no slip.** With `--seed 202 --coach`, type
   `s4 l4 f66,r,s6 f4,r,s6 l52 f3,r,s6 f3,r,s6 f3,b,s2 l2 f31,r,s6 l5 f1,r,s5 l1 f3,b,s5 l12 f4,r,s3 f452,r,s6 l33 f4,r,s5 f1,r,s6,b,s6,r,h,s1 f6`.
   The hint meets with a 98% chance of winning. You step 1 and earn nothing, and the coach is silent.
4. **A hint can end the show on a slim chance.** With `--seed 842`, type
   `s5 l41 f31,r,s5 f3,r,s4 f2,r,s3 f2,b,s6 l4 f4,r,s5 l1 f5,r,s5 l15 f52,r,s6 f2,r,s6,b,s6 l42 f4,r,s4 f23,r,s4 f3,b,s6 l4 f25,r,h`.
   The hint, `step 6 flail 3 3`, meets with a 0.08% chance. A step of 3 would keep the show going.
5. **A nervous Bobo loses its fear once the clowns have met.** With `--seed 129 --nerve 5`, type
   `s6 l14 f3,r,s6 f11,r,s5,r,s3 f3,b,s4 l2 f123,r,s5 f2,r,s5 f2,r,s6 l1,b,s6 l42 f1,r,s6 f1,r,s6,b,s6 l5 f31,r,s5 f3,r,s5 l5 f5,b,s6 l6 f42,r,s5 f44,r`.
   Bobo rolls at a 5/6 chance of falling, for a 0.02% chance of winning. That roll isn't for applause, so
   the ticket allows it, but a beginner may not expect it.

## 2027-01-07, second review, of commit 0bb5789
**No bug found.** This looked where the review above didn't. All but the staged positions were tried on the
built program.

- 3,460 whole shows were checked against another new exact model, from both seats and at nerves from 0 to
  100. This one includes how applause decides between equal chances of winning, every line of the closing
  review and notes, and that each picture has both clowns. Nothing disagreed.
- 1,860 of those were steered toward close finishes or wild rolls. They had 7 tied shows, about 5,000
  hints and choices of Bobo's that came down to applause, 119 sure wins by a short step, 31 ties for the
  third costliest slip, every kind of slip, and every verdict about winning. The longest wait was 2.0
  seconds.
- The other 1,600 bear out README.md's advice. Played by the hints, the opener won 54% of 1,000 shows, and
  all but five took five or six rounds. A player who grabs the most applause, and rolls at under a 25%
  chance of falling, won 39 of 200 shows at nerve 100, 81 at nerve 5, and all 200 at nerve 0.
- The search for a sure win was timed in 1,435 staged positions near a level finish, in a copy of the code.
  It took 0.3 seconds at most. Judging an opener's roll of four dice took 1.6 at most, in 160 positions.
- A real terminal: Ctrl-D (in the middle of a line too), Ctrl-C, stopping and resuming, arrow keys and a
  hang-up. Ctrl-C ends the program at once, with no review or seed. Also a non-blocking input, a full disk
  for the output, replaying unseeded shows from their closing line, and the cases in TICKET.md.

### For the owner to decide
The five above still stand. These two also follow the written rules, so they aren't bugs.

6. **The coach can blame a move by counting on a roll that it then forbids.** With `--seed 1605 --coach`,
   type
   `s6 l6 f42,r,s6 l1 f4,r,s5 l4 f321,r,s6 f2,r,s5 l1 f5,b,s5 l4 f2,r,s4 f2,r,s5,r,s5,b,s5 l41 f4,r,s4 f21,r,s5 f1,b,s5 l4 f22,r,h,s6 l6 f51`.
   You have 160 to bank, and are told that `step 6` was better, by 26.9 applause. But after `step 6` the
   hint is to bank 88, and rolling is "heading for a sure loss". With 4 for each of its 12 pips, that's 136,
   so your move was 24 better. NOTES.md values a move by the better of banking and rolling, even where its
   rule 9 forbids the roll. Of 500 shows played second by the hints, 4 had such a hint, each when far behind.
7. **An opener who is about to meet can be blamed for protecting a lead.** With
   `--seed 1394 --first --coach`, type
   `s5 l53 f21,r,s6 f2,r,s4 f4,b,s5 l31 f5,r,s4 f4,r,s3 f31,r,s6,b,s6 l3 f41,r,s4 f322,r,s6 f1,b,s4 l2 f22,r,s5 l2 f4,r,s5 l1,r,s6 l1,b,s6 l4 f3,r,s4 f4,r,s5 f2,h,b`.
   You're one pace from Bobo, and banking leaves you 302 ahead. The hint is `roll`, and the bank is a slip
   that "cost 5.9 applause". By the model, banking wins about 98% of the time, and rolling about 94%. It's
   the limit behind 2, but here it gives a slip. Of 29 such hints to roll, this was the most harmful.
