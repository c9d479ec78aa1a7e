# Reviews

## 2027-01-07, of commit 0835396
**No bug found.** All of this was tried on the built program.

- 1,603 whole shows, with 55,334 choices, were checked against a new exact model of the rules in NOTES.md,
  the opener's search and the rival's reply included. They were played from both seats, at nerves from 0
  to 100, by the hints, at random and by a mix. The scores, fractions, hints, Bobo's choices, coached slips
  and boldest and worst gambles all agreed. The model leaves out how applause decides between equal chances
  of winning, and of the closing notes it checks only the counts.
- 1,795 more shows were steered toward the largest searches: an opener who meets early, on a still wire.
  With four shows running at once, the longest wait in either set was 2.4 seconds.
- About 40 odd command lines, including the extreme seeds and repeated options. Mistyped moves, capitals,
  tabs, CRLF, bytes that aren't UTF-8, a closed input, and the program's output as its input.

### For the owner to decide
These are limits that README.md or NOTES.md already names, so they aren't bugs. But each could mislead a
player. Commas separate the lines that are typed, and chances of winning are the model's.

1. **The coach can blame you for avoiding an almost sure loss.** With `--seed 240 --coach`, type
   `s5 l24 f4,r,s6 f2,r,s6 f3,b,s5 l31 f5,r,s4 f2,r,s5 f2,b,s6 l24 f21,r,s5 l4 f25,b,s6 f2,r,s6 l14 f4,r,s6 l1 f5,b,s4 f11,r,s5 l4 f3,h,b`.
   You're one pace from Bobo. Rolling forces a lost meeting 87% of the time, and wins 0.2% of the time,
   while banking brings another turn. The hint is `roll`, and the bank is a slip that "cost 37.1 applause".
   In 61 of the 1,603 shows, a hint said to roll at over a 30% chance of a lost meeting.
2. **A hint can give an opener a poor meeting.** With `--seed 183 --first`, type
   `s6 l42,r,s6,r,s2 f23,b,s5 l4 f22,r,s6 f1,r,s5 f2,r,s3 f2,b,s6 l6 f42,r,s5 f12,r,s5 f2,b,s5 l5 f43,r,s5 l1 f5,r,s5 f13,b,s6 l3 f26,r,h`.
   The hint, `step 5 lean 6 flail 5 5`, meets with a 39% chance of winning. `step 5 flail 5` meets with 61%.
3. **Stepping short of a likely win is no slip.** With `--seed 202 --coach`, type
   `s4 l4 f66,r,s6 f4,r,s6 l52 f3,r,s6 f3,r,s6 f3,b,s2 l2 f31,r,s6 l5 f1,r,s5 l1 f3,b,s5 l12 f4,r,s3 f452,r,s6 l33 f4,r,s5 f1,r,s6,b,s6,r,h,s1 f6`.
   The hint meets with a 98% chance of winning. You step 1 and earn nothing, and the coach is silent.
4. **A hint can end the show on a slim chance.** With `--seed 842`, type
   `s5 l41 f31,r,s5 f3,r,s4 f2,r,s3 f2,b,s6 l4 f4,r,s5 l1 f5,r,s5 l15 f52,r,s6 f2,r,s6,b,s6 l42 f4,r,s4 f23,r,s4 f3,b,s6 l4 f25,r,h`.
   The hint, `step 6 flail 3 3`, meets with a 0.08% chance. A step of 3 would keep the show going.
5. **A nervous Bobo loses its fear once the clowns have met.** With `--seed 129 --nerve 5`, type
   `s6 l14 f3,r,s6 f11,r,s5,r,s3 f3,b,s4 l2 f123,r,s5 f2,r,s5 f2,r,s6 l1,b,s6 l42 f1,r,s6 f1,r,s6,b,s6 l5 f31,r,s5 f3,r,s5 l5 f5,b,s6 l6 f42,r,s5 f44,r`.
   Bobo rolls at a 5/6 chance of falling, for a 0.02% chance of winning. That roll isn't for applause, so
   the ticket allows it, but a beginner may not expect it.
