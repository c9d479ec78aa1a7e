# Notes

## Open questions
None.

## Rules that must always hold
1. Every die I roll gets exactly one job, or goes to my rival as wobble.
2. A fall costs me only the applause that I haven't banked.
3. I fall only when no use of my dice could have held me up. A slip of the keyboard costs nothing.
4. The chance of falling that the computer states is the exact fraction.
5. The computer never sees a roll early, even to work out my reply, and plays by the same rules as I do.
6. The review is about gambles that I really took, and none was bolder or worse than those it shows.
7. On the last turn, including the move that makes it the last, neither Bobo nor a hint gives up a
   chance of winning for applause or wobble.
8. Once the clowns have met, neither Bobo nor a hint gives up any chance of winning, whichever clown
   opened.
9. If I go second, no hint tells me to make a roll that could only fall, or end the show in a loss,
   when banking would give me another turn. Nor does Bobo make one.
10. If the clown who goes second can end the show with a win in this turn, whatever the dice do, neither
    Bobo nor a hint gives that up.
11. Once we've met, no verdict blames a roll that raised my chance of winning, or praises one that
    lowered it.
12. Doing what the hint says is never a slip, nor is anything just as good.
13. A choice is judged only on what I could see when I made it, whatever the dice then did.
14. Each of my choices is counted exactly once, and none of Bobo's is.
15. No wait is longer than about three seconds, with or without `--coach`.
16. In the same position, my hints, verdicts and slips are the same whatever Bobo's nerve is.
17. Without `--nerve`, or with `--nerve 100`, Bobo does just what a hint would say, and nothing that's
    printed mentions nerve.
18. When an opener meets with four dice or fewer, no other move that meets has a better chance of winning
    than Bobo's or the hint's.
19. Before we meet, I'm never blamed for applause that I'd only get if my next roll were made within six
    paces of Bobo.

## Other rules
- The wire is 150 paces long, and a step walks as many paces as its die shows. Clowns who have met step
  on the spot. A clown who falls climbs back up at the same place.
- The dice of a roll that makes you fall are all passed to the rival.
- If more than five dice are passed, the deal starts again at the first roll. Wobble for rolls that
  aren't made is gone with the turn.
- A turn's first roll is made without asking, and its fifth is banked without asking.
- Equal banks are a tie.
- Bobo states its chance of falling before each of its rolls, and when it declines one. Within
  README.md's rules for the last round, it moves for applause and wobble, and rolls or banks for applause
  alone. When it plays to win, of equal chances it takes the most applause on average, and if rolling and
  banking are still equal, it banks.
- `--nerve N` is a whole number from 0 to 100, and 100 by default. Bobo banks rather than roll for
  applause at an exact chance of falling above N%. Nerve never makes it roll, stops a turn's first roll,
  or changes the jobs that it gives its dice.
- Rules 7, 8 and 10 hold at any nerve. Once the clowns have met, Bobo makes a roll that raises its chance
  of winning, however likely the fall. A roll that leaves that chance as it is, as in a show that's
  already won or lost, is for applause, so nerve applies. It applies to all rolls before the meeting, where
  a roll toward a sure win is always safe.
- An opener meets if its best move for applause and wobble does. That leaves out the moves that meet with
  no way to get ahead, unless there are no others. With four dice or fewer, it then takes the best chance
  of all the moves that meet, even one that can only tie, and of equal chances the most applause on average.
- A sure win by meeting comes before one by stepping short. Of the short steps that are sure to win, Bobo
  takes the one that earns most at once.
- A hint is what Bobo would do at a nerve of 100, and costs nothing.
- A gamble is a roll with applause to lose and some chance of falling. The boldest is the likeliest
  fall, and of equals the one with most to lose.
- The worst gamble is the worst decision, whatever the dice then did: the roll that was worth least on
  average, compared with banking.
- If you go second, risking a sure win on the last turn is worse than any other gamble. Then comes
  risking a sure tie at bad odds, and then a roll that rule 9 forbids. A roll that raised your chance on
  the last turn was your best hope, and is better than any other.
- If you open and have met, the verdict says that banking was sure to win, or else that it had no chance,
  or else by how many percentage points the roll cut or raised your chance. That's rounded to one decimal
  place, with a half going up, and is "under 0.1" in place of 0.0. Risking a sure win is worst, and then
  any other cut. The rolls that raised your chance are best, and are all of one kind.
- Once the clowns have met, a roll with the same chance of winning as banking is worded and ranked by
  applause. Of two others of one kind, the worse does less for the chance of winning, and equals go by
  applause.
- A choice is a move of yours that's accepted, even if it's the only one, or your answer of roll or bank
  when you're asked. It's compared with the hint at that moment, and the first of these that fits decides:
  1. You have met, or you go second and both your move and the hint meet. It's a slip if your exact
     chance of winning is lower. The difference is rounded as a gamble's is.
  2. You go second, and the hint keeps a sure win in this turn. It's a slip if your choice doesn't.
  3. You go second, and meet with no chance to win or tie, or choose a roll that could hold, but only by
     doing that. It's a slip.
  4. Your move or the hinted move meets. It's no slip.
  5. The hint counts on a roll at one to six paces: it's `roll` there, or it's a move that leaves that gap
     and some dice, after which rolling is worth more applause than banking, even if the hint would then
     forbid that roll. It's no slip.
  6. It's a slip if it costs 1.0 or more: the hint's worth less yours, rounded to one decimal place, with
     a half going up. Banking is worth the unbanked applause, and rolling what you'd bank in this turn on
     average, playing on for the most applause. A move is worth the better of those two after it, plus 4
     for each pip that it passes.
- The ringmaster's notes count every slip, and add up the rounded costs of rule 6's, by what you chose.
  They tell its three costliest (of equal rounded costs, the earlier) and every slip of rules 1 to 3, in
  the order played.
- `--coach` prints a slip's last two lines before anything else that follows the choice, and indents them
  as the notes do.
- Quitting, or the end of the input, ends the show with no winner, prints the review and exits with 0.
  A bad option, or input that can't be read, exits with 2.
- The seed is only shown after the show, since it would give the rolls away. A nerve below 100 ends that
  line, after any `--first`.
