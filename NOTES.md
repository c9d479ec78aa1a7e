# Notes

## Open questions
None.

## Rules that must always hold
"I" am the player.

1. Every die I roll gets exactly one job, or goes to my rival as wobble.
2. A fall costs me only the applause that I haven't banked.
3. I fall only when no use of my dice could have held me up. A slip of the keyboard costs nothing.
4. The chance of falling that Bobo states is the exact fraction.
5. Bobo never sees a roll early, even to work out my reply, and plays by the same rules as I do.
6. Neither a hint nor Bobo, at any nerve, gives up a win:
   - Once the clowns have met, neither gives up any chance of winning, whichever clown opened.
   - A move that meets has the best chance of all the moves that meet, unless it's an opener's with five
     dice in hand.
   - If the clown who goes second can end the show with a win in this turn, whatever the dice do, neither
     gives that up.
7. If I go second, no hint tells me to make a roll that could only fall, or end the show in a loss,
   when banking would give me another turn. Nor does Bobo make one.
8. Nerve only ever stops Bobo from rolling for applause. In the same position, my hints, verdicts and
   slips are the same at any nerve.
9. The review is about gambles that I really took, and none was bolder or worse than those it shows.
10. Once we've met, no verdict blames a roll that raised my chance of winning, or praises one that
    lowered it.
11. Doing what the hint says is never a slip, nor is anything just as good.
12. A choice is judged only on what I could see when I made it, whatever the dice then did.
13. Each of my choices is counted exactly once, and none of Bobo's is.
14. Before we meet, I'm never blamed for applause that I'd only get if my next roll were made within six
    paces of Bobo.
15. No wait is longer than about three seconds, with or without `--coach`.

## Other rules
These are the ones that neither SPEC.md nor README.md gives.

### The show
- The wire is 150 paces long, and a step walks as many paces as its die shows. Clowns who have met step
  on the spot. A clown who falls climbs back up at the same place.
- The dice of a roll that makes you fall are all passed to the rival.
- If more than five dice are passed, the deal starts again at the first roll. Wobble for rolls that
  aren't made is gone with the turn.
- A turn's first roll is made without asking, and its fifth is banked without asking.
- Equal banks are a tie.
- Quitting, or the end of the input, ends the show with no winner, prints the review and exits with 0.
  A bad option, or input that can't be read, exits with 2.
- The seed is only shown after the show, since it would give the rolls away. A nerve below 100 ends that
  line, after any `--first`. Nothing else in a show mentions nerve.

### Bobo and the hints
- A hint is what Bobo would do at a nerve of 100, and costs nothing.
- Where README.md's rules for the last round don't decide, Bobo moves for applause and wobble, and rolls
  or banks for applause alone.
- When Bobo plays to win, of equal chances it takes the most applause on average. If rolling and banking
  are still equal, it banks.
- Once the clowns have met, a roll that leaves the chance of winning as it is, as in a show that's already
  won or lost, is for applause, so nerve can stop it. Nerve applies to all rolls before the meeting, where
  a roll toward a sure win is always safe.
- An opener meets if its best move for applause and wobble does. That leaves out the moves that meet with
  no way to get ahead, unless there are no others. With four dice or fewer, the move that it then takes may
  be one that can only tie, if that's its best chance.
- A sure win by meeting comes before one by stepping short. Of the short steps that are sure to win, Bobo
  takes the one that earns most at once.

### The review
- A gamble is a roll with applause to lose and some chance of falling. The boldest is the likeliest
  fall, and of equals the one with most to lose.
- The worst gamble is the worst decision, whatever the dice then did: the roll that was worth least on
  average, compared with banking.
- If you go second, risking a sure win on the last turn is worse than any other gamble. Then comes
  risking a sure tie at bad odds, and then a roll that could only fall, or meet and lose. A roll that
  raised your chance on the last turn was your best hope, and is better than any other.
- If you open and have met, the verdict says that banking was sure to win, or else that it had no chance,
  or else by how many percentage points the roll cut or raised your chance. That's rounded to one decimal
  place, with a half going up, and is "under 0.1" in place of 0.0. Risking a sure win is worst, and then
  any other cut. The rolls that raised your chance are best, and are all of one kind.
- Once the clowns have met, a roll with the same chance of winning as banking is worded and ranked by
  applause. Of two others of one kind, the worse does less for the chance of winning, and equals go by
  applause.

### Slips
A choice is a move of yours that's accepted, even if it's the only one, or your answer of roll or bank
when you're asked. The first of these cases that fits decides whether it's a slip. A slip of the first
three is *about winning*, and one of the last is *for applause*.

- **The chances are known.** You have met, or you go second and both your move and the hint meet. It's a
  slip if your exact chance of winning is lower. The difference is rounded as a gamble's is.
- **A sure win.** You go second, and the hint keeps a sure win in this turn. It's a slip if your choice
  doesn't.
- **A sure loss.** You go second, and meet with no chance to win or tie, or choose a roll that could hold,
  but only by doing that. It's a slip.
- **Another meeting.** Your move or the hinted move meets. It's no slip.
- **A close roll.** The hint counts on a roll at one to six paces: it's `roll` there, or it's a move that
  leaves that gap and some dice, after which rolling is worth more applause than banking, even if the hint
  would then forbid that roll. It's no slip.
- **Applause.** It's a slip if it costs 1.0 or more: the hint's worth less yours, rounded to one decimal
  place, with a half going up. Banking is worth the unbanked applause, and rolling what you'd bank in this
  turn on average, playing on for the most applause. A move is worth the better of those two after it,
  plus 4 for each pip that it passes.

### The ringmaster's notes
- The notes count every slip, and add up the rounded costs of the slips for applause, by what you chose.
- The slips that they tell come in the order played. Of two with the same rounded cost, the earlier counts
  as the costlier.
- `--coach` prints its lines before anything else that follows the choice, and indents them as the notes
  do.
