# Notes

## Open questions
SPEC.md is a brief, so the rules of play were decided here. The owner may want to look at these.

- **What are stepping, leaning and flailing?** The step and the flails are your balance, and the lean
  and the wobble pull you off. A roll earns lean × step, and twice that when the balance only just
  holds. Each roll of a turn has one die fewer, so the risk grows.
- **What happens to the dice of a roll that makes you fall?** None of them is assigned, so they are
  all passed to the rival.
- **When does the game end?** When the clowns meet on the wire and have had the same number of turns.
- **What is a "worst" gamble?** The worst decision, whatever the dice then did: the roll that was
  worth least on average, compared with banking.

## Rules that must always hold
1. Every die I roll gets exactly one job, or goes to my rival as wobble.
2. A fall costs me only the applause that I haven't banked.
3. I fall only when no use of my dice could have held me up. A slip of the keyboard costs nothing.
4. The chance of falling that the computer states is the exact fraction.
5. The computer never sees a roll early, and plays by the same rules as I do.
6. The review is about gambles that I really took, and none was bolder or worse than those it shows.

## Other rules
- The wire is 150 paces long, and a step walks as many paces as its die shows. Clowns who have met step
  on the spot. A clown who falls climbs back up at the same place.
- If more than five dice are passed, the deal starts again at the first roll. Wobble for rolls that
  aren't made is gone with the turn.
- A turn's first roll is made without asking, and its fifth is banked without asking.
- Equal banks are a tie. With Bobo's play on both sides, the opener wins about 55% of shows, since the
  first turn has no wobble.
- Bobo states its chance of falling before each of its rolls, and when it declines one. It plays for
  applause and wobble, except on the last turn of the show, where it plays to win.
- A hint is what Bobo would do, and costs nothing.
- A gamble is a roll with applause to lose and some chance of falling. The boldest is the likeliest
  fall, and of equals the one with most to lose.
- On the last turn, risking a sure win is worse than any other gamble, and then comes risking a sure tie
  at bad odds. A roll that was the best hope of winning is better than any other.
- Quitting, or the end of the input, ends the show with no winner, prints the review and exits with 0.
  A bad option, or input that can't be read, exits with 2.
- The seed is only shown after the show, since it would give the rolls away.
