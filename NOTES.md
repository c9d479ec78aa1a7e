# Notes

## Open questions
SPEC.md is a brief, so the rules of play were decided here. The owner may want to look at these.

- **What are stepping, leaning and flailing?** The step and the flails are your balance, and the lean
  and the wobble pull you off. A roll earns lean × step, and twice that when the balance only just
  holds. Each roll of a turn has one die fewer, so the risk grows.
- **What happens to the dice of a roll that makes you fall?** None of them is assigned, so they are
  all passed to the rival.
- **When does the game end?** When the clowns meet on the wire and have had the same number of turns.
- **What is a "worst" gamble?** The worst decision, whatever the dice then did: the roll that was
  worth least on average, compared with banking.

## Rules that must always hold
1. Every die I roll gets exactly one job, or goes to my rival as wobble.
2. A fall costs me only the applause that I haven't banked.
3. I fall only when no use of my dice could have held me up. A slip of the keyboard costs nothing.
4. The chance of falling that the computer states is the exact fraction.
5. The computer never sees a roll early, and plays by the same rules as I do.
6. The review is about gambles that I really took, and none was bolder or worse than those it shows.
