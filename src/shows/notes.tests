// Shows that end with the ringmaster's notes, for each kind of slip.
import server/scenarios
import ../printout { costs_in, notes_in }
import ./transcripts { transcript, with_tool }

test "the notes tell of a greedy move and a timid bank, though you took no gambles" with scenarios {
  with_tool(() => {
    printed = transcript("--seed 7", "s6 l6 f43, b, q")
    expect printed.contains("The safety inspector sends flowers.\n\nThe ringmaster's notes")
    expect notes_in(printed) == """
      The ringmaster's notes: 2 slips in 2 choices.
      Applause given away: 12.1 by moves, 33.1 by banking, 0.0 by rolling.

        Round 1: [6 6 4 3 2], lean 0, wobble 7, 0 unbanked.
        You chose step 6 lean 6 flail 4 3. Better was step 6 lean 4 flail 3 2.
        That cost 12.1 applause on average, counting 4 for each pip passed.

        Round 1: 4 dice, lean 6, wobble 6, 72 unbanked.
        You chose bank. Better was roll.
        That cost 33.1 applause on average.
      """
  })
}

test "a mistyped line is no choice, and a cost of 0.9 or an unlucky roll is no slip"
    with scenarios {
  typed = "oops, s2 l66, b, h, ?, s6 l3 f4, r, q"
  with_tool(() => {
    printed = transcript("--seed 7", typed)
    expect printed.contains("You fall")
    expect notes_in(printed) == "The ringmaster's notes: 0 slips in 2 choices."
  })
}

test "the notes tell the three costliest slips, in the order played" with scenarios {
  typed = "s4 l2 f4, r, s6 l2 f4, r, s4 f55, r, s4 f4, r, q"
  with_tool(() => {
    notes = notes_in(transcript("--seed 28 --first", typed))
    expect notes.starts_with("""
      The ringmaster's notes: 5 slips in 8 choices.
      Applause given away: 165.8 by moves, 0.0 by banking, 19.3 by rolling.
      """)
    expect notes.lines().filter_map(line => line.strip_prefix("  You chose ")).join("\n") == """
      step 6 lean 2 flail 4. Better was step 6 lean 4.
      step 4 flail 5 5. Better was step 4.
      step 4 flail 4. Better was step 4.
      """
    expect costs_in(notes) == ["49.7", "54.7", "32.0"]
  })
}

test "the notes also tell each slip of the last turn" with scenarios {
  typed = "s6 l5 f211, r, s5 l2 f43, b, s6 l32 f4, r, s6 f31, b, s5 l4 f52, r, s6 l5 f44, b,"
    + " s6 l65 f65, b, s4 l4 f33, r, s6 l11 f4, b, s6 l3 f3, r, s6 l6 f6, b"
  with_tool(() => {
    printed = transcript("--seed 49", typed)
    expect printed.contains("Bobo wins!")
    expect notes_in(printed) == """
      The ringmaster's notes: 10 slips in 22 choices.
      Applause given away: 84.9 by moves, 17.3 by banking, 0.0 by rolling.

        Round 4: [6 6 6 5 5], lean 0, wobble 6, 0 unbanked.
        You chose step 6 lean 6 5 flail 6 5. Better was step 6 lean 5 flail 5.
        That cost 56.3 applause on average, counting 4 for each pip passed.

        Round 5: [6 4 1 1], lean 4, wobble 4, 32 unbanked.
        You chose step 6 lean 1 1 flail 4. Better was step 6 flail 1 1.
        That cost 20.4 applause on average, counting 4 for each pip passed.

        Round 5: 3 dice, lean 6, wobble 3, 104 unbanked.
        You chose bank. Better was roll.
        That cost 14.0 applause on average.

        Round 6: [6 4 3 3 3], lean 0, wobble 6, 0 unbanked.
        You chose step 6 lean 3 flail 3. Better was step 6 lean 3 3 flail 4 3.
        That cut your chance of winning by 1.3 percentage points.

        Round 6: 3 dice, lean 9, wobble 2, 144 unbanked.
        You chose bank. Better was roll.
        That cut your chance of winning by 6.6 percentage points.
      """
  })
}

test "the notes tell of an opener's move that cut its chance of winning" with scenarios {
  typed = "s6 l6, r, s6, r, s6 l5 f5, b, s6 l21 f2, r, s4 f2, r, s5, r, s4, b, s4 f1, r, s5 l2, r,"
    + " s6 l1, r, s6 l2, b, s3, r, s6 l31, r, s5, r, s6, b, s4 l1 f3, r, s4 f3, r, s5 l5 f5,"
    + " q"
  with_tool(() => {
    expect notes_in(transcript("--seed 274 --first", typed)) == """
      The ringmaster's notes: 1 slip in 35 choices.

        Round 5: [5 5 5], lean 1, wobble 4, 16 unbanked.
        You chose step 5 lean 5 flail 5. Better was step 5.
        That cut your chance of winning by 9.4 percentage points.
      """
  })
}

test "giving up a sure win is a slip, even if you go on to win" with scenarios {
  typed = "s5 l3 f51, r, s5 f3, r, s5 l2 f4, b, s6 l5 f3, r, s5 f2, r, s6 f1, b, s5 l32 f21, r,"
    + " s6 f4, r, s6, r, s5, b, s4 l2 f3, r, s6 l2, r, s6 l1, r, s4 f4, b, s1 l2 f444, r, s5,"
    + " b"
  with_tool(() => {
    printed = transcript("--seed 167", typed)
    expect printed.contains("You win!")
    expect notes_in(printed).starts_with(
      "The ringmaster's notes: 1 slip in 32 choices.\n\n  Round 5: [4 4 4 2 1], lean 0,"
    )
    expect notes_in(printed).ends_with("""
        You chose step 1 lean 2 flail 4 4 4. Better was step 4 lean 4 flail 4.
        That gave up a sure win.
      """)
  })
}

test "a roll into a sure loss is a slip, and the only move after it isn't" with scenarios {
  typed = "s4 l2 f21, r, s6 l5 f6, r, s4 l4 f4, r, s4 f21, r, s5, r, s6, b, s6 l6 f22, r, s4 f3,"
    + " r, s5 f2, b, s6 l41 f21, r, s6 l1 f1, r, s5 l2 f2, r, s6 l2, r, s6, r, s5"
  with_tool(() => {
    expect notes_in(transcript("--seed 109", typed)) == """
      The ringmaster's notes: 1 slip in 29 choices.

        Round 5: 1 die, lean 5, wobble 0, 132 unbanked.
        You chose roll. Better was bank.
        That was heading for a sure loss.
      """
  })
}

test "stepping short of a meeting that isn't sure to win is no slip" with scenarios {
  typed = "s6 l31 f2, r, s6 f2, r, s6, r, s6 l4 f4, r, s6 f4, r, s6, b, s4 f1, r, s4 l4 f4, r,"
    + " s4 f4, r, s3 f2, b, s5 l41 f2, r, s5, r, s5 l5 f5, b, s6 l32 f4, r, s2 f62, q"
  with_tool(() => {
    expect notes_in(transcript("--seed 11", typed))
      == "The ringmaster's notes: 0 slips in 29 choices."
  })
}
