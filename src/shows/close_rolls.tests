// Shows in which the next roll could force a meeting, so that the hint's applause can't be counted
// on.
import server/scenarios
import ../printout { costs_in, hints, notes_in }
import ./transcripts { transcript, with_tool }

test "banking is no slip when the next roll could force a meeting" with scenarios {
  typed = "s5 l24 f4, r, s6 f2, r, s6 f3, b, s5 l31 f5, r, s4 f2, r, s5 f2, b, s6 l24 f21, r,"
    + " s5 l4 f25, b, s6 f2, r, s6 l14 f4, r, s6 l1 f5, b, s4 f11, r, s5 l4 f3, h, b, q"
  with_tool(() => {
    // You're one pace away. Rolling forces a lost meeting 87% of the time, and wins 0.2% of the
    // time.
    printed = transcript("--seed 240 --coach", typed)
    expect hints(printed) == ["roll"] and costs_in(printed).is_empty()
    expect notes_in(printed) == "The ringmaster's notes: 0 slips in 26 choices."

    // Bobo then meets with five dice, so it goes by applause and wobble.
    expect printed.contains("""
      Bobo rolls [5 5 3 3 2] against a pull of 2 (lean 0 + wobble 2).
        Bobo: step 5 lean 5 flail 2, and [3 3] to your wobble.
      """)
  })
}

test "banking within six paces is no slip for an opener, who may be protecting a lead"
    with scenarios {
  typed = "s5 l53 f21, r, s6 f2, r, s4 f4, b, s5 l31 f5, r, s4 f4, r, s3 f31, r, s6, b, s6 l3 f41,"
    + " r, s4 f322, r, s6 f1, b, s4 l2 f22, r, s5 l2 f4, r, s5 l1, r, s6 l1, b, s6 l4 f3, r, s4 f4,"
    + " r, s5 f2, h, b"
  with_tool(() => {
    // Banking wins about 98% of the time, and rolling about 94%.
    printed = transcript("--seed 1394 --first --coach", typed)
    expect hints(printed) == ["roll"] and printed.contains("You 742, Bobo 528 | You win!")
    expect notes_in(printed) == "The ringmaster's notes: 0 slips in 34 choices."
  })
}

test "a move is no slip if the hint counts on a close roll, but a bad roll is one" with scenarios {
  typed = "s6 l6 f42, r, s6 l1 f4, r, s5 l4 f321, r, s6 f2, r, s5 l1 f5, b, s5 l4 f2, r, s4 f2, r,"
    + " s5, r, s5, b, s5 l41 f4, r, s4 f21, r, s5 f1, b, s5 l4 f22, r, h, s6 l6 f51, h, r, q"
  with_tool(() => {
    // Step 6 is only better with another roll, which the ringmaster would forbid as a sure loss.
    printed = transcript("--seed 1605 --coach", typed)
    expect hints(printed) == ["step 6", "bank"]
    expect notes_in(printed).starts_with("""
      The ringmaster's notes: 1 slip in 28 choices.
      Applause given away: 0.0 by moves, 0.0 by banking, 67.6 by rolling.
      """)
    expect costs_in(printed) == ["67.6", "67.6"]  // from the coach, and in the notes
  })
}

test "missing a hinted roll at six paces is no slip" with scenarios {
  typed = "s5 l22 f5, r, s4 f42, r, s6, r, s5, b, s6 l54 f33, r, s6 f311, b, s6 l33 f6, r, s4 f311,"
    + " b, s4 l43 f33, r, s6 f1, r, s6 l4 f5, b, s3 l2 f22, r, s5 l2 f31, b, q"
  with_tool(() => {
    expect notes_in(transcript("--seed 189 --coach", typed)).starts_with("""
      The ringmaster's notes: 4 slips in 26 choices.
      Applause given away: 34.7 by moves, 20.2 by banking, 0.0 by rolling.
      """)
  })
}

test "missing a hinted roll at seven paces is a slip" with scenarios {
  typed = "s4 l21 f31, r, s6 l1 f3, b, s6 l52 f31, r, s5 f311, r, s5 l5 f5, r, s6 f22, b,"
    + " s6 l331 f6, r, s6 f4, b, s4 l1 f222, r, s6 l31 f4, b, q"
  with_tool(() => {
    expect costs_in(transcript("--seed 97 --coach", typed).cut_text("You climb down").0).last()
      == "16.8"
  })
}

test "within six paces, a move is still a slip if the hint is better without a roll"
    with scenarios {
  typed = "s5 l3 f3, r, s6 f1, r, s6 l2, r, s6, b, s6 l5 f32, r, s6 l3 f42, b, s6 l6 f33, r,"
    + " s5 l42 f33, r, s2 f22, r, s6, b, s6 l6 f41, r, s4 f211, r, s6 f31, q"
  with_tool(() => {
    expect notes_in(transcript("--seed 313 --coach", typed)).ends_with("""
        You chose step 6 flail 3 1. Better was step 6 flail 1.
        That cost 48.0 applause on average, counting 4 for each pip passed.
      """)
  })
}
