// Shows in which you go second, and the review judges your gambles. The verdicts
// on an opener's are in opener.tests.
import server/scenarios
import ../printout { notes_in }
import ./transcripts { transcript, with_tool }

test "a last roll that had no hope is worded by its applause" with scenarios {
  typed = "s5 l5 f41, r, s6 f31, r, s6 l5 f5, r, s6 f5, b, s6 l33 f11, r, s6 l2 f3, r, s5 f4, b,"
    + " s6 l41 f2, r, s6 l1, r, s4 f2, b, s4 l1 f222, r, s6 l1 f6, r, s5 f1, r"
  with_tool(() => {
    expect transcript("--seed 191", typed).contains("""
      Your boldest gamble was also your worst:
        In round 5 you risked 40 applause on 2 dice against a pull of 6.
        Your chance of falling was 5/18 (about 28%). You fell.
        A sound bet: on average it does 1.2 applause better than banking.
      """)
  })
}

test "a last roll that had no hope is ranked by its applause" with scenarios {
  typed = "s6 l5 f311, r, s4 f42, r, s5 f4, b, s5 l4 f22, r, s6 l2, r, s6, b, s6, r, s6 l52 f3, r,"
    + " s6 l1 f5, b, s6 l5 f21, r, s5 f5, r, s6 l5 f6, b, s4 l1 f2, r, s5 l1, r, s4 f1, r, s5, b"
  with_tool(() => {
    printed = transcript("--seed 87", typed)
    expect printed.contains("Your boldest gamble:\n  In round 1 ")
    expect printed.contains("""
        A sound bet: on average it does 8.5 applause better than banking.

      Your worst gamble:
        In round 5 you risked 44 applause on 2 dice against a pull of 5.
        Your chance of falling was 1/6 (about 17%). You held on!
        A sound bet: on average it does 5.9 applause better than banking.
      """)
  })
}

test "a last roll that could win was right to try" with scenarios {
  typed = "s5 l5 f22, r, s5 f4, r, s6 f5, b, s6 l41 f3, r, s5 f21, r, s3 f2, r, s6, b, s6 l4 f4, r,"
    + " s6 l5 f33, b, s5 l32 f42, r, s4 f4, r, s6 f1, b, s6 l53 f62, r"
  with_tool(() => {
    printed = transcript("--seed 13", typed)
    (_, some(boldest)) =
      printed.cut_text("Your boldest gamble:\n") else panic("it's also the worst")
    expect boldest.lines()[1].starts_with("  Your chance of falling was 145/432 ")
    expect boldest.lines()[2] == "  Banking couldn't have won the show, so you were right to try."
  })
}

test "of two rolls that risked a sure win, the likelier to lose it is the worst" with scenarios {
  typed = "s3 l1 f11, r, s2 f11, r, s6 l41, r, s6, b, s6 l52 f3, r, s4 f31, r, s5 f22, b, s6 l1 f1,"
    + " r, s6, r, s5 l4 f4, r, s6 l6 f321, r, s6 l6 f55, b, s5 l21 f41, r, s5 f2, r, s5 l1 f3, b,"
    + " s5 l41 f4, r, s6 l5 f62, r, s6 f55, r"
  with_tool(() => {
    expect transcript("--seed 449", typed).contains("""
      Your boldest gamble was also your worst:
        In round 6 you risked 170 applause on 3 dice against a pull of 14.
      """)
  })
}

test "a tie that was risked at bad odds is the worst gamble" with scenarios {
  typed = "s5 l3 f4, r, s5 l1 f4, r, s6 l1 f4, b, s5 l11 f5, r, s6 f3, r, s5 f3, b, s6 l5 f4, r,"
    + " s6 l3 f43, b, s6 l6 f33, r, s6 f1, r, s4 f2, b, s6 l52 f5, r, s5 f32, r, s6 f32, r"
  with_tool(() => {
    printed = transcript("--seed 285", typed)
    expect printed.contains("You 542, Bobo 738 | Bobo wins!")
    expect printed.contains("""
      Your boldest gamble was also your worst:
        In round 5 you risked 196 applause on 2 dice against a pull of 8.
        Your chance of falling was 7/12 (about 58%). You fell.
        Banking would have tied the show, and the odds were against doing better.
      """)
  })
}

test "an even bet does about as well as banking" with scenarios {
  typed = "s6 l32 f6, r, s6 l1 f6, b, s6 l32 f5, r, s1 f4, r, s6 l2, r, s3, r, s2, r, s6,"
    + " s6 l55 f42, r, s5 f42, b, s3 f4, r, s5 l1, r, s6, r, s4, b"
  with_tool(() => {
    printed = transcript("--seed 621", typed)
    expect printed.contains("""
      Your boldest gamble was also your worst:
        In round 3 you risked 44 applause on 1 die against a pull of 2.
        Your chance of falling was 1/6 (about 17%). You held on!
        On average, that roll does about as well as banking.
      """)
    expect notes_in(printed).contains(" 0.0 by rolling.")
  })
}
