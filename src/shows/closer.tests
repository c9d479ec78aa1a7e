// Shows in which Bobo or a hint plays the last round for the clown who goes second.
import server/scenarios
import ../printout { bobos_banks, bobos_words, hints }
import ./transcripts { transcript, with_tool }

test "the hint plays to win when any step makes the clowns meet" with scenarios {
  typed = "s6 l32 f22, r, s6 f22, r, s6 f1, b, s4 l1 f1, r, s6 l3 f1, r, s6 l3 f31, r, s5 l1 f4, r,"
    + " s6 f2, b, s5 l1 f5, r, s5 f22, r, s5 f3, b, h"
  with_tool(() => {
    expect hints(transcript("--seed 645", typed)) is ["step 6 lean 4 4 flail 6"]
      | ["step 6 lean 4 4 flail 6 6"]
  })
}

test "Bobo plays to win with the move that makes the clowns meet" with scenarios {
  typed = "s4 l4, r, s6 l11, r, s5 f3, b, s5 l41 f31, r, s5 f111, r, s4 f4, b, s6 l6 f32, r,"
    + " s6 l3 f44, b, s6 l3 f5, r, s5 f5, r, s5 f3, b, s5 l4 f32, r, s4 f21, r, s4 f1, r, s5, b"
  with_tool(() => {
    printed = transcript("--seed 386 --first", typed)
    (_, some(rest)) = printed.cut_text("Bobo rolls [5 5 5 5 5]") else panic("the dice changed")
    expect rest.lines()[1].starts_with("  Bobo: step 5 lean 5 flail 5")
    expect rest.lines()[2].ends_with("= 25 applause.")
  })
}

test "the hint takes a sure win, though a shorter step would keep the clowns apart" with scenarios {
  typed =
    "s5 l4 f41, r, s6 f3, r, s6 l4 f5, b, s6 l6 f6, r, s6 l3 f3, r, s6 f3, r, s5 f1, r, s6, b,"
      + " s5 l3 f221, r, s6 l3 f5, r, s5 f4, b, h"
  with_tool(() => {
    [hint] = hints(transcript("--seed 353", typed)) else panic("one hint was asked for")
    expect hint is "step 6 lean 5 flail 4 1" | "step 6 lean 4 1 flail 5" | "step 5 lean 6 flail 4 3"
    expect hints(transcript("--seed 353", "{typed}, {hint}, h")) == [hint, "bank"]
  })
}

test "Bobo doesn't step short of a lost meeting, and then roll into it" with scenarios {
  typed = "s5 l41, r, s6 l4 f3, r, s5 l1 f5, b, s5 l21 f5, r, s6 l1 f5, r, s4 f4, b, s4 l4 f33, r,"
    + " s6 f2, r, s4 f33, b, s6 l4 f21, r, s6 f2, r, s6 l51 f4, r, s6 f3, r, s6 f4, b"
  with_tool(() => {
    // Bobo stops one pace away, with 10 unbanked and two dice, and is 163 behind.
    expect transcript("--seed 29 --first", typed).contains("Bobo banks 10 applause.\n\n=== Round 6")
  })
}

test "a roll that can only fall or lose the show is neither hinted nor praised" with scenarios {
  typed =
    "s3 f2, r, s4 l2 f3, r, s5, r, s2, b, s5 l4 f4, r, s4 f2, r, s5, r, s3 f1, b, s4 l4 f31, r,"
      + " s6 f1, r, s3 f2, r, s6 l2, b, s6 l5 f22, r, s4 f32, r, s5 f4, b, s3 f11, r, s4 l1 f1, r,"
      + " s2 f6, h, r"
  with_tool(() => {
    printed = transcript("--seed 29", typed)
    expect hints(printed) == ["bank"]
    expect printed.contains("""
      Your boldest gamble was also your worst:
        In round 5 you risked 10 applause on 2 dice against a pull of 5.
        Your chance of falling was 1/6 (about 17%). You held on!
        Banking would have given you another turn. Holding on could only lose.
      """)
  })
}

test "Bobo settles for a tie, rather than roll at bad odds" with scenarios {
  typed = "s1, r, s2, r, s2, r, s1, r, s2, s6 l64 f53, r, s5 f222, b, s6 l221 f6, r, s5 f5, b,"
    + " s6 l43 f6, r, s5 f31, r, s6 f1, b, s6 l6 f31, r, s6 f22, r, s6 f11, b, s1 f11, r,"
    + " s6 l6 f2, r, s5 f4, b"
  with_tool(() => {
    printed = transcript("--seed 514 --first", typed)
    expect printed.contains("Bobo needs to bank 205 to win.")
    expect bobos_words(printed).last()
      == "With 2 dice, my chance of falling is 13/18 (about 72%). Not for me."
    expect bobos_banks(printed).last() == 204
    expect printed.contains("=== The curtain falls | You 800, Bobo 800 | It's a tie! ===")
  })
}
