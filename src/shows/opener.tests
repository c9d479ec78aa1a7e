// Shows in which the opener meets: its moves, its rolls, and the review's verdicts on those.
import server/scenarios
import ../printout { hints, notes_in, story }
import ./transcripts { transcript, with_tool }

// In each of these four shows you open, meet, ask for a hint and then roll.

// Rolling has a 55.807% chance of winning, and banking 45.337%.
fn openers_right_roll() -> Text {
  typed = "s5 l5, r, s5, r, s6 l2 f1, b, s6 l32 f4, r, s6 f11, r, s5 f2, r,"
    + " s6 l41 f21, r, s5 l33 f5, r, s5 f21, r, s6 f3, b, s6 l51 f33, r, s6 f3,"
    + " r, s6 f2, b, s5 l33 f43, r, s6, r, s5 f1, h, r, q"
  transcript("--seed 80 --first", typed)
}

// Rolling has 94.052%, and banking 99.503%.
fn openers_wrong_roll() -> Text {
  typed = "s6 l52 f1, r, s6 f4, r, s4 f3, b, s6 l5 f5, r, s6 f11, r, s4 f3, b, s6,"
    + " r, s5 l21 f1, r, s4, r, s5, b, s3 f31, r, s6 l51 f4, r, s5 f4, b,"
    + " s6 l51 f53, r, s5 f41, b, s5 l32 f4, r, s6, r, s5, h, r, q"
  transcript("--seed 342 --first", typed)
}

// Rolling has 3.176%, and banking 0.051%.
fn openers_long_shot() -> Text {
  typed = "s6 l54 f3, r, s6 l3 f42, b, s6 l5 f5, r, s4 f42, r, s6 l5 f21, r,"
    + " s6 l5 f6, b, s6 l5 f33, r, s5 f2, r, s5 f2, b, s6 l5 f211, r, s6 f21, r,"
    + " s6 f2, b, s6 l5 f6, r, s4 l1 f43, h, r"
  transcript("--seed 8 --first", typed)
}

// Rolling has 97.853%, and banking 97.874%.
fn openers_close_call() -> Text {
  typed = "s6 l33, r, s3 f3, r, s6, b, s5 l51 f43, r, s6 l1 f3, r, s6 l33 f2, r,"
    + " s4 f22, r, s6 f2, b, s6 l22 f3, r, s5 f31, r, s4 f4, b, s6 l4 f21, r,"
    + " s6 f2, r, s5 f1, b, s6, r, s6 l4 f4, r, s4 f4, h, r, q"
  transcript("--seed 128 --first", typed)
}

test "an opener is told to meet with the move that wins most often" with scenarios {
  typed = "s6 l42, r, s6, r, s2 f23, b, s5 l4 f22, r, s6 f1, r, s5 f2, r, s3 f2, b, s6 l6 f42, r,"
    + " s5 f12, r, s5 f2, b, s5 l5 f43, r, s5 l1 f5, r, s5 f13, b, s6 l3 f26, r, h, q"
  with_tool(() => {
    // You hold [6 5 5 5]. Passing two has a 61.226% chance, and using them all 38.662%.
    expect hints(transcript("--seed 183 --first", typed)) == ["step 5 flail 5"]
  })
}

test "an opener's best meeting may be a shorter step, and meeting another way is no slip"
    with scenarios {
  typed = "s5 l33 f1, r, s6, r, s3 f21, b, s4 l3, r, s6 l3, r, s6 l1 f1, b, s5 l4 f41, r, s6 f3, r,"
    + " s3 f32, b, s6 l2, r, s5, r, s6 l3 f1, r, s6 l62 f31, r, s6 f11, r, s5 f3, b, s4 l42 f2, r,"
    + " h, s5 l2 f3, q"
  with_tool(() => {
    // You hold [5 4 3 2]. The hint has a 53.229% chance, and your move 42.960%.
    printed = transcript("--seed 724 --first --coach", typed)
    expect hints(printed) == ["step 4 flail 2"]
    expect notes_in(printed) == "The ringmaster's notes: 0 slips in 33 choices."
  })
}

test "when Bobo opens, it meets with the move that wins most often" with scenarios {
  typed = "s6 l4 f42, r, s5 l3 f55, b, s5 l31 f31, r, s6 f1, r, s5 l1 f4, b, s6 l43 f5, r, s5 f4,"
    + " r, s4 f21, b, s6 l32 f6, r, s4 l22 f2, r, s5 l2 f22, r, s6 f2, b, q"
  with_tool(() => {
    // This has a 77.836% chance. The best for applause, step 6 lean 3 flail 1, has 75.970%.
    expect transcript("--seed 31", typed).contains("""
      Bobo rolls [6 3 1 1] against a pull of 4 (lean 3 + wobble 1).
        Bobo: step 6 lean 1 1, and [3] to your wobble.
      """)
  })
}

test "an opener who has met is told to pass dice, if that wins more often" with scenarios {
  typed = "s6 l6, r, s6, r, s6 l5 f5, b, s6 l21 f2, r, s4 f2, r, s5, r, s4, b,"
    + " s4 f1, r, s5 l2, r, s6 l1, r, s6 l2, b, s3, r, s6 l31, r, s5, r, s6, b,"
    + " s4 l1 f3, r, s4 f3, r, h, q"
  with_tool(() => {
    // You hold [5 5 5]. Passing two has a 61.484% chance, and using them all 52.118%.
    expect hints(transcript("--seed 274 --first", typed)) == ["step 5"]
  })
}

test "an opener who has met and is behind is told a move that could get ahead" with scenarios {
  set_time_limit(120s)
  typed = "s5 l42 f1, r, s4 l1 f3, r, s6 f2, b, s6 l5 f4, r, s4 l31 f22, r, s6 f11, r, s4 f22, b,"
    + " s6 l3 f321, r, s6 f22, r, s4 f22, b, s5 l21 f21, r, s5 l2 f3, r, s5 l1 f3, b, s6 l52 f5, r,"
    + " s5 f2, r, h"
  with_tool(() => {
    // You have 154 unbanked and [6 5 3], and are 296 behind. Only leaning the 3 leaves a chance.
    expect hints(transcript("--seed 566 --first", typed)) == ["step 6 lean 3 flail 5"]
  })
}

test "an opener who has met is told to roll or bank by the chance of winning" with scenarios {
  set_time_limit(120s)
  with_tool(() => {
    expect hints(openers_right_roll()) == ["roll"]
    expect hints(openers_wrong_roll()) == ["bank"]
    expect hints(openers_long_shot()) == ["roll"]
    expect hints(openers_close_call()) == ["bank"]
  })
}

test "an opener who has met and is behind is told to roll, and was right to" with scenarios {
  typed = "s6 l42, r, s6, r, s3 f3, b, s6 l51 f42, r, s3 f21, r, s5 l4 f331, r, s6 l1 f41, b,"
    + " s6 l5 f5, r, s4 f321, b, s5 l5 f41, r, s6 f31, r, s5 l3 f3, b, s6 l5 f21, r, s5 f4, r,"
    + " s6 l4 f5, h, r"
  with_tool(() => {
    // You have 218 unbanked, and are 254 behind.
    printed = transcript("--seed 149 --first", typed)
    expect printed.contains("""
      Your boldest gamble:
        In round 6 you risked 218 applause on 2 dice against a pull of 9.
        Your chance of falling was 13/18 (about 72%). You held on!
        Banking couldn't have won the show, so you were right to try.
      """)
    expect hints(printed) == ["roll"]
  })
}

test "Bobo doesn't bank a sure loss after it opens the last round" with scenarios {
  typed = "s5 l3 f41, r, s4 f221, r, s4 f32, r, s6, b, s6 l31 f5, r, s5 l1 f52, b, s6 l3 f3, r,"
    + " s6 l21, r, s5 l4 f5, b, s4 l4 f33, r, s6 f2, r, s4 f4, b, s5 l51 f21, r, s6, r, s6 l2 f2, b"
  with_tool(() => {
    // Bobo has 180 unbanked, and is 230 behind.
    (_, some(rest)) = transcript("--seed 0", typed).cut_text("Honk!") else panic("they didn't meet")
    expect rest.contains("With 2 dice, my chance of falling is 5/18 (about 28%). Hold my nose!")
  })
}

test "Bobo rolls on from a slim lead after it opens the last round" with scenarios {
  typed = "s6 l4 f32, r, s4 f3, r, s5 f2, b, s5 l3 f4, r, s4 f3, r, s5 f1, r, s5,"
    + " b, s6 l4 f4, r, s6 f3, r, s5 f3, b, s6 l4 f4, r, s6 f21, r, s6 l3 f2, b,"
    + " q"
  with_tool(() => {
    // Rolling has a 48.718% chance, and banking 168 has 31.742%.
    (_, some(rest)) =
      transcript("--seed 277", typed).cut_text("Honk!") else panic("they didn't meet")
    expect rest.contains("With 2 dice, my chance of falling is 5/18 (about 28%). Hold my nose!")
  })
}

test "Bobo banks a good lead after it opens the last round" with scenarios {
  typed = "s6 l5 f3, r, s6 f2, r, s3 f3, r, s5, b, s6 l42 f4, r, s6 f21, r,"
    + " s4 l1 f4, b, s6 l5 f332, r, s6 f332, b, s5 l3 f51, r, s6 l1 f3, r,"
    + " s5 f2, b, q"
  with_tool(() => {
    // Rolling has an 83.031% chance, and banking 93.104%.
    (_, some(rest)) =
      transcript("--seed 53", typed).cut_text("Honk!") else panic("they didn't meet")
    expect rest.contains("With 2 dice, my chance of falling is 1/6 (about 17%). Not for me.")
    expect rest.contains("Bobo banks 170 applause.")
    expect rest.contains("You need to bank 241 to win.")
  })
}

test "the review praises an opener's roll that raised its chance of winning" with scenarios {
  with_tool(() => {
    printed = openers_right_roll()
    (boldest, worst) = (story(printed, "boldest"), story(printed, "worst"))
    expect boldest[0].starts_with("  In round 6 you risked 192 applause ")
    expect boldest[2]
      == "  Choosing to roll raised your chance of winning by 10.5 percentage points."
    expect worst[0].starts_with("  In round 2 you risked 145 applause ")
    expect worst[2] == "  A sound bet: on average it does 8.0 applause better than banking."
  })
}

test "the review blames an opener's roll that cut its chance of winning" with scenarios {
  set_time_limit(120s)
  with_tool(() => {
    worst = story(openers_wrong_roll(), "worst")
    expect worst[0].starts_with("  In round 6 you risked 160 applause ")
    expect worst[2] == "  Choosing to roll cut your chance of winning by 5.5 percentage points."
  })
}

test "an opener's long shot is praised, though it fell and lost the show" with scenarios {
  with_tool(() => {
    printed = openers_long_shot()
    boldest = story(printed, "boldest")
    expect printed.contains("Bobo wins!")
    expect boldest[0].starts_with("  In round 6 you risked 108 applause ")
    expect boldest[1].ends_with("You fell.")
    expect boldest[2]
      == "  Choosing to roll raised your chance of winning by 3.1 percentage points."
    expect story(printed, "worst") != boldest
  })
}

test "an opener's roll is blamed for a cut that's too small to print" with scenarios {
  with_tool(() => {
    worst = story(openers_close_call(), "worst")
    expect worst[0].contains(" you risked 64 applause on 2 dice ")
    expect worst[2]
      == "  Choosing to roll cut your chance of winning by under 0.1 percentage points."
  })
}
