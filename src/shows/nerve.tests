// Shows with --nerve.
import server/scenarios
import ../printout { bobos_banks, bobos_words, hints, notes_in }
import ./transcripts { transcript, with_tool }

test "a nervous Bobo plays as ever, until a chance is above its nerve" with scenarios {
  with_tool(() => {
    printed = transcript("--seed 7 --nerve 4", "q")
    (start, some(rest)) = printed.cut_text("Bobo: \"With 3 dice") else panic("Bobo banked sooner")
    expect start.count("Bobo rolls") == 2 and transcript("--seed 7", "q").starts_with(start)
    expect rest.starts_with(", my chance of falling is 5/108 (about 5%). Not for me.\"\n")
    expect bobos_banks(printed) == [144]
    expect rest.contains("Wobble, roll by roll: 7 5 3 2 1.")
    expect printed.ends_with("\nTo play with the same dice: --seed 7 --nerve 4\n")
  })
}

test "a nerve of 100 changes nothing" with scenarios {
  with_tool(() => {
    printed = transcript("--seed 7 --nerve 100", "s6 l6 f43, b, q")
    expect printed == transcript("--seed 7", "s6 l6 f43, b, q")
    expect printed.cut_text("your turn").0.contains("5/18 (about 28%). Not for me.")
    expect bobos_banks(printed)[0] == 204
    expect printed.ends_with("\nTo play with the same dice: --seed 7\n")
  })
}

test "nerve is compared with the exact chance, and not the rounded one" with scenarios {
  with_tool(() => {
    (timid, bolder) =
      (transcript("--seed 3 --nerve 9", "q"), transcript("--seed 3 --nerve 10", "q"))
    expect timid.contains("5/54 (about 9%). Not for me.") and bobos_banks(timid) == [140]
    expect bolder.contains("5/54 (about 9%). Here goes.")
    expect bolder.contains("5/12 (about 42%). Not for me.") and bobos_banks(bolder) == [210]
  })
}

test "with no nerve at all, Bobo still makes a safe roll" with scenarios {
  with_tool(() => {
    printed = transcript("--seed 11 --nerve 0", "q")
    expect bobos_words(printed)[1..].join("\n") == """
      With 4 dice, my chance of falling is 0 (safe). Here goes.
      With 3 dice, my chance of falling is 1/54 (about 2%). Not for me.
      """
    expect bobos_banks(printed) == [48]
  })
}

test "nerve doesn't stop a turn's first roll" with scenarios {
  with_tool(() => {
    printed = transcript("--seed 6 --first --nerve 0", "s6 l52 f1, b, q")
    first = bobos_words(printed)[0]
    expect first.starts_with("With 5 dice") and first.ends_with("%). Here goes.")
    expect printed.contains("{first}\"\nBobo rolls [")
    expect printed.ends_with("\nTo play with the same dice: --seed 6 --first --nerve 0\n")
  })
}

test "the hints and the coach don't share Bobo's nerve" with scenarios {
  with_tool(() => {
    printed = transcript("--seed 7 --nerve 4 --coach", "s6 l4 f5, h, b, q")
    expect printed.contains("Your chance of falling is 35/648 ") and hints(printed) == ["roll"]
    expect printed.contains("""
        You chose bank. Better was roll.
        That cost 68.1 applause on average.
      You bank
      """)
  })
}

test "a beginner can beat a nerve of 5" with scenarios {
  typed = "s6 l6 f31, r, s6 f22, r, s6 l2 f4, b, s6 l22 f21, r, s5 f4, r, s6, r, s4, b,"
    + " s6 l411 f5, r, s6 l31 f52, r, s5 l1 f31, b, s6 l54 f53, r, s6 l2 f53, b, s6 l61 f6, r,"
    + " s6 l3 f44, b"
  with_tool(() => {
    printed = transcript("--seed 11 --nerve 5", typed)
    expect bobos_banks(printed) == [78, 126, 80, 72, 232, 138]
    expect printed.contains("The curtain falls | You 950, Bobo 726 | You win!")
    expect notes_in(printed).starts_with("The ringmaster's notes: 3 slips in 28 choices.")
  })
}

test "a nervous Bobo doesn't bank a loss on the last turn" with scenarios {
  typed = "s6 l65 f32, r, s6 l1 f6, b, s6 l53 f61, r, s6 f5, b, s6 l31 f3, r, s5 l1 f4, b,"
    + " s4 l11 f33, r, s6 l4 f21, b, s6 l6 f31, r, s6 l5 f44, b, s5 l42 f2, r, s5 l1 f2, r,"
    + " s3 f32, b"
  with_tool(() => {
    // Bobo has 216 unbanked, and is 241 behind.
    (_, some(rest)) = transcript("--seed 189 --first --nerve 5", typed).cut_text("Honk!")
      else panic("they didn't meet")
    expect rest.contains("With 3 dice, my chance of falling is 1/2 (about 50%). Hold my nose!")
    expect rest.contains("You 1009, Bobo 1050 | Bobo wins!")
  })
}

test "a nervous Bobo rolls for a better chance of winning after it opens the last round"
    with scenarios {
  typed = "s4 l32 f4, r, s5 l21 f5, b, s6 l53 f51, r, s6 f32, b, s5 l51 f5, r, s6 l1 f55, r,"
    + " s6 l3 f6, b, s6 l52 f52, r, s6 l6 f3, r, s6 l31 f5, b, s6 l63 f44, r, s6 f32, b, q"
  with_tool(() => {
    // Banking would leave Bobo just 92 ahead.
    (_, some(rest)) =
      transcript("--seed 140 --nerve 5", typed).cut_text("Honk!") else panic("they didn't meet")
    expect rest.contains("With 2 dice, my chance of falling is 5/18 (about 28%). Hold my nose!")
  })
}
