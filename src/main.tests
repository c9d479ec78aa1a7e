// These tests run the real main on a simulated machine.
import server/scenarios { becomes_true, run_command, start_command }
import ./narration
import ./shows/transcripts {
  bobos_banks, bobos_words, costs_in, hints, notes_in, transcript, with_tool,
}

test "the seed that's shown at the end gives the same show" with scenarios {
  with_tool(() => {
    show = run_command("")
    (_, some(options)) = show.stdout.cut_text("same dice: ") else panic("no seed was shown")
    expect show.exit_code == 0
    expect run_command(options.trim()) == show
    expect run_command("--seed 1") != run_command("--seed 2")
  })
}

test "Bobo opens the show unless you ask to" with scenarios {
  with_tool(() => {
    expect run_command("--seed 1").stdout.contains("Round 1, Bobo's turn")
    expect not run_command("--seed 1 --first").stdout.contains("Bobo's turn")
  })
}

test "a question is printed before its answer is read" with scenarios {
  with_tool(() => {
    process = start_command("--first")
    expect becomes_true(1s, () => process.stdout().ends_with("{narration.ask_for_move}\n"))
    process.type_text("quit\n")
    expect process.wait_for_exit(1s) == 0
  })
}

test "a line that isn't UTF-8 is just a mistake" with scenarios {
  with_tool(() => {
    expect run_command("--first", input: [0xff, '\n']).stdout.contains("I didn't catch that.")
  })
}

test "a bad option is refused" with scenarios {
  with_tool(() => { expect run_command("--seed x").exit_code == 2 })
}

test "the notes tell of a greedy move and a timid bank, though you took no gambles" with scenarios {
  with_tool(() => {
    printed = transcript("--seed 7", "s6 l6 f43, b, q")
    expect printed.contains("The safety inspector sends flowers.\n\nThe ringmaster's notes")
    expect notes_in(printed) == """
      The ringmaster's notes: 2 slips in 2 choices.
      Applause given away: 12.1 by moves, 33.1 by banking, 0.0 by rolling.

        Round 1: [6 6 4 3 2], lean 0, wobble 7, 0 unbanked.
        You chose step 6 lean 6 flail 4 3. Better was step 6 lean 4 flail 3 2.
        That cost 12.1 applause on average, counting 4 for each pip passed.

        Round 1: 4 dice, lean 6, wobble 6, 72 unbanked.
        You chose bank. Better was roll.
        That cost 33.1 applause on average.
      """
  })
}

test "a mistyped line is no choice, and a cost of 0.9 or an unlucky roll is no slip"
    with scenarios {
  typed = "oops, s2 l66, b, h, ?, s6 l3 f4, r, q"
  with_tool(() => {
    printed = transcript("--seed 7", typed)
    expect printed.contains("You fall")
    expect notes_in(printed) == "The ringmaster's notes: 0 slips in 2 choices."
  })
}

test "the notes tell the three costliest slips, in the order played" with scenarios {
  typed = "s4 l2 f4, r, s6 l2 f4, r, s4 f55, r, s4 f4, r, q"
  with_tool(() => {
    notes = notes_in(transcript("--seed 28 --first", typed))
    expect notes.starts_with("""
      The ringmaster's notes: 5 slips in 8 choices.
      Applause given away: 165.8 by moves, 0.0 by banking, 19.3 by rolling.
      """)
    expect notes.lines().filter_map(line => line.strip_prefix("  You chose ")).join("\n") == """
      step 6 lean 2 flail 4. Better was step 6 lean 4.
      step 4 flail 5 5. Better was step 4.
      step 4 flail 4. Better was step 4.
      """
    expect costs_in(notes) == ["49.7", "54.7", "32.0"]
  })
}

test "the notes also tell each slip of the last turn" with scenarios {
  typed = "s6 l5 f211, r, s5 l2 f43, b, s6 l32 f4, r, s6 f31, b, s5 l4 f52, r, s6 l5 f44, b,"
    + " s6 l65 f65, b, s4 l4 f33, r, s6 l11 f4, b, s6 l3 f3, r, s6 l6 f6, b"
  with_tool(() => {
    printed = transcript("--seed 49", typed)
    expect printed.contains("Bobo wins!")
    expect notes_in(printed) == """
      The ringmaster's notes: 10 slips in 22 choices.
      Applause given away: 84.9 by moves, 17.3 by banking, 0.0 by rolling.

        Round 4: [6 6 6 5 5], lean 0, wobble 6, 0 unbanked.
        You chose step 6 lean 6 5 flail 6 5. Better was step 6 lean 5 flail 5.
        That cost 56.3 applause on average, counting 4 for each pip passed.

        Round 5: [6 4 1 1], lean 4, wobble 4, 32 unbanked.
        You chose step 6 lean 1 1 flail 4. Better was step 6 flail 1 1.
        That cost 20.4 applause on average, counting 4 for each pip passed.

        Round 5: 3 dice, lean 6, wobble 3, 104 unbanked.
        You chose bank. Better was roll.
        That cost 14.0 applause on average.

        Round 6: [6 4 3 3 3], lean 0, wobble 6, 0 unbanked.
        You chose step 6 lean 3 flail 3. Better was step 6 lean 3 3 flail 4 3.
        That cut your chance of winning by 1.3 percentage points.

        Round 6: 3 dice, lean 9, wobble 2, 144 unbanked.
        You chose bank. Better was roll.
        That cut your chance of winning by 6.6 percentage points.
      """
  })
}

test "the notes tell of an opener's move that cut its chance of winning" with scenarios {
  typed = "s6 l6, r, s6, r, s6 l5 f5, b, s6 l21 f2, r, s4 f2, r, s5, r, s4, b, s4 f1, r, s5 l2, r,"
    + " s6 l1, r, s6 l2, b, s3, r, s6 l31, r, s5, r, s6, b, s4 l1 f3, r, s4 f3, r, s5 l5 f5,"
    + " q"
  with_tool(() => {
    expect notes_in(transcript("--seed 274 --first", typed)) == """
      The ringmaster's notes: 1 slip in 35 choices.

        Round 5: [5 5 5], lean 1, wobble 4, 16 unbanked.
        You chose step 5 lean 5 flail 5. Better was step 5.
        That cut your chance of winning by 9.4 percentage points.
      """
  })
}

test "giving up a sure win is a slip, even if you go on to win" with scenarios {
  typed = "s5 l3 f51, r, s5 f3, r, s5 l2 f4, b, s6 l5 f3, r, s5 f2, r, s6 f1, b, s5 l32 f21, r,"
    + " s6 f4, r, s6, r, s5, b, s4 l2 f3, r, s6 l2, r, s6 l1, r, s4 f4, b, s1 l2 f444, r, s5,"
    + " b"
  with_tool(() => {
    printed = transcript("--seed 167", typed)
    expect printed.contains("You win!")
    expect notes_in(printed).starts_with(
      "The ringmaster's notes: 1 slip in 32 choices.\n\n  Round 5: [4 4 4 2 1], lean 0,"
    )
    expect notes_in(printed).ends_with("""
        You chose step 1 lean 2 flail 4 4 4. Better was step 4 lean 4 flail 4.
        That gave up a sure win.
      """)
  })
}

test "a roll into a sure loss is a slip, and the only move after it isn't" with scenarios {
  typed = "s4 l2 f21, r, s6 l5 f6, r, s4 l4 f4, r, s4 f21, r, s5, r, s6, b, s6 l6 f22, r, s4 f3,"
    + " r, s5 f2, b, s6 l41 f21, r, s6 l1 f1, r, s5 l2 f2, r, s6 l2, r, s6, r, s5"
  with_tool(() => {
    expect notes_in(transcript("--seed 109", typed)) == """
      The ringmaster's notes: 1 slip in 29 choices.

        Round 5: 1 die, lean 5, wobble 0, 132 unbanked.
        You chose roll. Better was bank.
        That was heading for a sure loss.
      """
  })
}

test "stepping short of a meeting that isn't sure to win is no slip" with scenarios {
  typed = "s6 l31 f2, r, s6 f2, r, s6, r, s6 l4 f4, r, s6 f4, r, s6, b, s4 f1, r, s4 l4 f4, r,"
    + " s4 f4, r, s3 f2, b, s5 l41 f2, r, s5, r, s5 l5 f5, b, s6 l32 f4, r, s2 f62, q"
  with_tool(() => {
    expect notes_in(transcript("--seed 11", typed))
      == "The ringmaster's notes: 0 slips in 29 choices."
  })
}

test "banking is no slip when the next roll could force a meeting" with scenarios {
  typed = "s5 l24 f4, r, s6 f2, r, s6 f3, b, s5 l31 f5, r, s4 f2, r, s5 f2, b, s6 l24 f21, r,"
    + " s5 l4 f25, b, s6 f2, r, s6 l14 f4, r, s6 l1 f5, b, s4 f11, r, s5 l4 f3, h, b, q"
  with_tool(() => {
    // You're one pace away. Rolling forces a lost meeting 87% of the time, and wins 0.2% of the
    // time.
    printed = transcript("--seed 240 --coach", typed)
    expect hints(printed) == ["roll"] and costs_in(printed).is_empty()
    expect notes_in(printed) == "The ringmaster's notes: 0 slips in 26 choices."

    // Bobo then meets with five dice, so it goes by applause and wobble.
    expect printed.contains("""
      Bobo rolls [5 5 3 3 2] against a pull of 2 (lean 0 + wobble 2).
        Bobo: step 5 lean 5 flail 2, and [3 3] to your wobble.
      """)
  })
}

test "nor is it for an opener, who may be protecting a lead" with scenarios {
  typed = "s5 l53 f21, r, s6 f2, r, s4 f4, b, s5 l31 f5, r, s4 f4, r, s3 f31, r, s6, b, s6 l3 f41,"
    + " r, s4 f322, r, s6 f1, b, s4 l2 f22, r, s5 l2 f4, r, s5 l1, r, s6 l1, b, s6 l4 f3, r, s4 f4,"
    + " r, s5 f2, h, b"
  with_tool(() => {
    // Banking wins about 98% of the time, and rolling about 94%.
    printed = transcript("--seed 1394 --first --coach", typed)
    expect hints(printed) == ["roll"] and printed.contains("You 742, Bobo 528 | You win!")
    expect notes_in(printed) == "The ringmaster's notes: 0 slips in 34 choices."
  })
}

test "a move is no slip if the hint counts on such a roll, but a bad roll still is" with scenarios {
  typed = "s6 l6 f42, r, s6 l1 f4, r, s5 l4 f321, r, s6 f2, r, s5 l1 f5, b, s5 l4 f2, r, s4 f2, r,"
    + " s5, r, s5, b, s5 l41 f4, r, s4 f21, r, s5 f1, b, s5 l4 f22, r, h, s6 l6 f51, h, r, q"
  with_tool(() => {
    // Step 6 is only better with another roll, which the ringmaster would forbid as a sure loss.
    printed = transcript("--seed 1605 --coach", typed)
    expect hints(printed) == ["step 6", "bank"]
    expect notes_in(printed).starts_with("""
      The ringmaster's notes: 1 slip in 28 choices.
      Applause given away: 0.0 by moves, 0.0 by banking, 67.6 by rolling.
      """)
    expect costs_in(printed) == ["67.6", "67.6"]  // from the coach, and in the notes
  })
}

test "a roll at six paces isn't counted on" with scenarios {
  typed = "s5 l22 f5, r, s4 f42, r, s6, r, s5, b, s6 l54 f33, r, s6 f311, b, s6 l33 f6, r, s4 f311,"
    + " b, s4 l43 f33, r, s6 f1, r, s6 l4 f5, b, s3 l2 f22, r, s5 l2 f31, b, q"
  with_tool(() => {
    expect notes_in(transcript("--seed 189 --coach", typed)).starts_with("""
      The ringmaster's notes: 4 slips in 26 choices.
      Applause given away: 34.7 by moves, 20.2 by banking, 0.0 by rolling.
      """)
  })
}

test "a roll at seven paces is" with scenarios {
  typed = "s4 l21 f31, r, s6 l1 f3, b, s6 l52 f31, r, s5 f311, r, s5 l5 f5, r, s6 f22, b,"
    + " s6 l331 f6, r, s6 f4, b, s4 l1 f222, r, s6 l31 f4, b, q"
  with_tool(() => {
    expect costs_in(transcript("--seed 97 --coach", typed).cut_text("You climb down").0).last()
      == "16.8"
  })
}

test "within six paces, a move is still a slip if the hint is better without a roll"
    with scenarios {
  typed = "s5 l3 f3, r, s6 f1, r, s6 l2, r, s6, b, s6 l5 f32, r, s6 l3 f42, b, s6 l6 f33, r,"
    + " s5 l42 f33, r, s2 f22, r, s6, b, s6 l6 f41, r, s4 f211, r, s6 f31, q"
  with_tool(() => {
    expect notes_in(transcript("--seed 313 --coach", typed)).ends_with("""
        You chose step 6 flail 3 1. Better was step 6 flail 1.
        That cost 48.0 applause on average, counting 4 for each pip passed.
      """)
  })
}

test "the coach tells each slip before anything else, and changes nothing" with scenarios {
  of_move = "  You chose step 6 lean 6 flail 4 3. Better was step 6 lean 4 flail 3 2.\n"
    + "  That cost 12.1 applause on average, counting 4 for each pip passed.\n"
  of_bank = "  You chose bank. Better was roll.\n  That cost 33.1 applause on average.\n"
  (moved, banked) = ("  You: step 6 lean 6 flail 4 3", "You bank 72 applause.")
  with_tool(() => {
    plain = transcript("--seed 7", "s6 l6 f43, b, q")
    expect plain.count(moved) == 1 and plain.count(banked) == 1
    expect transcript("--seed 7 --coach", "s6 l6 f43, b, q")
      == plain.replace(moved, of_move + moved).replace(banked, of_bank + banked)
  })
}

test "the coach says nothing if you make no slip" with scenarios {
  typed = "oops, s2 l66, b, h, ?, s6 l3 f4, r, q"
  with_tool(() => {
    expect transcript("--seed 7 --coach", typed) == transcript("--seed 7", typed)
  })
}

test "the coach tells every slip, and blames a roll before it lands" with scenarios {
  typed = "s4 l2 f4, r, s6 l2 f4, r, s4 f55, r, s4 f4, r, q"
  with_tool(() => {
    printed = transcript("--seed 28 --first --coach", typed)
    expect costs_in(printed.cut_text("You climb down").0)
      == ["29.4", "49.7", "54.7", "32.0", "19.3"]
    expect printed.contains("  That cost 19.3 applause on average.\nYou roll [4] ")
    expect notes_in(printed) == notes_in(transcript("--seed 28 --first", typed))
  })
}

test "--help tells of the coach and the notes" with scenarios {
  with_tool(() => {
    help = run_command("--help").stdout
    expect help.contains("--coach") and help.contains("notes")
  })
}

test "a nervous Bobo plays as ever, until a chance is above its nerve" with scenarios {
  with_tool(() => {
    printed = transcript("--seed 7 --nerve 4", "q")
    (start, some(rest)) = printed.cut_text("Bobo: \"With 3 dice") else panic("Bobo banked sooner")
    expect start.count("Bobo rolls") == 2 and transcript("--seed 7", "q").starts_with(start)
    expect rest.starts_with(", my chance of falling is 5/108 (about 5%). Not for me.\"\n")
    expect bobos_banks(printed) == [144]
    expect rest.contains("Wobble, roll by roll: 7 5 3 2 1.")
    expect printed.ends_with("\nTo play with the same dice: --seed 7 --nerve 4\n")
  })
}

test "a nerve of 100 changes nothing" with scenarios {
  with_tool(() => {
    printed = transcript("--seed 7 --nerve 100", "s6 l6 f43, b, q")
    expect printed == transcript("--seed 7", "s6 l6 f43, b, q")
    expect printed.cut_text("your turn").0.contains("5/18 (about 28%). Not for me.")
    expect bobos_banks(printed)[0] == 204
    expect printed.ends_with("\nTo play with the same dice: --seed 7\n")
  })
}

test "nerve is compared with the exact chance, and not the rounded one" with scenarios {
  with_tool(() => {
    (timid, bolder) =
      (transcript("--seed 3 --nerve 9", "q"), transcript("--seed 3 --nerve 10", "q"))
    expect timid.contains("5/54 (about 9%). Not for me.") and bobos_banks(timid) == [140]
    expect bolder.contains("5/54 (about 9%). Here goes.")
    expect bolder.contains("5/12 (about 42%). Not for me.") and bobos_banks(bolder) == [210]
  })
}

test "with no nerve at all, Bobo still makes a safe roll" with scenarios {
  with_tool(() => {
    printed = transcript("--seed 11 --nerve 0", "q")
    expect bobos_words(printed)[1..].join("\n") == """
      With 4 dice, my chance of falling is 0 (safe). Here goes.
      With 3 dice, my chance of falling is 1/54 (about 2%). Not for me.
      """
    expect bobos_banks(printed) == [48]
  })
}

test "nerve doesn't stop a turn's first roll" with scenarios {
  with_tool(() => {
    printed = transcript("--seed 6 --first --nerve 0", "s6 l52 f1, b, q")
    first = bobos_words(printed)[0]
    expect first.starts_with("With 5 dice") and first.ends_with("%). Here goes.")
    expect printed.contains("{first}\"\nBobo rolls [")
    expect printed.ends_with("\nTo play with the same dice: --seed 6 --first --nerve 0\n")
  })
}

test "the ringmaster keeps a steady nerve" with scenarios {
  with_tool(() => {
    printed = transcript("--seed 7 --nerve 4 --coach", "s6 l4 f5, h, b, q")
    expect printed.contains("Your chance of falling is 35/648 ") and hints(printed) == ["roll"]
    expect printed.contains("""
        You chose bank. Better was roll.
        That cost 68.1 applause on average.
      You bank
      """)
  })
}

test "a beginner can beat a nerve of 5" with scenarios {
  typed = "s6 l6 f31, r, s6 f22, r, s6 l2 f4, b, s6 l22 f21, r, s5 f4, r, s6, r, s4, b,"
    + " s6 l411 f5, r, s6 l31 f52, r, s5 l1 f31, b, s6 l54 f53, r, s6 l2 f53, b, s6 l61 f6, r,"
    + " s6 l3 f44, b"
  with_tool(() => {
    printed = transcript("--seed 11 --nerve 5", typed)
    expect bobos_banks(printed) == [78, 126, 80, 72, 232, 138]
    expect printed.contains("The curtain falls | You 950, Bobo 726 | You win!")
    expect notes_in(printed).starts_with("The ringmaster's notes: 3 slips in 28 choices.")
  })
}

test "a nervous Bobo doesn't bank a loss on the last turn" with scenarios {
  typed = "s6 l65 f32, r, s6 l1 f6, b, s6 l53 f61, r, s6 f5, b, s6 l31 f3, r, s5 l1 f4, b,"
    + " s4 l11 f33, r, s6 l4 f21, b, s6 l6 f31, r, s6 l5 f44, b, s5 l42 f2, r, s5 l1 f2, r,"
    + " s3 f32, b"
  with_tool(() => {
    // Bobo has 216 unbanked, and is 241 behind.
    (_, some(rest)) = transcript("--seed 189 --first --nerve 5", typed).cut_text("Honk!")
      else panic("they didn't meet")
    expect rest.contains("With 3 dice, my chance of falling is 1/2 (about 50%). Hold my nose!")
    expect rest.contains("You 1009, Bobo 1050 | Bobo wins!")
  })
}

test "nor does it give up a better chance of winning after it opens the last round" with scenarios {
  typed = "s4 l32 f4, r, s5 l21 f5, b, s6 l53 f51, r, s6 f32, b, s5 l51 f5, r, s6 l1 f55, r,"
    + " s6 l3 f6, b, s6 l52 f52, r, s6 l6 f3, r, s6 l31 f5, b, s6 l63 f44, r, s6 f32, b, q"
  with_tool(() => {
    // Banking would leave Bobo just 92 ahead.
    (_, some(rest)) =
      transcript("--seed 140 --nerve 5", typed).cut_text("Honk!") else panic("they didn't meet")
    expect rest.contains("With 2 dice, my chance of falling is 5/18 (about 28%). Hold my nose!")
  })
}

test "a nerve that isn't a whole number from 0 to 100 is refused" with scenarios {
  value = each("101", "-1", "2.5", "low", "", "99999999999999999999", "--first")
  with_tool(() => {
    refusal = run_command("--nerve {value}")
    expect refusal.exit_code == 2 and refusal.stdout == ""
    expect refusal.stderr.lines()[0].contains("--nerve")
  })
}

test "--help tells of nerve" with scenarios {
  with_tool(() => { expect run_command("--help").stdout.contains("--nerve N") })
}

test "each show that's given no seed has new dice" with scenarios {
  with_tool(() => {
    seeds = List.filled_by(20, _ => copy run_command("--first").stdout.cut_text("--seed ").1)
    expect Set.of(seeds).size == 20
  })
}
