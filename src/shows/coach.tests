// Shows with --coach.
import server/scenarios
import ../printout { costs_in, notes_in }
import ./transcripts { transcript, with_tool }

test "the coach tells each slip before anything else, and changes nothing" with scenarios {
  of_move = "  You chose step 6 lean 6 flail 4 3. Better was step 6 lean 4 flail 3 2.\n"
    + "  That cost 12.1 applause on average, counting 4 for each pip passed.\n"
  of_bank = "  You chose bank. Better was roll.\n  That cost 33.1 applause on average.\n"
  (moved, banked) = ("  You: step 6 lean 6 flail 4 3", "You bank 72 applause.")
  with_tool(() => {
    plain = transcript("--seed 7", "s6 l6 f43, b, q")
    expect plain.count(moved) == 1 and plain.count(banked) == 1
    expect transcript("--seed 7 --coach", "s6 l6 f43, b, q")
      == plain.replace(moved, of_move + moved).replace(banked, of_bank + banked)
  })
}

test "the coach says nothing if you make no slip" with scenarios {
  typed = "oops, s2 l66, b, h, ?, s6 l3 f4, r, q"
  with_tool(() => {
    expect transcript("--seed 7 --coach", typed) == transcript("--seed 7", typed)
  })
}

test "the coach tells every slip, and blames a roll before it lands" with scenarios {
  typed = "s4 l2 f4, r, s6 l2 f4, r, s4 f55, r, s4 f4, r, q"
  with_tool(() => {
    printed = transcript("--seed 28 --first --coach", typed)
    expect costs_in(printed.cut_text("You climb down").0)
      == ["29.4", "49.7", "54.7", "32.0", "19.3"]
    expect printed.contains("  That cost 19.3 applause on average.\nYou roll [4] ")
    expect notes_in(printed) == notes_in(transcript("--seed 28 --first", typed))
  })
}
