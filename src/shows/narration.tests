// Shows with the rarer things that are said: certain falls, laps of honor and mistakes in typing.
import server/scenarios { run_command }
import ../printout { notes_in, story }
import ./transcripts { transcript, with_tool }

test "a certain fall is announced, and costs all the unbanked applause" with scenarios {
  typed = "s6 l321, r, s5 l2 f3, r, s5 f21, r, s6 f2, r, q"
  with_tool(() => {
    printed = transcript("--seed 200 --first --coach", typed)
    expect printed.contains("""
      Your chance of falling is 1 (certain). Roll or bank?
        You chose roll. Better was bank.
        That cost 328.0 applause on average.
      """)
    expect printed.contains("Only 5! You fall, and 328 unbanked applause is lost.")
    expect printed.contains("Your boldest gamble was also your worst:")
    expect story(printed, "worst")[2].ends_with("does 328.0 applause worse than banking.")
    expect notes_in(printed).starts_with("""
      The ringmaster's notes: 2 slips in 8 choices.
      Applause given away: 0.0 by moves, 0.0 by banking, 439.1 by rolling.
      """)
  })
}

test "a fall with nothing to lose is no gamble, but still shakes the wire" with scenarios {
  with_tool(() => {
    printed = transcript("--seed 667", "s1 f33, r, q")
    expect printed.contains("Only 6! You fall, and no applause is lost.")
    expect printed.contains("""
      === Round 2, Bobo's turn | You 0, Bobo 128 | 133 paces apart ===
      The wire shakes! Wobble, roll by roll: 6 5 2 2 1.
      """)
    expect printed.contains("You took no gambles.")
    expect notes_in(printed).starts_with("The ringmaster's notes: 1 slip in 2 choices.")
  })
}

test "nobody wins if you quit during your lap of honor" with scenarios {
  typed = "s6 l4 f4, r, s6 l3 f6, b, s6 l31 f4, r, s6 l2 f6, b, s6 l6 f4, r, s6 l1 f21, b,"
    + " s6 l42 f42, r, s6 l221 f5, r, s5 f4, r, s6 f4, b, q"
  with_tool(() => {
    printed = transcript("--seed 771", typed)
    expect printed.contains("""
      === Round 6, your turn | You 548, Bobo 470 | nose to nose ===
      The wire shakes! Wobble, roll by roll: 4 3 3 2 0.
      The last turn of the show, and it's a lap of honor!
      """)
    expect printed.contains("=== You climb down early | You 548, Bobo 470 ===")
    expect not printed.contains("You win!")
  })
}

test "Bobo's lap of honor can begin in the middle of a turn" with scenarios {
  typed = "s6 l632 f5, r, s6 l32 f41, r, s6 l411 f4, r, s6 l6 f5, r, s6 f41, b, s6 l6 f31, r,"
    + " s6 l2 f4, b, s1 f5, r, s6 l42 f4, b"
  with_tool(() => {
    printed = transcript("--seed 864 --first", typed)
    expect printed.contains("""
      Honk! The clowns meet, nose to nose. This round is the last.
      The last turn of the show, and it's a lap of honor!
      """)
    expect printed.contains("""
      Bobo banks 204 applause.

      === The curtain falls | You 384, Bobo 1046 | Bobo wins! ===
      """)
  })
}

test "each kind of mistake is named, and a seed can be below zero" with scenarios {
  reminder = "Give jobs to [5 4 3 2 1], in a line like: step 5 lean 1 flail 4 3 2"
  with_tool(() => {
    show = run_command("--nerve 0 --coach --first --seed -5", input: "s7\nstep\ns6 s5\njuggle\nq\n")
    expect show.stdout.contains("""
      A die shows 1 to 6.
      {reminder}
      Say which dice each job gets.
      {reminder}
      Step with exactly one die.
      {reminder}
      I didn't catch that.
      {reminder}
      """)
    expect notes_in(show.stdout) == "The ringmaster's notes: 0 slips in 0 choices."
    expect show.stdout.ends_with("\nTo play with the same dice: --seed -5 --first --nerve 0\n")
    expect show.exit_code == 0
  })
}
