// Tests the command itself: its options, its seed and its input. Whole shows are in shows/.
import server/scenarios { becomes_true, run_command, start_command }
import ./narration
import ./shows/transcripts { with_tool }

test "the seed that's shown at the end gives the same show" with scenarios {
  with_tool(() => {
    show = run_command("")
    (_, some(options)) = show.stdout.cut_text("same dice: ") else panic("no seed was shown")
    expect show.exit_code == 0
    expect run_command(options.trim()) == show
    expect run_command("--seed 1") != run_command("--seed 2")
  })
}

test "each show that's given no seed has new dice" with scenarios {
  with_tool(() => {
    seeds = List.filled_by(20, _ => copy run_command("--first").stdout.cut_text("--seed ").1)
    expect Set.of(seeds).size == 20
  })
}

test "Bobo opens the show unless you ask to" with scenarios {
  with_tool(() => {
    expect run_command("--seed 1").stdout.contains("Round 1, Bobo's turn")
    expect not run_command("--seed 1 --first").stdout.contains("Bobo's turn")
  })
}

test "a question is printed before its answer is read" with scenarios {
  with_tool(() => {
    process = start_command("--first")
    expect becomes_true(1s, () => process.stdout().ends_with("{narration.ask_for_move}\n"))
    process.type_text("quit\n")
    expect process.wait_for_exit(1s) == 0
  })
}

test "a line that isn't UTF-8 is just a mistake" with scenarios {
  with_tool(() => {
    expect run_command("--first", input: [0xff, '\n']).stdout.contains("I didn't catch that.")
  })
}

test "a bad option is refused" with scenarios {
  with_tool(() => { expect run_command("--seed x").exit_code == 2 })
}

test "a nerve that isn't a whole number from 0 to 100 is refused" with scenarios {
  value = each("101", "-1", "2.5", "low", "", "99999999999999999999", "--first")
  with_tool(() => {
    refusal = run_command("--nerve {value}")
    expect refusal.exit_code == 2 and refusal.stdout == ""
    expect refusal.stderr.lines()[0].contains("--nerve")
  })
}

test "--help tells of the coach and the notes" with scenarios {
  with_tool(() => {
    help = run_command("--help").stdout
    expect help.contains("--coach") and help.contains("notes")
  })
}

test "--help tells of nerve" with scenarios {
  with_tool(() => { expect run_command("--help").stdout.contains("--nerve N") })
}
