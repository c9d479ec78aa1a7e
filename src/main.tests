// These tests run the real main on a simulated machine.
import server/scenarios { becomes_true, run_command, start_command }
import ./narration

fn with_tool(scene: fn()) { scenarios.run(main, autostart: false, scene) }

test "the seed that's shown at the end gives the same show" with scenarios {
  with_tool(() => {
    show = run_command("")
    (_, some(options)) = show.stdout.cut_text("same dice: ") else panic("no seed was shown")
    expect show.exit_code == 0
    expect run_command(options.trim()) == show
    expect run_command("--seed 1") != run_command("--seed 2")
  })
}

test "Bobo opens the show unless you ask to" with scenarios {
  with_tool(() => {
    expect run_command("--seed 1").stdout.contains("Round 1, Bobo's turn")
    expect not run_command("--seed 1 --first").stdout.contains("Bobo's turn")
  })
}

test "a question is printed before its answer is read" with scenarios {
  with_tool(() => {
    process = start_command("--first")
    expect becomes_true(1s, () => process.stdout().ends_with("{narration.ask_for_move}\n"))
    process.type_text("quit\n")
    expect process.wait_for_exit(1s) == 0
  })
}

test "a line that isn't UTF-8 is just a mistake" with scenarios {
  with_tool(() => {
    expect run_command("--first", input: [0xff, '\n']).stdout.contains("I didn't catch that.")
  })
}

test "a bad option is refused" with scenarios {
  with_tool(() => { expect run_command("--seed x").exit_code == 2 })
}
