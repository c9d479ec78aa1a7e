type LoadedCup { rolls: List<List<Face>> }

LoadedCup is Cup {
  fn throw(edit self, count: DiceCount) -> List<Face> {
    if @rolls.is_empty() { List.filled(count, 6) } else { @rolls.remove(0) }
  }
}

type ScriptedPlayer { lines: List<Text>, heard: Text = "" }

ScriptedPlayer is Player {
  fn tell(edit self, text: Str) { @heard.add("{text}\n") }

  fn listen(edit self) -> Player.listen {
    if @lines.is_empty() { return :ended }
    line = @lines.remove(0)
    @heard.add("> {line}\n")
    :line(line)
  }
}

// Plays until the lines run out. When the rolls run out, every die shows 6.
fn transcript(opener: Clown, take rolls: List<List<Face>>, take lines: List<Text>) -> Text {
  var cup = LoadedCup { rolls }, player = ScriptedPlayer { lines }
  with Cup = edit cup, Player = edit player { perform(opener) }
  player.heard
}

test "a turn that ends in the bank" {
  heard = transcript(:you, [[1, 4, 6, 3, 2]], ["s6 l4 l3 f1", "bank"])
  expect heard.contains("""
    === Round 1, your turn | You 0, Bobo 0 | 150 paces apart ===
    The wire is still.
    You roll [6 4 3 2 1] against a pull of 0 (lean 0 + wobble 0).
    Your move? (step, lean and flail, or hint)
    > s6 l4 l3 f1
      You: step 6 lean 4 3 flail 1, and [2] to Bobo's wobble.
      Balance 7, pull 7. GASP! Lean 7 x step 6 x 2 = 84 applause.
    """)
  expect heard.contains("""
    You have 84 unbanked. Next comes a pull of 7, with 4 dice.
    Your chance of falling is 5/432 (about 1%). Roll or bank?
    > bank
    You bank 84 applause.

    === Round 1, Bobo's turn | You 84, Bobo 0 | 144 paces apart ===
    The wire shakes! Wobble, roll by roll: 2 0 0 0 0.
    Bobo: "With 5 dice, my chance of falling is 0 (safe). Here goes."
    """)
}

test "a turn that ends in a fall" {
  heard = transcript(:you, [[6, 4, 3, 2, 1], [1, 1, 3, 1]], ["s6 l43 f1", "roll"])
  expect heard.contains("""
    Only 6! You fall, and 84 unbanked applause is lost.
    The wire twangs, and sends [3 1 1 1] to Bobo's wobble.

    === Round 1, Bobo's turn | You 0, Bobo 0 | 144 paces apart ===
    The wire shakes! Wobble, roll by roll: 3 2 1 1 1.
    """)
}

test "a slip of the keyboard costs nothing" {
  heard = transcript(:you, [[6, 4, 3, 2, 1]], ["", "bank", "s5", "s1 l6", "s6 l1", "s6", "b"])
  expect heard.contains("""
    > bank
    Give jobs to [6 4 3 2 1], in a line like: step 6 lean 1 flail 4 3 2
    > s5
    Your dice are [6 4 3 2 1], and each can have just one job.
    > s1 l6
    A balance of 1 won't hold a pull of 6. Flail more, or lean less.
    > s6 l1
      You: step 6 lean 1, and [4 3 2] to Bobo's wobble.
    """)
  expect heard.contains("> s6\nType roll or bank.\n> b\nYou bank 6 applause.")
}

test "the example that's offered always holds" (hand: [Face; 3], lean: Face, wobble: Face) {
  turn = game.Turn { clown: :you, shaken_by: [6, 6, wobble], dice_left: 3, hand, lean }
  if turn.stance().falls(hand) { return }
  (_, example) = narration.move_reminder(turn).cut_text("like: ")
  :assign(move) = commands.parse(example else "") else panic("the example isn't a move")
  _ = turn.stance().attempt(hand, move)
}

test "the fifth roll is banked without asking" {
  heard = transcript(:you, [], ["s6 l6", "r", "s6", "r", "s6", "r", "s6", "r", "s6"])
  expect heard.contains("No dice are left. You bank 360 applause.")
}

test "help asks again, and quit stops at once" {
  heard = transcript(:you, [], ["help", "quit", "s6"])
  expect heard.count("Commands:") == 2
  expect heard.contains("> quit\n\n=== You climb down early | You 0, Bobo 0 ===")
}

test "Bobo does the same up to a roll, whatever that roll will be" {
  first: List<Face> = [5, 4, 4, 3, 2]
  lucky = transcript(:bobo, [first, [6, 6, 6, 6]], [])
  unlucky = transcript(:bobo, [first, [1, 1, 1, 1]], [])
  (until_lucky, some(_)) = lucky.cut_text("Bobo rolls [6 6 6 6]") else panic("Bobo banked")
  (until_unlucky, some(_)) = unlucky.cut_text("Bobo rolls [1 1 1 1]") else panic("Bobo banked")
  expect until_lucky == until_unlucky
}

test "the review has your gambles and not Bobo's, even if you leave early" {
  heard = transcript(:you, [[6, 4, 3, 2, 1], [1, 1, 3, 1]], ["s6 l43 f1", "roll"])
  expect heard.contains("""
    You took 1 gamble, and lost 84 applause in 1 fall.

    Your boldest gamble was also your worst:
      In round 1 you risked 84 applause on 4 dice against a pull of 7.
      Your chance of falling was 5/432 (about 1%). You fell.
    """)
}

test "a hint says what to type, and plays nothing" {
  heard = transcript(:you, [[5, 4, 4, 3, 2]], ["hint", "s5 l43 f2", "h"])
  expect heard.contains("> hint\nThe ringmaster whispers: step 5 lean 4 3 flail 2\n> s5 l43 f2")
  expect heard.contains("> h\nThe ringmaster whispers: roll\n\n=== You climb down early")
}
