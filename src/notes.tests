import ./game { Turn }
import ./slips { Harm }
import ./win_chance { certain }

fn timid_bank(round: Size, harm: Harm) -> Slip {
  turn = Turn { clown: :you, shaken_by: [6, 5, 4, 3, 2], dice_left: 1, lean: 3, unbanked: 16 }
  Slip { round, turn, chosen: :bank, better: :roll, harm }
}

// The rounds that the notes tell of, when each round has one of these slips.
fn rounds_told(harms: [Harm]) -> List<Int> {
  told = report(List.filled_by(harms.size, at => some(timid_bank(at + 1, harms[at]))))
  told.lines().filter_map(line => (try line.strip_prefix("  Round ")).cut(':').0.to_int())
}

test "the notes are one line if there was no slip" {
  expect report([]) == "The ringmaster's notes: 0 slips in 0 choices."
  expect report([none]) == "The ringmaster's notes: 0 slips in 1 choice."
}

test "a slip that's about winning has no line of totals" {
  expect report([timid_bank(6, :lower_chance(certain / 5000))]) == """
    The ringmaster's notes: 1 slip in 1 choice.

      Round 6: 1 die, lean 3, wobble 2, 16 unbanked.
      You chose bank. Better was roll.
      That cut your chance of winning by under 0.1 percentage points.
    """
}

test "the totals have the slips that aren't told, too" {
  bank = timid_bank(1, :applause(15))
  roll = Slip { ..bank, chosen: :roll, better: :bank, harm: :applause(10) }
  expect report([bank, bank, none, roll, bank, bank]).starts_with("""
    The ringmaster's notes: 5 slips in 6 choices.
    Applause given away: 0.0 by moves, 6.0 by banking, 1.0 by rolling.
    """)
}

test "of equal costs the earlier is told, and slips about winning take no place from them" {
  (small, big) = (Harm.applause(10), Harm.applause(500))
  expect rounds_told([small, small, small, small]) == [1, 2, 3]
  expect rounds_told([small, small, big, small, big]) == [1, 3, 5]
  expect rounds_told([:sure_win_lost, small, :sure_loss, big, big, big, :lower_chance(1)])
    == [1, 3, 4, 5, 6, 7]
}
