fn is_near(a: F64, b: F64) -> Bool { (a - b).abs() < 1e-9 }

// The same search with no tables, and with its own statement of the rules: every order of the
// dice, and every job for each die.
fn plain_rolling(wobbles: [Int], lean: Int, unbanked: Int) -> F64 {
  count = wobbles.size
  var total = 0.0
  for roll in 0..6.pow(count) {
    var best = 0.0
    for jobs in 0..4.pow(count) {
      var pips = [0, 0, 0, 0], steps = 0  // by job: step, lean, flail and pass
      for die in 0..count {
        job = jobs / 4.pow(die) % 4
        pips[job] += roll / 6.pow(die) % 6 + 1
        if job == 0 { steps += 1 }
      }

      next_lean = lean + pips[1]
      spare = pips[0] + pips[2] - next_lean - wobbles[0]
      if steps != 1 or spare < 0 { continue }
      earned = unbanked + next_lean * pips[0] * if spare == 0 { 2 } else { 1 }
      best = max(best, F64(earned))
      if count > 1 {
        best = max(best, plain_rolling(wobbles[1..], next_lean, earned))
      }
    }

    total += best
  }

  total / F64(6.pow(count))
}

test "the last die's worth, by hand" {
  // A 4 earns 32, a 5 earns 20 and a 6 earns 24. The other three lose the 10.
  turn = Turn { clown: :bobo, dice_left: 1, lean: 4, unbanked: 10 }
  expect is_near(
    gain_from_rolling(turn, :most_applause).applause,
    (32.0 + 20.0 + 24.0 - 30.0) / 6.0,
  )
}

test "the search agrees with a plain one" {
  (count, lean, unbanked) = each((2, 0, 0), (2, 5, 90), (2, 13, 40), (3, 2, 12), (3, 7, 120))
  turn = Turn { clown: :bobo, shaken_by: [1, 5, 2, 4, 3], dice_left: count, lean, unbanked }
  plain = plain_rolling([5, 4, 3, 2, 1][5 - count..], lean, unbanked)
  expect is_near(gain_from_rolling(turn, :most_applause).applause, plain - F64(unbanked))
}

test "on the last turn, winning counts for more than applause" {
  risky = Turn { clown: :bobo, dice_left: 1, lean: 6, unbanked: 200 }
  expect gain_from_rolling(risky, :most_applause).applause < 0.0
  expect gain_from_rolling(risky, :beat(210)).points > 0

  // It can't be won, so keep the applause.
  expect gain_from_rolling(risky, :beat(900)) == gain_from_rolling(risky, :most_applause)

  tempting = Turn { clown: :bobo, dice_left: 4, lean: 5, unbanked: 50 }
  expect gain_from_rolling(tempting, :most_applause).applause > 0.0
  expect gain_from_rolling(tempting, :beat(49)).points < 0
}
