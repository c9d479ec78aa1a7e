import ./positions/staged { first_turn }

test "a cost is rounded to a tenth, and is a slip from 1.0" {
  expect applause_lost(0.0) is none and applause_lost(-33.0) is none
  expect applause_lost(205.0 / 216.0) is none           // 0.949
  expect applause_lost(206.0 / 216.0) == :applause(10)  // 0.954
}

test "an exact half rounds up, whichever way the float's error lies" {
  expect applause_lost(1.25 + each(-1e-12, 0.0, 1e-12)) == :applause(13)
}

test "the last die's cost, by hand" {
  // A 4, 5 or 6 earns 32, 20 or 24, and the rest lose what's unbanked.
  timid = first_turn(4, [1, 1, 1, 1])  // (76 - 3 x 16) / 6
  expect judge(timid, :roll) is none
  expect judge(timid, :bank)
    == Slip { round: 1, turn: timid.turn, chosen: :bank, better: :roll, harm: :applause(47) }

  rash = first_turn(4, [6, 6, 6, 6])  // (3 x 96 - 76) / 6
  expect judge(rash, :bank) is none
  expect judge(rash, :roll)
    == Slip { round: 1, turn: rash.turn, chosen: :roll, better: :bank, harm: :applause(353) }
}

test "a move costs 4 for each pip that it could have passed" {
  var show = first_turn(4, [6, 6, 6])
  _ = show.roll([6, 3])
  expect judge(show, :assign(Move { step: 6, flail: [3] }))?.harm == :applause(120)
}

test "a move that's just as good as the hint is no slip" {
  var show = Game.new(:you)
  _ = show.roll([5, 4, 4, 3, 2])
  expect hint(show).spell() == "step 5 lean 4 3 flail 2"
  expect judge(show, :assign(Move { step: 5, lean: [3, 4], flail: [2] })) is none
}
