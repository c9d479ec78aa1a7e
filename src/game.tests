import ./positions/staged { quick_turn, roll_and_play }

test "leftover dice are dealt over the rival's rolls, biggest first" {
  expect deal([]) == [0, 0, 0, 0, 0]
  expect deal([2, 5, 1]) == [5, 2, 1, 0, 0]
  expect deal([1, 2, 3, 4, 5, 6, 2]) == [8, 6, 4, 3, 2]
}

test "a turn builds on its lean with fewer dice, and then hands over its leftovers" {
  var game = Game.new(:you)
  roll_and_play(edit game, [6, 4, 3, 2, 1], Move { step: 6, lean: [4], flail: [1] })
  roll_and_play(edit game, [5, 5, 2, 1], Move { step: 5, lean: [2], flail: [1] })
  expect game.turn == Turn { clown: :you, dice_left: 3, lean: 6, unbanked: 84, passed: [3, 2, 5] }

  game.bank()
  expect game.standing(:you) == Standing { banked: 84, paces: 11 }
  expect game.turn.clown == :bobo
  expect game.turn.stance() == Stance { lean: 0, wobble: 5 }

  roll_and_play(edit game, [6, 1, 1, 1, 1], Move { step: 6 })
  expect game.turn.stance() == Stance { lean: 0, wobble: 3 }
}

test "a fall loses the unbanked applause, and passes the dice" {
  var game = Game.new(:you)
  quick_turn(edit game, 6, [2])
  quick_turn(edit game, 6, [1])
  roll_and_play(edit game, [6, 6, 3, 2, 1], Move { step: 6, lean: [6], flail: [2, 1] })
  expect game.roll([2, 1, 1, 1]) == :fell
  expect game.standing(:you) == Standing { banked: 12, paces: 12 }
  expect game.turn == Turn { clown: :bobo, shaken_by: [3, 2, 1, 1, 1] }
}

test "the show ends with the round in which the clowns meet" {
  opener = each(Clown.all)
  var game = Game.new(opener)
  for _ in 0..25 { quick_turn(edit game, 6, [2]) }
  expect game.gap() == 0 and game.is_last_turn() and not game.is_over
  expect game.leader() == opener

  quick_turn(edit game, 6, [2])
  expect game.is_over and game.round == 13
  expect game.standing(opener.rival()) == Standing { banked: 156, paces: 72 }
  expect game.leader() is none
}

test "a turn becomes the last if the clowns meet during it, and a fall then ends the show" {
  var game = Game.new(:bobo)
  for _ in 0..23 { quick_turn(edit game, 6, [1]) }
  roll_and_play(edit game, [6, 6, 1, 1, 1], Move { step: 6, lean: [6] })
  expect not game.is_last_turn()
  roll_and_play(edit game, [6, 1, 1, 1], Move { step: 6 })
  expect game.is_last_turn()
  expect game.roll([1, 1, 1]) == :fell
  expect game.is_over and game.leader() == :bobo
}
