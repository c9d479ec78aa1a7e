import random
import ./dice { Face }
import ./model
import ./positions/drawn { draw_dice }

test "the rival's points are the model's, whatever was asked before" (seed: Int) {
  var rng = random.new(seed), reply = Reply()
  var passed = draw_dice(edit rng, rng.below(10))
  for farthest in [30, 200, 500] {
    lead = rng.between(1, farthest)
    expect reply.points(Pile.of(passed), lead) == model.last_turn_points(passed, lead)
    passed.push(rng.between(1, 6))
  }
}

test "a rival who falls wins, ties or loses by the banks" {
  passed: List<Face> = each([], [6, 5, 5, 4, 3, 3], List.filled(11, 6))
  var reply = Reply()
  for lead in [-1, 0, 1] {
    expect reply.points(Pile.of(passed), lead) == model.last_turn_points(passed, lead)
  }
}

test "on a still wire, the rival is sure to overtake a lead of 15, but not one of 16" {
  var reply = Reply()
  expect reply.points(Pile.of([]), 15) == 2 * 6.pow(15)
  expect reply.points(Pile.of([]), 16) < 2 * 6.pow(15)
}

test "the rival's hope ends at the same lead as in the model" {
  passed: List<Face> = each([], List.filled(11, 6))
  var reply = Reply(), lead = 0
  while reply.points(Pile.of(passed), lead) > 0 { lead += 1 }
  expect model.last_turn_points(passed, lead - 1) > 0 and model.last_turn_points(passed, lead) == 0
}
