import random
import ./model { Model, Solver, ways }
import ./positions/drawn { draw_dice }
import ./positions/staged { model_of }
import ./dice

test "the computer plays for the gasp" {
  var show = Game.new(:bobo)
  _ = show.roll([6, 6, 1, 1, 1])
  expect show.play(choose_move(show)).is_gasp
}

// The most that a move with this hand can bring, in applause and 4 for each pip that it passes,
// added up over all the model's ways.
fn best_with_wobble(edit solver: Solver, now: Model, hand: [Int]) -> Int {
  var best = 0
  for choice in 1..2.pow(hand.size) {
    var kept = List<Int>()
    for at, die in hand {
      if choice / 2.pow(at) % 2 == 1 { kept.push(die) }
    }

    for (_, next) in now.moves(kept) {
      best = max(best, solver.best(next).1 + 4 * ways * (hand.sum() - kept.sum()))
    }
  }

  best
}

test "far from the meeting, each move is the best for applause and wobble together" {
  var rng = random.new(each(1..=3)), show = Game.new(:bobo)
  for _ in 0..4 {
    var solver = Solver()
    loop {
      hand = draw_dice(edit rng, show.turn.dice_left)
      if show.roll(hand) == :fell { break }

      best = best_with_wobble(edit solver, model_of(show).for_applause(), hand)
      passed = show.play(choose_move(show)).leftovers
      expect solver.best(model_of(show).for_applause()).1 + 4 * ways * passed.sum() == best
      if show.turn.dice_left == 0 {
        show.bank()
        break
      }
    }
  }
}

// Plays a show in which "you" always lean with the smallest die that holds, and roll twice a turn.
fn winner_against_a_simple_clown(seed: Int) -> game.Clown? {
  var rng = random.new(seed), show = Game.new(if seed % 2 == 0 { :you } else { :bobo })
  while not show.is_over {
    roll = dice.biggest_first(draw_dice(edit rng, show.turn.dice_left))
    if show.roll(roll) == :fell { continue }

    if show.turn.clown == :bobo {
      _ = show.play(choose_move(show))
      if show.turn.dice_left == 0 or not should_roll(show) { show.bank() }
    } else {
      last = roll.size - 1
      _ = show.play(Move { step: roll[0], lean: [roll[last]], flail: roll[1..last] }) catch _ {
        show.play(Move { step: roll[0], flail: roll[1..] })
      }

      if show.turn.dice_left == 3 { show.bank() }
    }
  }

  show.leader()
}

test "the computer's moves are all accepted, and it beats a simple clown" {
  expect winner_against_a_simple_clown(each(1..=4)) == :bobo
}
