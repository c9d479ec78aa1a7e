// Checks the moves and rolls of the clown who goes second, as it meets and after, against the exact
// model.
import random
import ../game { Clown, Game }
import ../model { Solver, ways }
import ../planner
import ../turn_search
import ./drawn { draw_dice, draw_ending }
import ./staged { model_of, perform, quick_turn, stroll }

// Rolls the dice that come next, and checks the move that Bobo or a hint would make with them.
fn check_move(edit rng: random.Rng, take show: Game) {
  gap = show.gap()
  hand = draw_dice(edit rng, show.turn.dice_left)
  if show.roll(hand) == :fell { return }

  var solver = Solver()
  moves = model_of(show).moves(hand)
  endings = moves.filter(((step, _)) => step >= gap)
  best = endings.map(((_, next)) => solver.best(next)).max() else return
  is_sure = solver.has_sure_win(model_of(show), gap, hand)
  _ = show.play(planner.choose_move(show))
  if show.gap() == 0 { expect solver.best(model_of(show)) == best }

  // Given the choice, the clowns meet unless that's a sure loss, or gives up a sure win.
  expect (show.gap() == 0)
    == if is_sure { best.0 == 2 * ways } else { endings == moves or best.0 > 0 }
}

test "a move that ends the show gives up no chance of winning" (seed: Int) {
  var rng = random.new(seed)
  for gap in 0..=6 {
    check_move(
      edit rng,
      draw_ending(edit rng, Clown.all[rng.below(2)], gap, dice_left: rng.between(2, 3)),
    )
  }
}

test "a move of four dice that ends the show gives up no chance of winning" (seed: Int) {
  var rng = random.new(seed)
  for gap in [0, rng.between(1, 6)] {
    check_move(edit rng, draw_ending(edit rng, Clown.all[rng.below(2)], gap, dice_left: 4))
  }
}

test "a move of five dice that ends the show gives up no chance of winning" (seed: Int) {
  var rng = random.new(seed)
  for gap in [0, rng.between(1, 6)] {
    check_move(edit rng, draw_ending(edit rng, Clown.all[rng.below(2)], gap, dice_left: 5))
  }
}

// Otherwise, the tests with that many dice would say little about playing to win.
test "with four dice or five, many drawn endings could still be won or lost" {
  dice_left = each(4, 5)
  var rng = random.new(1), open = 0
  for _ in 0..12 {
    exact = model_of(draw_ending(edit rng, :bobo, gap: 0, dice_left))
    var solver = Solver()
    best = exact.moves([5, 4, 3, 3, 2][..dice_left]).map(((_, next)) => solver.best(next).0).max()
    if best is some(points) and 0 < points < 2 * ways { open += 1 }
  }

  expect open >= 6
}

test "the choice to roll or bank on the last turn gives up no chance of winning" (seed: Int) {
  var rng = random.new(seed)
  for clown in Clown.all {
    show = draw_ending(edit rng, clown, gap: 0, dice_left: rng.between(1, 2))
    exact = model_of(show)
    chosen = if planner.should_roll(show) { exact.rolling() } else { exact.banking() }
    expect chosen == exact.best()
  }
}

test "a sure win is banked, however much applause a roll of four dice would add" {
  var show = Game.new(:you)
  stroll(edit show, 24)
  quick_turn(edit show, 6, [1])
  perform(edit show, 2, [5])
  expect model_of(show).effect() == :risks_a_win and model_of(show).gain() > 0
  expect not planner.should_roll(show)
}

test "the search finds a roll's exact chance of winning, with up to four dice" (seed: Int) {
  var rng = random.new(seed)
  for dice_left in 1..=4 {
    show = draw_ending(edit rng, Clown.all[rng.below(2)], gap: 0, dice_left)
    exact = model_of(show)
    var solver = Solver()
    (rolling, banking) = (solver.rolling(exact), exact.banking())
    expect planner.should_roll(show) == (rolling > banking)

    // The search also counts the ways that a turn's first roll can land.
    gain = turn_search.gain_from_rolling(show.turn, :beat(exact.deficit))
    expect gain.points == 7776 * (rolling.0 - banking.0)
    expect (gain.applause - F64(rolling.1 - banking.1) / F64(ways)).abs() < 1e-9
  }
}

test "nobody rolls who could only fall, or meet and lose, and other rolls go by applause" (
  seed: Int,
) {
  var rng = random.new(seed)
  for gap in 1..=7 {
    for dice_left in [1, 2, rng.between(3, 4)] {
      show = draw_ending(edit rng, Clown.all[rng.below(2)], gap, dice_left)
      exact = model_of(show)
      if exact.effect_in(gap) == :only_loses {
        expect not planner.should_roll(show)
      } else if exact.gain() != 0 {
        expect planner.should_roll(show) == (exact.gain() > 0)
      }
    }
  }
}
