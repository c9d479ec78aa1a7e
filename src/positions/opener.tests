// Checks the moves and rolls of an opener, as it meets and after, against the exact models.
import random
import ../balance { Move }
import ../game { Clown, Game }
import ../model { Solver }
import ../opener_model { OpenerSolver, all_points }
import ../planner
import ../possible
import ../slip_model { Marker }
import ../slips { Choice }
import ./drawn { draw_dice, draw_ending, draw_openers_finish }
import ./staged { model_of, opener_of, perform, quick_turn, scene_of, stroll, widen_lead }

// Plays the turn out, and checks each choice and move that Bobo or a hint would make. It rolls on
// even where they would bank.
fn check_openers_finish(edit rng: random.Rng, dice_left: Int) {
  var show = draw_openers_finish(edit rng, Clown.all[rng.below(2)], dice_left)
  var solver = OpenerSolver()
  while show.turn.dice_left > 0 {
    expect planner.should_roll(show) == solver.should_roll(opener_of(show))
    hand = draw_dice(edit rng, show.turn.dice_left)
    if show.roll(hand) == :fell { return }

    best = solver.best_with(opener_of(show), hand)
    _ = show.play(planner.choose_move(show))
    expect solver.best(opener_of(show)) == best
  }
}

// Rolls for an opener who is about to meet, and checks the move that Bobo or a hint would make.
// Returns whether it met.
fn check_openers_meeting(edit rng: random.Rng, dice_left: Int) -> Bool {
  gap = rng.between(1, 6)
  var show = draw_openers_finish(edit rng, Clown.all[rng.below(2)], dice_left, gap)
  hand = draw_dice(edit rng, dice_left)
  if show.roll(hand) == :fell { return false }

  start = opener_of(show)
  _ = show.play(planner.choose_move(show))
  if show.gap() > 0 { return false }

  var solver = OpenerSolver()
  expect solver.best(opener_of(show)) == solver.best_with(start, hand, gap)
  true
}

test "an opener who has met gives up no chance of winning, and then no applause" (seed: Int) {
  var rng = random.new(seed)
  check_openers_finish(edit rng, dice_left: rng.between(2, 3))
}

test "an opener who has met with its first move gives up no chance of winning" {
  set_time_limit(120s)
  var rng = random.new(each(1..=6))
  check_openers_finish(edit rng, dice_left: 4)
}

// Otherwise, the two tests above would say little about playing to win.
test "many of the drawn openers could still win or lose" {
  set_time_limit(120s)
  var rng = random.new(1), open = 0
  for _ in 0..20 {
    var solver = OpenerSolver()
    points = solver.best(opener_of(draw_openers_finish(edit rng, :bobo, dice_left: 2))).0
    if all_points / 100 < points < all_points - all_points / 100 { open += 1 }
  }

  expect open >= 8
}

test "an opener who has met banks, if rolling changes neither its chance nor its applause" {
  var show = Game.new(:bobo)
  stroll(edit show, 23)
  quick_turn(edit show, 6, [1])
  for _ in 0..4 { perform(edit show, 6) }
  expect show.gap() == 0 and not planner.should_roll(show)
}

test "an opener's move that meets has the best chance of those, and then the most applause" (
  seed: Int,
) {
  var rng = random.new(seed)
  for dice_left in [1, 2, 2, 3] { _ = check_openers_meeting(edit rng, dice_left) }
}

test "an opener's move of four dice that meets has the best chance of those" {
  set_time_limit(120s)
  var rng = random.new(each(1..=8))
  while not check_openers_meeting(edit rng, dice_left: 4) {}
}

test "an opener only meets with no way to get ahead if every move would" (seed: Int) {
  var rng = random.new(seed)
  for dice_left in [2, 2, 2, 2, 3, 3, 3, 4] {
    gap = rng.between(1, 6)
    var show = draw_ending(edit rng, Clown.all[rng.below(2)], gap, dice_left, opens: true)
    hand = draw_dice(edit rng, dice_left)
    if show.roll(hand) == :fell { continue }

    var solver = Solver()
    hopeful =
      model_of(show).moves(hand).filter(((step, next)) => step < gap or solver.can_get_ahead(next))
    _ = show.play(planner.choose_move(show))
    expect (show.gap() > 0 or hopeful.any(((step, _)) => step >= gap)) == not hopeful.is_empty()
  }
}

test "an opener meets with a move that can only tie, if that's its best chance" {
  var show = Game.new(:bobo)
  stroll(edit show, 17)
  for _ in 0..3 { widen_lead(edit show, 5, [5]) }
  widen_lead(edit show, 5, [])
  stroll(edit show, 1)
  perform(edit show, 5, [3])
  for _ in 0..2 { perform(edit show, 5) }

  // Bobo is 75 behind. With the 6 it could reach 81, which you're sure to overtake. With the 4 it
  // could reach 75, and the 6 that it passes could make you fall.
  _ = show.roll([6, 4])
  expect show.gap() == 3 and planner.choose_move(show) == Move { step: 4 }
}

test "applause and wobble decide whether an opener meets, and how it does with five dice" (
  seed: Int,
) {
  var rng = random.new(seed)
  for dice_left in [2, 3, rng.between(4, 5)] {
    var show =
      draw_ending(edit rng, Clown.all[rng.below(2)], rng.between(1, 6), dice_left, opens: true)
    hand = draw_dice(edit rng, dice_left)
    if show.roll(hand) == :fell { continue }

    scene = scene_of(show)
    var solver = Solver(), marker = Marker()
    moves = possible.safe_moves(show.turn.stance(), hand).map(((move, _)) => Choice.assign(move))
    hopeful =
      moves.filter(move => not scene.meets(move) or solver.can_get_ahead(scene.after(move).turn))
    allowed = if hopeful.is_empty() { moves } else { hopeful }
    most = allowed.map(move => marker.worth(scene, move)).max()
    best = allowed.filter(move => marker.worth(scene, move) == most)

    chosen = slips.hint(show)
    expect if scene.meets(chosen) and dice_left <= 4 {
      best.any(move => scene.meets(move))
    } else {
      best.has(chosen)
    }
  }
}
