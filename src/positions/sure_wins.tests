// Checks that the clown who goes second keeps a win that's sure in this turn.
import random
import ../dice { Face }
import ../game { Game }
import ../model { Solver }
import ../nerve { Nerve, dares_to_roll }
import ../planner
import ./drawn { draw_close_finish }
import ./staged { model_of, perform, quick_turn, stroll, widen_lead }

// Plays the rest of the turn as Bobo would, and every die that's still to come shows 1.
fn Game.finish_with_ones(edit self, nerve: Nerve) {
  loop {
    if not @turn.hand.is_empty() { _ = @play(planner.choose_move(self)) }
    if @turn.dice_left == 0 or not dares_to_roll(self, nerve) { break }
    if @roll(List.filled(@turn.dice_left, 1)) == :fell { return }
  }

  @bank()
}

// Returns the start of a turn of Bobo's on a still wire. It goes second, and leads by 6.
fn bobo_just_ahead(gap: Int) -> Game {
  var show = Game.new(:you)
  stroll(edit show, 1)
  quick_turn(edit show, 6, [1])
  stroll(edit show, 20)
  widen_lead(edit show, 6, [])
  quick_turn(edit show, 11 - gap)
  show
}

// If the next roll brings a sure win, this plays the turn out as Bobo would, with poor dice.
fn check_sure_win(edit rng: random.Rng, take show: Game) {
  var solver = Solver()
  loop {
    hand: List<Face> = List.filled_by(show.turn.dice_left, _ => rng.between(1, rng.between(1, 6)))
    if not solver.has_sure_win(model_of(show), show.gap(), hand) { return }

    expect show.roll(hand) == :held
    _ = show.play(planner.choose_move(show))
    expect solver.is_sure_win(model_of(show), show.gap())
    if show.turn.dice_left == 0 { break }

    // With no nerve at all, Bobo may stop sooner, but only once it has won.
    if not dares_to_roll(show, nerve: 0) {
      expect show.gap() == 0 and show.turn.unbanked > show.deficit()
    }

    if not planner.should_roll(show) { break }
  }

  show.bank()
  expect show.is_over and show.leader() == show.opener.rival()
}

test "a shorter step is taken when it's the only sure win" {
  var show = Game.new(:you)
  quick_turn(edit show, 6, [5])
  stroll(edit show, 23)
  quick_turn(edit show, 1, [], [2])

  // Bobo is 30 behind. The 5 would meet, for 20. A 4 earns 32, and then a safe roll has to meet.
  _ = show.roll([5, 4, 2, 2, 2])
  expect show.play(planner.choose_move(show)).applause == 32
  show.finish_with_ones(nerve: each(0, 100))
  expect show.is_over and show.leader() == :bobo
}

test "a sure win that's several safe rolls away isn't given up for applause" {
  var show = bobo_just_ahead(gap: each(7..=10))
  _ = show.roll([6, 6, 5, 3, 2])
  show.finish_with_ones(nerve: each(0, 100))
  expect show.is_over and show.leader() == :bobo
}

test "a safe roll that wins the show is made, even if it earns nothing" {
  var show = bobo_just_ahead(gap: 5)
  for _ in 0..4 { perform(edit show, 1) }
  expect planner.should_roll(show) and dares_to_roll(show, nerve: 0)
}

test "a sure win is never given up, by a move or by a choice to roll or bank" (seed: Int) {
  var rng = random.new(seed)
  for rolls_made in 0..5 {
    var show = draw_close_finish(edit rng)
    for _ in 0..rolls_made { perform(edit show, 1) }
    check_sure_win(edit rng, show)
  }
}
