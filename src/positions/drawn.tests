// Draws dice, and positions near the end of a show, at random.
import random
import ../dice { Face }
import ../game { Clown, Game }
import ./staged { perform, quick_turn, stroll, widen_lead }

pub fn draw_dice(edit rng: random.Rng, count: Size, highest: Face = 6) -> List<Face> {
  List.filled_by(count, _ => rng.between(1, highest))
}

// Returns a turn of this clown's, with `dice_left` dice to roll next. It goes second, unless it
// `opens`.
pub fn draw_ending(
  edit rng: random.Rng,
  clown: Clown,
  gap: Int,
  dice_left: Int,
  opens: Bool = false,
) -> Game {
  var show = Game.new(if opens { clown } else { clown.rival() })
  if opens { quick_turn(edit show, 1) }

  for _ in Clown.all {
    quick_turn(edit show, rng.between(1, 6), [rng.between(1, 6)])
  }

  for _ in 0..rng.below(9) {
    widen_lead(edit show, rng.between(1, 6), [rng.between(1, 6)])
  }

  // More dice can make up a bigger lead.
  if dice_left > 3 {
    for _ in 0..rng.below(6) {
      widen_lead(edit show, 6, [rng.between(4, 6), rng.between(1, 6)])
    }
  }

  draw_approach(edit rng, show, gap, dice_left)
}

// Returns the turn of an opener who has met, or is `gap` paces short of it. It may be behind, or
// too far ahead to be caught.
pub fn draw_openers_finish(
  edit rng: random.Rng,
  clown: Clown,
  dice_left: Int,
  gap: Int = 0,
) -> Game {
  var show = Game.new(clown)

  // Eight such rounds bring the lead near the most that a turn can earn, where a sure win can be
  // put at risk.
  for _ in 0..[0, rng.below(4), rng.below(11), 8][rng.below(4)] { widen_lead(edit show, 6, [6, 6]) }

  stroll(edit show, 1)
  widen_lead(edit show, rng.between(1, 6), [rng.between(1, 6), rng.between(1, 6)])
  draw_approach(edit rng, show, gap, dice_left)
}

// Walks on from the start of one clown's turn, and returns a turn of the other's.
fn draw_approach(edit rng: random.Rng, take show: Game, gap: Int, dice_left: Int) -> Game {
  steps: List<Face> = List.filled_by(5 - dice_left, _ => rng.between(3, 6))
  while show.gap() - steps.sum() - gap > 6 { widen_lead(edit show, 5, []) }
  passed = draw_dice(edit rng, rng.below(5), highest: 3)
  quick_turn(edit show, show.gap() - steps.sum() - gap, [], passed)

  for at, step in steps {
    // What an opener passes shakes the last turn.
    spare: List<Face> = if show.turn.clown == show.opener and at < 3 and rng.below(2) == 0 {
      [rng.between(1, 6)]
    } else {
      []
    }

    perform(edit show, step, if at == 0 { [rng.between(1, 6)] } else { [] }, spare)
  }

  show
}

// Returns the start of a turn of the clown who goes second, with close scores and little wobble.
pub fn draw_close_finish(edit rng: random.Rng) -> Game {
  var show = Game.new(Clown.all[rng.below(2)])
  for _ in Clown.all { quick_turn(edit show, 3, [rng.between(1, 6)]) }

  stroll(edit show, 22)
  perform(edit show, rng.between(1, 6), [], draw_dice(edit rng, rng.below(5), highest: 3))
  quick_turn(edit show, rng.between(1, 4))
  show
}
