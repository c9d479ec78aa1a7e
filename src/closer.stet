// The play of the clown who goes second, once the clowns have met. No turn follows this one, so all
// that it needs is the search of a turn, with the deficit to beat.
import ./balance { Feat, Move }
import ./game { Game }
import ./turn_search { Goal, best_plan, gain_from_rolling }
import ./win_chance { Chances, Parts, in_parts }

fn goal(show: Game) -> Goal { :beat(show.deficit()) }

pub fn chances(show: Game) -> Chances uses nothing {
  require show.is_last_turn()

  banking = goal(show).worth(show.turn.unbanked).points
  rolling = banking + gain_from_rolling(show.turn, goal(show)).points
  Chances { rolling: in_parts(rolling), banking: in_parts(banking) }
}

// The chance of winning just after a move.
pub fn best_chance(show: Game) -> Parts uses nothing {
  require show.is_last_turn()

  banking = goal(show).worth(show.turn.unbanked).points
  gain = if show.turn.dice_left > 0 { gain_from_rolling(show.turn, goal(show)).points } else { 0 }
  in_parts(banking + max(gain, 0))
}

pub fn should_roll(show: Game) -> Bool uses nothing {
  require show.is_last_turn()

  turn_search.should_roll(show.turn, goal(show))
}

// Returns none if there are no moves.
pub fn best_move(show: Game, moves: [(Move, Feat)]) -> Move? uses nothing {
  require show.is_last_turn()

  best_plan(show.turn, goal(show), moves)?.move
}
