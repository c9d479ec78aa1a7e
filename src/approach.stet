// The rules for clowns who are still apart. They play for applause and wobble, except where this
// turn could bring the meeting.
import ./balance { Feat, Move, Stance }
import ./game { Game, Turn }
import ./odds { DiceCount }
import ./possible { distinct_rolls, safe_moves }
import ./turn_search { Search, best_plan, gain_from_rolling }
import ./win_chance { max_points }

// An opener's best move for applause and wobble. It can't win without ending the turn ahead, so it
// doesn't count a meeting move that rules that out. Returns none if there are no moves.
pub fn openers_move(show: Game, moves: [(Move, Feat)]) -> Move? uses nothing {
  var search = Search(show.turn, :beat(show.deficit() + 1))
  hopeful = moves.filter(((move, feat)) => move.step < show.gap() or search.after(feat).points > 0)

  best_plan(show.turn, :most_applause, if hopeful.is_empty() { moves } else { hopeful })?.move
}

// What decides whether the clown who goes second can finish the show. Its lead counts the unbanked
// applause.
data Finish { count: DiceCount, lean: Size, lead: Int, gap: Size }

fn Finish.of(show: Game) -> Finish {
  turn = show.turn
  Finish {
    count: turn.dice_left,
    lean: turn.lean,
    lead: turn.unbanked - show.deficit(),
    gap: show.gap(),
  }
}

fn Finish.after(self, move: Move, feat: Feat) -> Finish {
  Finish {
    count: @count - 1,
    lean: feat.lean,
    lead: @lead + feat.applause,
    gap: max(@gap - move.step, 0),
  }
}

// Whether the clown can meet and bank a lead in this turn, whatever the dice do.
fn Finish.is_sure_win(self, turn: Turn) -> Bool {
  if @gap == 0 and @lead > 0 { return true }
  if @count == 0 or @gap > @count { return false }  // Every step could be a 1.

  stance = Stance { lean: @lean, wobble: turn.wobble(@count) }
  distinct_rolls(@count).all((roll, _) => {
    safe_moves(stance, roll).any(((move, feat)) => @after(move, feat).is_sure_win(turn))
  })
}

// Whether the clown goes second and, just after a move, can be sure to win in this turn.
pub fn has_sure_win(show: Game) -> Bool uses nothing {
  show.turn.clown != show.opener and Finish.of(show).is_sure_win(show.turn)
}

// Whether holding on after the next roll would force the clown who goes second to meet, with no
// chance to win or tie. Banking would bring another turn.
pub fn rolling_only_loses(show: Game) -> Bool uses nothing {
  claim if result {
    show.turn.clown != show.opener and show.gap() > 0 and show.turn.unbanked < show.deficit()
  }

  // The shortest step that could hold is one with sixes on all the other dice, to flail with.
  turn = show.turn
  shortest_step = max(1, turn.stance().pull() - 6 * (turn.dice_left - 1))
  turn.clown != show.opener
    and 0 < show.gap() <= shortest_step <= 6
    and turn.unbanked < show.deficit()
    and gain_from_rolling(turn, :beat(show.deficit())).points == 0
}

// Banking would start another round, so the clown who goes second rolls on toward a sure win, and
// stops short of a sure loss.
pub fn closer_should_roll(show: Game) -> Bool uses nothing {
  if has_sure_win(show) { return true }
  not rolling_only_loses(show) and turn_search.should_roll(show.turn, :most_applause)
}

// The clown who goes second ends the show by meeting, so it weighs a move that meets by its chance
// of winning. Returns none if there are no moves.
pub fn closers_move(show: Game, moves: [(Move, Feat)]) -> Move? uses nothing {
  endings = moves.filter(((move, _)) => show.is_last_turn_after(move.step))
  others = moves.filter(((move, _)) => not show.is_last_turn_after(move.step))

  ending = best_plan(show.turn, :beat(show.deficit()), endings)
  if ending is some(plan) and plan.worth.points == max_points { return plan.move }

  for (move, feat) in others.sorted_by(((_, feat)) => -feat.applause) {
    if Finish.of(show).after(move, feat).is_sure_win(show.turn) { return move }
  }

  // Otherwise end the show, unless that's a sure loss. In trials between computers, holding out for
  // a better chance than that won fewer shows.
  if ending is some(plan) and plan.worth.points > 0 { return plan.move }

  (best_plan(show.turn, :most_applause, others) else ending)?.move
}
