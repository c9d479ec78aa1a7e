// The computer's play. It looks through every way that the rest of the turn could go, and takes the
// choice that's best on average. Its entry points use no port, so they can't reach the real dice.
import ./balance { Feat, Move, Stance }
import ./game { Game, Turn }
import ./odds { DiceCount }
import ./opener
import ./possible { distinct_rolls, safe_moves }
import ./turn_search { Goal, Search, Worth, best_plan, gain_from_rolling }
import ./win_chance { Chances, Parts, max_points, certain, in_parts }

fn goal(show: Game) -> Goal {
  if show.is_last_turn() { :beat(show.deficit()) } else { :most_applause }
}

// The chances of winning for either clown, once they have met.
pub fn chances(show: Game) -> Chances uses nothing {
  require show.gap() == 0, show.turn.dice_left > 0

  spec lead = show.turn.unbanked - show.deficit()
  claim if result.banking == certain { lead > 0 }
  claim if show.is_last_turn() {
    result.rolling <= certain and 2 * result.banking == certain * (lead.sign() + 1)
  }

  if show.is_openers_last_turn() { return opener.chances(show) }

  banking = goal(show).worth(show.turn.unbanked).points
  rolling = banking + gain_from_rolling(show.turn, goal(show)).points
  Chances { rolling: in_parts(rolling), banking: in_parts(banking) }
}

// The same, just after a move, for the better of banking and rolling any dice that are left.
pub fn best_chance(show: Game) -> Parts uses nothing {
  require show.gap() == 0
  claim if show.is_last_turn() and show.turn.unbanked >= show.deficit() { result > 0 }

  if show.is_openers_last_turn() { return opener.best_chance(show) }

  banking = goal(show).worth(show.turn.unbanked).points
  gain = if show.turn.dice_left > 0 { gain_from_rolling(show.turn, goal(show)).points } else { 0 }
  in_parts(banking + max(gain, 0))
}

// Whether holding on after the next roll would force the clown who goes second to meet, with no
// chance to win or tie. Banking would bring another turn.
pub fn rolling_only_loses(show: Game) -> Bool uses nothing {
  claim if result {
    show.turn.clown != show.opener and show.gap() > 0 and show.turn.unbanked < show.deficit()
  }

  // The shortest step that could hold is one with sixes on all the other dice, to flail with.
  turn = show.turn
  shortest_step = max(1, turn.stance().pull() - 6 * (turn.dice_left - 1))
  turn.clown != show.opener
    and 0 < show.gap() <= shortest_step <= 6
    and turn.unbanked < show.deficit()
    and gain_from_rolling(turn, :beat(show.deficit())).points == 0
}

// What decides whether the clown who goes second can finish the show. Its lead counts the unbanked
// applause.
data Finish { count: DiceCount, lean: Size, lead: Int, gap: Size }

fn Finish.of(show: Game) -> Finish {
  turn = show.turn
  Finish {
    count: turn.dice_left,
    lean: turn.lean,
    lead: turn.unbanked - show.deficit(),
    gap: show.gap(),
  }
}

fn Finish.after(self, move: Move, feat: Feat) -> Finish {
  Finish {
    count: @count - 1,
    lean: feat.lean,
    lead: @lead + feat.applause,
    gap: max(@gap - move.step, 0),
  }
}

// Whether the clown can meet and bank a lead in this turn, whatever the dice do.
fn Finish.is_sure_win(self, turn: Turn) -> Bool {
  if @gap == 0 and @lead > 0 { return true }
  if @count == 0 or @gap > @count { return false }  // Every step could be a 1.

  stance = Stance { lean: @lean, wobble: turn.wobble(@count) }
  distinct_rolls(@count).all((roll, _) => {
    safe_moves(stance, roll).any(((move, feat)) => @after(move, feat).is_sure_win(turn))
  })
}

// Whether the clown goes second and, just after a move, can be sure to win in this turn.
pub fn has_sure_win(show: Game) -> Bool uses nothing {
  show.turn.clown != show.opener and Finish.of(show).is_sure_win(show.turn)
}

// Whether banking would start another round, when rolling is sure to win this one.
fn must_roll_to_finish(show: Game) -> Bool { show.gap() > 0 and has_sure_win(show) }

pub fn should_roll(show: Game) -> Bool uses nothing {
  if show.is_openers_last_turn() { return opener.should_roll(show) }
  if must_roll_to_finish(show) { return true }
  if rolling_only_loses(show) { return false }
  gain_from_rolling(show.turn, goal(show)) > Worth { points: 0, applause: 0.0 }
}

// Applause and wobble decide whether the opener meets. But it can't win without ending the turn
// ahead, so it doesn't count a meeting move that rules that out.
fn openers_move(show: Game, moves: [(Move, Feat)]) -> Move? {
  var search = Search(show.turn, :beat(show.deficit() + 1))
  hopeful = moves.filter(((move, feat)) => move.step < show.gap() or search.after(feat).points > 0)

  plan = try best_plan(show.turn, :most_applause, if hopeful.is_empty() { moves } else { hopeful })

  // If it meets, it does so to win. With five dice, that search would take too long.
  if plan.move.step < show.gap() or show.turn.dice_left == odds.max_dice { return plan.move }
  opener.best_move(show, moves.filter(((move, _)) => move.step >= show.gap()))
}

// The clown who goes second ends the show by meeting, and then plays to win.
fn closers_move(show: Game, moves: [(Move, Feat)]) -> Move? {
  endings = moves.filter(((move, _)) => show.is_last_turn_after(move.step))
  others = moves.filter(((move, _)) => not show.is_last_turn_after(move.step))

  ending = best_plan(show.turn, :beat(show.deficit()), endings)
  if ending is some(plan) and plan.worth.points == max_points { return plan.move }

  for (move, feat) in others.sorted_by(((_, feat)) => -feat.applause) {
    if Finish.of(show).after(move, feat).is_sure_win(show.turn) { return move }
  }

  // Otherwise end the show, unless that's a sure loss. In trials between computers, holding out for
  // a better chance than that won fewer shows.
  if ending is some(plan) and plan.worth.points > 0 { return plan.move }

  (best_plan(show.turn, :most_applause, others) else ending)?.move
}

// Chooses jobs for the dice in hand.
pub fn choose_move(show: Game) -> Move uses nothing {
  moves = safe_moves(show.turn.stance(), show.turn.hand)
  best = if show.is_openers_last_turn() {
    opener.best_move(show, moves)
  } else if show.turn.clown == show.opener {
    openers_move(show, moves)
  } else {
    closers_move(show, moves)
  }

  best else panic("dice that don't make a clown fall always allow a move")
}
