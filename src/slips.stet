// Compares a choice with the hint. It's given only the game as it stood before the choice, and uses
// no port, so it can't know what the dice did next.
import ./approach
import ./balance { Move }
import ./commands
import ./game { Game, Turn }
import ./odds { ways }
import ./planner
import ./turn_search { applause_and_wobble, gain_from_rolling }
import ./win_chance { Parts }

pub type Choice = assign(Move) | roll | bank

// Writes a choice as the player would type it.
pub fn Choice.spell(self) -> Text {
  match self {
    :assign(move) => commands.spell(move)
    :roll => "roll"
    :bank => "bank"
  }
}

pub fn answer(will_roll: Bool) -> Choice {
  if will_roll { :roll } else { :bank }
}

// What Bobo would do in the player's place, at full nerve.
pub fn hint(show: Game) -> Choice {
  if not show.turn.hand.is_empty() { return :assign(planner.choose_move(show)) }
  answer(planner.should_roll(show))
}

pub type Harm = lower_chance(parts: Parts) | sure_win_lost | sure_loss | applause(tenths: Size)

// `turn` is as it was before the choice.
pub data Slip { round: Size, turn: Turn, chosen: Choice, better: Choice, harm: Harm }

// Turns an average back into a total, over all the ways that the rolls after a turn's first can
// land. That's a whole number, so it removes the float's error, which could tip a tie or an exact
// half.
fn exact_total(applause: F64) -> Int {
  (applause * F64(ways(4))).round().to_int() else panic("a turn's applause is small")
}

// Returns none if this loss of applause rounds to less than 1.0.
fn applause_lost(applause: F64) -> Harm? {
  tenths = (10 * exact_total(applause) + ways(4) / 2).floor_div(ways(4))
  if tenths >= 10 { :applause(tenths) } else { none }
}

fn chance_lost(parts: Parts) -> Harm? {
  if parts > 0 { :lower_chance(parts) } else { none }
}

fn after(take show: Game, move: Move) -> Game {
  _ = show.play(move) catch _ { panic("only a move that holds is judged") }
  show
}

// Whether the next roll's step could force the clowns to meet. Applause can't settle whether to
// make such a roll, so nobody is blamed for missing what it would earn.
fn is_within_a_step(show: Game) -> Bool { show.gap() <= 6 }

fn is_worth_rolling(turn: Turn) -> Bool {
  turn.dice_left > 0 and exact_total(gain_from_rolling(turn, :most_applause).applause) > 0
}

// Compares the games that two moves lead to. The first rule that fits decides.
fn moves_harm(show: Game, yours: Game, hinted: Game) -> Harm? {
  claim if result == :sure_loss { yours.turn.unbanked < yours.deficit() }

  if show.gap() == 0 or (yours.is_last_turn() and hinted.is_last_turn()) {
    return chance_lost(planner.best_chance(hinted) - planner.best_chance(yours))
  }

  if approach.has_sure_win(hinted) {
    return if approach.has_sure_win(yours) { none } else { :sure_win_lost }
  }

  if yours.is_last_turn() and planner.best_chance(yours) == 0 { return :sure_loss }

  // Applause can't be weighed against ending the show, and the chances aren't worked out here.
  if yours.gap() == 0 or hinted.gap() == 0 { return none }
  if is_within_a_step(hinted) and is_worth_rolling(hinted.turn) { return none }

  applause_lost(applause_and_wobble(hinted.turn) - applause_and_wobble(yours.turn))
}

// Returns the hint and what was lost, if the move is a slip.
fn judge_move(show: Game, move: Move) -> (Choice, Harm)? {
  better = planner.choose_move(show)
  if move == better { return none }

  (:assign(better), try moves_harm(show, yours: after(show, move), hinted: after(show, better)))
}

// The same, for an answer of roll or bank.
fn judge_answer(show: Game, will_roll: Bool) -> (Choice, Harm)? {
  other = answer(not will_roll)

  // The hint has the better chance, so an opener needn't wait for a second search to find it.
  if show.gap() == 0 {
    chances = planner.chances(show)
    gain = chances.rolling - chances.banking
    return (other, try chance_lost(if will_roll { -gain } else { gain }))
  }

  if will_roll == planner.should_roll(show) { return none }
  if approach.has_sure_win(show) { return (other, :sure_win_lost) }
  if approach.rolling_only_loses(show) { return (other, :sure_loss) }
  if other == :roll and is_within_a_step(show) { return none }

  gain = gain_from_rolling(show.turn, :most_applause).applause
  (other, try applause_lost(if will_roll { -gain } else { gain }))
}

// The search's chance of winning after a choice, once the clowns have met.
spec fn chance_left(show: Game, chosen: Choice) -> Parts {
  match chosen {
    :assign(move) => planner.best_chance(after(show, move))
    :roll => planner.chances(show).rolling
    :bank => planner.chances(show).banking
  }
}

// `show` is the game as it was before the choice. Returns none if that's no slip.
pub fn judge(show: Game, chosen: Choice) -> Slip? uses nothing {
  require (chosen is :assign(_)) == not show.turn.hand.is_empty()

  // Doing what the hint says is never a slip.
  claim if chosen == hint(show) { result is none }

  // A slip describes this choice, as things stood before it, and what it calls better is the hint.
  claim if result is some(slip) {
    slip.round == show.round and slip.turn == show.turn and slip.chosen == chosen
  }

  claim if result is some(slip) { slip.better == hint(show) }

  // Once the clowns have met, a choice is a slip just when it lowers the chance of winning.
  claim if show.gap() == 0 {
    (result is not none) == (chance_left(show, chosen) < chance_left(show, hint(show)))
  }

  // Nobody is told of a sure loss who could have banked a tie or better, and only the clown who
  // goes second, before the meeting, hears of that or of a sure win.
  claim if result?.harm == :sure_loss { show.turn.unbanked < show.deficit() }
  claim if result?.harm is some(:sure_loss | :sure_win_lost) {
    show.turn.clown != show.opener and show.gap() > 0
  }

  // Nobody is blamed for applause that depends on a roll within six paces of the rival.
  claim if result is some(slip) and slip.harm is :applause(_) {
    match slip.better {
      :bank => true
      :roll => show.gap() > 6
      :assign(move) => {
        next = after(show, move)
        next.gap() > 6
          or next.turn.dice_left == 0
          or exact_total(gain_from_rolling(next.turn, :most_applause).applause) <= 0
      }
    }
  }

  (better, harm) = try match chosen {
    :assign(move) => judge_move(show, move)
    :roll => judge_answer(show, true)
    :bank => judge_answer(show, false)
  }

  Slip { round: show.round, turn: show.turn, chosen, better, harm }
}
