// Compares a choice with the hint. It's given only the game as it stood before the choice, and uses
// no port, so it can't know what the dice did next.
import ./balance { Move }
import ./commands
import ./game { Game, Turn }
import ./planner
import ./reply { ways }

pub type Choice = assign(Move) | roll | bank

// Writes a choice as the player would type it.
pub fn Choice.spell(self) -> Text {
  match self {
    :assign(move) => commands.spell(move)
    :roll => "roll"
    :bank => "bank"
  }
}

pub fn answer(will_roll: Bool) -> Choice {
  if will_roll { :roll } else { :bank }
}

// What Bobo would do in the player's place.
pub fn hint(show: Game) -> Choice {
  if not show.turn.hand.is_empty() { return :assign(planner.choose_move(show)) }
  answer(planner.should_roll(show))
}

pub type Harm = applause(tenths: Size)

// `turn` is as it was before the choice.
pub data Slip { round: Size, turn: Turn, chosen: Choice, better: Choice, harm: Harm }

// Returns none if this loss of applause rounds to less than 1.0.
fn cost(applause: F64) -> Harm? {
  // An average over the rolls after a turn's first is a whole number of these parts. Going back to
  // that number removes the float's error, which could tip an exact half either way.
  parts = (applause * F64(ways(4))).round().to_int() else panic("a turn's applause is small")
  tenths = (10 * parts + ways(4) / 2).floor_div(ways(4))
  if tenths >= 10 { :applause(tenths) } else { none }
}

fn after(take show: Game, move: Move) -> Game {
  _ = show.play(move) catch _ { panic("only a move that holds is judged") }
  show
}

// Returns the hint and what was lost, if the move is a slip.
fn judge_move(show: Game, move: Move) -> (Choice, Harm)? {
  better = planner.choose_move(show)
  if move == better { return none }

  (yours, hinted) = (after(show, move), after(show, better))
  if yours.gap() == 0 or hinted.gap() == 0 { return none }

  lost = planner.applause_and_wobble(hinted.turn) - planner.applause_and_wobble(yours.turn)
  (:assign(better), try cost(lost))
}

// The same, for an answer of roll or bank.
fn judge_answer(show: Game, will_roll: Bool) -> (Choice, Harm)? {
  if show.gap() == 0 or will_roll == planner.should_roll(show) { return none }

  gain = planner.gain_from_rolling(show.turn, :most_applause).applause
  (answer(not will_roll), try cost(if will_roll { -gain } else { gain }))
}

// `show` is the game as it was before the choice. Returns none if that's no slip.
pub fn judge(show: Game, chosen: Choice) -> Slip? uses nothing {
  (better, harm) = try match chosen {
    :assign(move) => judge_move(show, move)
    :roll => judge_answer(show, true)
    :bank => judge_answer(show, false)
  }

  Slip { round: show.round, turn: show.turn, chosen, better, harm }
}
