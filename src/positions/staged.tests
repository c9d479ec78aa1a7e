// Plays a game to a position that a test chooses, and describes a position to the models.
import ../balance { Move }
import ../dice { Face }
import ../game { Game }
import ../model { Model }
import ../opener_model { Opener }
import ../slip_model { Scene }

pub fn roll_and_play(edit show: Game, roll: [Face], move: Move) {
  expect show.roll(roll) == :held
  _ = show.play(move)
}

// Rolls the dice for this move, and sixes to flail with, and plays it.
pub fn perform(edit show: Game, step: Face, lean: List<Face> = [], passed: List<Face> = []) {
  flail: List<Face> = List.filled(show.turn.dice_left - 1 - lean.size - passed.size, 6)
  roll_and_play(edit show, [step] + lean + flail + passed, Move { step, lean, flail })
}

// Performs one move, and banks.
pub fn quick_turn(edit show: Game, step: Face, lean: List<Face> = [], passed: List<Face> = []) {
  perform(edit show, step, lean, passed)
  show.bank()
}

// Plays turns that walk six paces each, and earn nothing.
pub fn stroll(edit show: Game, turns: Int) {
  for _ in 0..turns { quick_turn(edit show, 6) }
}

// Plays two turns, of which only the first earns anything.
pub fn widen_lead(edit show: Game, step: Face, lean: List<Face>) {
  quick_turn(edit show, step, lean)
  quick_turn(edit show, 1)
}

// Returns your first turn, after a move for each step. Only the first leans, and none passes a die.
pub fn first_turn(lean: Face, steps: [Face]) -> Game {
  var show = Game.new(:you)
  perform(edit show, steps[0], [lean])
  for step in steps[1..] { perform(edit show, step) }
  show
}

pub fn model_of(show: Game) -> Model {
  turn = show.turn
  wobbles = model.wobbles_from(turn.shaken_by)
  Model {
    deficit: show.standing(turn.clown.rival()).banked - show.standing(turn.clown).banked,
    wobbles: wobbles[5 - turn.dice_left..],
    lean: turn.lean,
    unbanked: turn.unbanked,
  }
}

pub fn opener_of(show: Game) -> Opener { Opener(model_of(show), show.turn.passed) }

pub fn scene_of(show: Game) -> Scene {
  Scene {
    turn: model_of(show),
    hand: show.turn.hand.map(die => Int(die)),
    passed: show.turn.passed.map(die => Int(die)),
    gap: show.gap(),
    opens: show.turn.clown == show.opener,
  }
}
