// The rules of a single roll: what holds a clown up, and what the crowd pays for it.
import ./dice { Face, showing }

// What is pulling a clown off the wire when the dice land.
pub data Stance { lean: Size, wobble: Size }

// The jobs that a clown gives to the dice of one roll. The others are left for the rival.
pub data Move { step: Face, lean: List<Face> = [], flail: List<Face> = [] }

// What a move that holds achieves.
pub data Feat {
  lean: Size,
  is_gasp: Bool,  // The balance only just held, which doubles the applause.
  applause: Size,
  leftovers: List<Face>,
}

pub type Refusal = not_rolled | topples(balance: Int, pull: Int)

pub fn Stance.pull(self) -> Int { @lean + @wobble }

pub fn Stance.falls(self, roll: [Face]) -> Bool { roll.sum() < @pull() }

// How many dice with this face the move gives a job to.
pub spec fn Move.assigns(self, face: Int) -> Int {
  Int(@step == face) + showing(@lean, face) + showing(@flail, face)
}

// The move uses only dice that were rolled, and its balance is at least the pull.
pub spec fn Move.holds(self, roll: [Face], lean: Int, wobble: Int) -> Bool {
  (every face in 1..=6 { @assigns(face) <= showing(roll, face) })
    and @step + @flail.sum() >= lean + @lean.sum() + wobble
}

// The move adds to the lean that the clown had. It earns that lean times its step, and double if
// its balance is exactly the pull.
pub spec fn Feat.is_earned_by(self, move: Move, lean: Int, wobble: Int) -> Bool {
  @lean == lean + move.lean.sum()
    and @is_gasp == (@lean > 0 and move.step + move.flail.sum() == @lean + wobble)
    and @applause == if @is_gasp { 2 * @lean * move.step } else { @lean * move.step }
}

pub fn Stance.attempt(self, roll: [Face], move: Move) -> Feat {
  // Each die has one job or is left over, and none is made up.
  claim if succeeds {
    every face: Int {
      showing(roll, face) == move.assigns(face) + showing(result.leftovers, face)
    }
  }

  claim succeeds == move.holds(roll, @lean, @wobble)
  claim if succeeds { result.is_earned_by(move, @lean, @wobble) }

  // Nobody falls who had a move that would have held.
  claim if succeeds { not @falls(roll) }

  leftovers = dice.without(roll, [move.step] + move.lean + move.flail) else fail Refusal.not_rolled
  lean = @lean + move.lean.sum()
  balance = move.step + move.flail.sum()
  pull = lean + @wobble
  if balance < pull { fail Refusal.topples(balance, pull) }

  is_gasp = balance == pull and lean > 0
  Feat { lean, is_gasp, applause: lean * move.step * if is_gasp { 2 } else { 1 }, leftovers }
}

// A clown who hasn't fallen is never stuck: one die can step while all the others flail.
pub fn can_always_hold_on(stance: Stance, roll: [Face]) -> Bool {
  require not roll.is_empty(), not stance.falls(roll)
  claim succeeds and result

  stance.attempt(roll, Move { step: roll[0], flail: roll[1..] }).lean == stance.lean
}

// With the same step, leaning farther earns more, unless it gives up a gasp.
pub proof fn leaning_farther_earns_more(stance: Stance, roll: [Face], timid: Move, daring: Move) {
  require timid.step == daring.step, timid.lean.sum() < daring.lean.sum()

  claim if stance.attempt(roll, timid) returns less and stance.attempt(roll, daring) returns more {
    more.applause > less.applause or (less.is_gasp and not more.is_gasp)
  }
}
