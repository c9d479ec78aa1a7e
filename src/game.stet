// The state of a show, and the three things that can happen in it: a roll, a move and a bank.
// All of it is on the table for both clowns to see. It holds nothing about rolls to come.
import ./balance { Feat, Move, Stance }
import ./dice { Face, showing }
import ./odds { DiceCount, max_dice }

pub const wire_paces = 150

pub table Clown | title: Str {
  you           | "You"
  bobo          | "Bobo"
}

pub fn Clown.rival(self) -> Clown {
  match self {
    :you => :bobo
    :bobo => :you
  }
}

// What a clown keeps from turn to turn.
pub data Standing { banked: Size = 0, paces: Size = 0 }

pub data Turn {
  clown: Clown,
  shaken_by: List<Face> = [],       // the dice that the rival left over
  dice_left: DiceCount = max_dice,  // the size of the roll that's in hand, or else of the next
  hand: List<Face> = [],            // dice that have been rolled, and are waiting for their jobs
  lean: Size = 0,
  unbanked: Size = 0,
  passed: List<Face> = [],
}

pub type Game {
  pub readonly opener: Clown,
  pub readonly round: Size = 1,
  pub readonly turn: Turn,
  pub readonly is_over: Bool = false,
  standings: [Standing; 2] = [Standing {}, Standing {}],
}
  // The clowns never walk through each other.
  claim @standings[0].paces + @standings[1].paces <= wire_paces
  // A show is only over once the clowns have met, and have had as many turns as each other.
  claim if @is_over {
    @standings[0].paces + @standings[1].paces == wire_paces and @turn.clown == @opener
  }
  // Nothing takes away applause that has been banked, or sends a clown back.
  claim every method {
    every clown: Clown {
      @standing(clown).banked >= (old self).standing(clown).banked
        and @standing(clown).paces >= (old self).standing(clown).paces
    }
  }

// Deals the dice out over the rolls of a turn, biggest first, and returns each roll's wobble.
pub fn deal(passed: [Face]) -> [Size; max_dice] {
  // Every pip that's passed shakes just one roll.
  claim result[0] + result[1] + result[2] + result[3] + result[4] == passed.sum()

  var wobbles: [Size; max_dice] = [0; max_dice]
  sorted = dice.biggest_first(passed)
  for at, die in sorted {
    invariant wobbles[0] + wobbles[1] + wobbles[2] + wobbles[3] + wobbles[4] == sorted[..at].sum()

    wobbles[at % max_dice] += die
  }

  wobbles
}

// The wobble under this turn's roll of `count` dice.
pub fn Turn.wobble(self, count: DiceCount) -> Size {
  require count > 0

  deal(@shaken_by)[max_dice - count]
}

// Between them, a turn's five rolls are shaken by just what the rival passed.
pub proof fn all_wobble_is_felt(turn: Turn) {
  claim turn.wobble(5) + turn.wobble(4) + turn.wobble(3) + turn.wobble(2) + turn.wobble(1)
    == turn.shaken_by.sum()
}

pub fn Turn.stance(self) -> Stance {
  require @dice_left > 0
  claim result.lean == @lean and result.wobble == @wobble(@dice_left)

  Stance { lean: @lean, wobble: @wobble(@dice_left) }
}

// How many turns this clown has finished. It starts at 0, and `follows_turn_of` keeps it true.
pub spec fn Game.turns_taken(self, clown: Clown) -> Int {
  @round - 1 + Int(@is_over or (clown == @opener and @turn.clown != @opener))
}

// This is the game after one more turn has ended. The show ends just when the clowns have met and
// have had equal turns, and a new round only begins if they haven't met.
pub spec fn Game.follows_turn_of(self, before: Game) -> Bool {
  is_level = @turns_taken(:you) == @turns_taken(:bobo)
  @opener == before.opener
    and (every clown: Clown {
      @turns_taken(clown) == before.turns_taken(clown) + Int(clown == before.turn.clown)
    })
    and @is_over == (is_level and @gap() == 0)
    and @round == before.round + Int(is_level and @gap() > 0)
}

pub fn Game.new(opener: Clown) -> Game {
  claim not result.is_over and result.round == 1 and result.gap() == wire_paces
  claim result.opener == opener and result.turn == Turn { clown: opener }
  claim every clown: Clown {
    result.turns_taken(clown) == 0 and result.standing(clown).banked == 0
  }

  Game { opener, turn: Turn { clown: opener } }
}

pub fn Game.standing(self, clown: Clown) -> Standing { @standings[Int(clown)] }

pub fn Game.gap(self) -> Size {
  claim @standing(:you).paces + result + @standing(:bobo).paces == wire_paces

  wire_paces - @standings[0].paces - @standings[1].paces
}

// Once the clowns have met, the show ends with the round, so that both have as many turns.
pub fn Game.is_last_turn(self) -> Bool { @is_last_turn_after(0) }

// Whether this turn will be the last once its clown has walked this much farther.
pub fn Game.is_last_turn_after(self, paces: Size) -> Bool {
  paces >= @gap() and @turn.clown != @opener
}

// The clowns have met, and only the rival's turn is left after this one.
pub fn Game.is_openers_last_turn(self) -> Bool { @gap() == 0 and @turn.clown == @opener }

// How far the bank of the clown whose turn it is lies behind the rival's.
pub fn Game.deficit(self) -> Int {
  @standing(@turn.clown.rival()).banked - @standing(@turn.clown).banked
}

// Returns none for a tie.
pub fn Game.leader(self) -> Clown? {
  claim every clown: Clown {
    (result == clown) == (@standing(clown).banked > @standing(clown.rival()).banked)
  }

  lead = @standing(:you).banked - @standing(:bobo).banked
  if lead > 0 { :you } else if lead < 0 { :bobo } else { none }
}

pub type Landing = held | fell

pub fn Game.roll(edit self, roll: [Face]) -> Landing {
  require not @is_over, @turn.hand.is_empty(), 0 < roll.size == @turn.dice_left

  claim (result == :fell) == (old @turn).stance().falls(roll)
  claim @standings == old @standings

  // The dice wait for their jobs. After a fall they go to the rival, and the unbanked applause goes
  // to nobody.
  claim @turn == match result {
    :held => Turn { ..old @turn, hand: roll }
    :fell => Turn { clown: (old @turn).clown.rival(), shaken_by: (old @turn).passed + roll }
  }

  // Only a fall ends the turn.
  claim match result {
    :held => self == Game { ..old self, turn: @turn }
    :fell => @follows_turn_of(old self) and @is_over == (old self).is_last_turn()
  }

  if not @turn.stance().falls(roll) {
    @turn.hand = roll
    return :held
  }

  @turn.passed.extend(roll)
  @end_turn()
  :fell
}

pub fn Game.play(edit self, move: Move) -> Feat {
  require not @turn.hand.is_empty(), @turn.dice_left > 0

  // A move is accepted just when it holds, and it's paid by the same rules for either clown.
  spec before = old @turn
  claim succeeds == move.holds(before.hand, before.lean, before.wobble(before.dice_left))
  claim if succeeds {
    result.is_earned_by(move, before.lean, before.wobble(before.dice_left))
  }

  // The lean is carried on to a roll of one die fewer.
  claim if succeeds {
    @turn.lean == result.lean and @turn.dice_left == before.dice_left - 1
  }

  // The clown walks as far as the step, or up to the rival, who stays put.
  claim if succeeds { @gap() == max((old self).gap() - move.step, 0) }
  claim @standing(before.clown.rival()) == (old self).standing(before.clown.rival())

  // Each die in hand is assigned once or passed, and can't be used again.
  claim if succeeds {
    @turn.hand.is_empty() and every face: Int {
      showing(before.hand, face)
        == move.assigns(face) + showing(@turn.passed, face) - showing(before.passed, face)
    }
  }

  claim @turn.clown == before.clown and @turn.shaken_by == before.shaken_by
  claim if succeeds { @turn.unbanked == before.unbanked + result.applause }
  claim every clown: Clown { @standing(clown).banked == (old self).standing(clown).banked }
  claim if fails { identical(self, old self) }

  // A move ends nothing, but it may make this turn the last.
  claim self == Game { ..old self, turn: @turn, standings: @standings }
  claim if succeeds { @is_last_turn() == (old self).is_last_turn_after(move.step) }

  feat = @turn.stance().attempt(@turn.hand, move)
  paces = min(move.step, @gap())  // Clowns who have met step on the spot.
  @standings[Int(@turn.clown)].paces += paces
  @turn.hand.clear()
  @turn.dice_left -= 1
  @turn.lean = feat.lean
  @turn.unbanked += feat.applause
  @turn.passed.extend(feat.leftovers)
  feat
}

pub fn Game.bank(edit self) {
  require not @is_over, @turn.hand.is_empty(), @turn.dice_left < max_dice

  claim @standing((old @turn).clown).banked
    == (old self).standing((old @turn).clown).banked + (old @turn).unbanked
  claim @standing(@turn.clown) == (old self).standing(@turn.clown)
  claim @turn == Turn { clown: (old @turn).clown.rival(), shaken_by: (old @turn).passed }
  claim @gap() == (old self).gap()
  claim @follows_turn_of(old self) and @is_over == (old self).is_last_turn()

  @standings[Int(@turn.clown)].banked += @turn.unbanked
  @end_turn()
}

fn Game.end_turn(edit self) {
  proved require not @is_over

  if @is_last_turn() { @is_over = true } else if @turn.clown != @opener { @round += 1 }

  @turn = Turn { clown: @turn.clown.rival(), shaken_by: @turn.passed }
}
