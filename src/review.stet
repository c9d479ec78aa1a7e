// The closing review of the player's gambles.
import ./approach
import ./game { Game, Landing }
import ./odds { Chance }
import ./planner
import ./turn_search
import ./win_chance { Parts, certain }
import ./wording { one_decimal, percentage_points }

// What a roll meant for the result of the show. The lower its rank, the worse the choice. It's
// :applause until the clowns have met, or are about to.
table Stakes    | rank: Int {
  risks_a_win   | 0
  risks_a_tie   | 1
  worse_chance  | 1
  another_turn  | 2
  applause      | 3
  only_hope     | 4
  better_chance | 4
}

// A choice to roll again, with applause to lose and a chance of falling.
pub data Gamble {
  round: Size,
  dice: odds.DiceCount,
  pull: Size,
  unbanked: Size,
  falling: Chance,
  stakes: Stakes,
  winning: Parts = 0,  // once the clowns have met, what rolling adds to the chance of winning
  gain: F64,           // the applause that rolling gains over banking, on average
  landing: Landing,
} where not gain.is_nan()

// Returns the stakes of the next roll, and what it adds to the chance of winning.
fn stakes_of(show: Game) -> (Stakes, Parts) {
  // Once the clowns have met, a roll is blamed just when it lowers the chance of winning, and is
  // praised just when it raises it.
  claim if show.gap() == 0 {
    chances = planner.chances(show)
    result.1 == chances.rolling - chances.banking and match result.0 {
      :risks_a_win | :risks_a_tie | :worse_chance | :another_turn =>
        chances.rolling < chances.banking
      :applause => chances.rolling == chances.banking
      :only_hope | :better_chance => chances.rolling > chances.banking
    }
  } else {
    result.1 == 0
  }

  // What the verdict says that banking would have done is true.
  spec final_bank = show.standing(show.turn.clown).banked + show.turn.unbanked
  spec rivals_bank = show.standing(show.turn.clown.rival()).banked
  claim match result.0 {
    :risks_a_win =>
      show.gap() == 0 and final_bank > rivals_bank and planner.chances(show).banking == certain
    :risks_a_tie => show.is_last_turn() and final_bank == rivals_bank
    :another_turn => show.turn.clown != show.opener and show.gap() > 0 and final_bank < rivals_bank
    :only_hope if show.is_last_turn() => final_bank <= rivals_bank
    :only_hope => show.gap() == 0 and planner.chances(show).banking == 0
    :worse_chance | :better_chance => show.is_openers_last_turn()
    :applause => true
  }

  if show.gap() > 0 {
    return (if approach.rolling_only_loses(show) { :another_turn } else { :applause }, 0)
  }

  chances = planner.chances(show)
  winning = chances.rolling - chances.banking
  stakes: Stakes = if winning == 0 {
    :applause
  } else if winning > 0 {
    if show.is_last_turn() or chances.banking == 0 { :only_hope } else { :better_chance }
  } else if chances.banking == certain {
    :risks_a_win
  } else if show.is_last_turn() {
    :risks_a_tie
  } else {
    :worse_chance
  }

  (stakes, winning)
}

// `show` is the game as it was before the roll. Returns none if the roll risked nothing.
pub fn gamble(show: Game, landing: Landing) -> Gamble? {
  // It's a gamble just when there's applause to lose, and a roll of all ones would lose it.
  spec count = show.turn.dice_left
  spec pull = show.turn.lean + show.turn.wobble(count)
  claim (result is not none) == (show.turn.unbanked > 0 and count < pull)

  // It describes this roll, and holds this roll's exact chance of falling.
  claim if result is some(taken) {
    taken.round == show.round
      and taken.dice == count
      and taken.pull == pull
      and taken.unbanked == show.turn.unbanked
      and taken.landing == landing
      and (taken.stakes, taken.winning) == stakes_of(show)
      and taken.falling.is_of_falling(pull, count)
  }

  turn = show.turn
  falling = odds.chance_of_falling(turn.stance(), turn.dice_left)
  if turn.unbanked == 0 or falling.numerator == 0 { return none }

  (stakes, winning) = stakes_of(show)
  Gamble {
    round: show.round,
    dice: turn.dice_left,
    pull: turn.stance().pull(),
    unbanked: turn.unbanked,
    falling,
    stakes,
    winning,
    gain: turn_search.gain_from_rolling(turn, :most_applause).applause,
    landing,
  }
}

// The gamble that was likeliest to end in a fall. Of equals, it's the one with most to lose.
fn boldest(gambles: [Gamble]) -> Gamble {
  require not gambles.is_empty()
  claim gambles.has(result)
  claim every other in gambles {
    other.falling.numerator * result.falling.denominator
      <= result.falling.numerator * other.falling.denominator
  }

  claim every other in gambles {
    is_as_likely = other.falling.numerator * result.falling.denominator
      == result.falling.numerator * other.falling.denominator
    if is_as_likely { other.unbanked <= result.unbanked }
  }

  var best = gambles[0]
  for other in gambles {
    is_tied = not best.falling.is_above(other.falling)
    if other.falling.is_above(best.falling) or (is_tied and other.unbanked > best.unbanked) {
      best = other
    }
  }

  best
}

// The worst choice, however the dice then landed.
fn worst(gambles: [Gamble]) -> Gamble {
  require not gambles.is_empty()
  claim gambles.has(result)
  claim every other in gambles {
    result.stakes.rank <= other.stakes.rank
      and (if other.stakes.rank == result.stakes.rank { result.winning <= other.winning })
      and if other.stakes.rank == result.stakes.rank and other.winning == result.winning {
        result.gain <= other.gain
      }
  }

  gambles.min_by(other => (other.stakes.rank, other.winning, other.gain))
    else panic("there is a gamble")
}

fn Gamble.verdict(self) -> Text {
  tenths = (10.0 * @gain).round().to_int() else panic("a turn's applause is small")
  amount = "{one_decimal(tenths.abs())} applause"
  match @stakes {
    :risks_a_win => "Banking would have won you the show!"
    :risks_a_tie => "Banking would have tied the show, and the odds were against doing better."
    :worse_chance => "Choosing to roll cut your chance of winning by {percentage_points(@winning)}."
    :another_turn => "Banking would have given you another turn. Holding on could only lose."
    :only_hope => "Banking couldn't have won the show, so you were right to try."
    :better_chance =>
      "Choosing to roll raised your chance of winning by {percentage_points(@winning)}."
    :applause if tenths < 0 => "On average, that roll does {amount} worse than banking."
    :applause if tenths > 0 => "A sound bet: on average it does {amount} better than banking."
    :applause => "On average, that roll does about as well as banking."
  }
}

fn Gamble.story(self) -> Text {
  outcome = match @landing {
    :held => "You held on!"
    :fell => "You fell."
  }

  "  In round {@round} you risked {@unbanked} applause on {wording.dice_count(@dice)}"
    + " against a pull of {@pull}.\n"
    + "  Your chance of falling was {wording.chance(@falling)}. {outcome}\n  {@verdict()}"
}

pub fn report(gambles: [Gamble]) -> Text {
  // It tells of the boldest and the worst of all these gambles, and of no others.
  claim before Gamble.story(told) { told == boldest(gambles) or told == worst(gambles) }
  claim if not gambles.is_empty() {
    (any Gamble.story(told) returned _ { told == boldest(gambles) })
      and any Gamble.story(told) returned _ { told == worst(gambles) }
  }

  if gambles.is_empty() {
    return "You took no gambles. The safety inspector sends flowers."
  }

  falls = gambles.filter(taken => taken.landing == :fell)
  losses = if falls.is_empty() {
    "got away with it"
  } else {
    "lost {falls.sum(fall => fall.unbanked)} applause in {falls.size.with_noun("fall", "falls")}"
  }

  summary = "You took {gambles.size.with_noun("gamble", "gambles")}, and {losses}.\n\n"
  (bold, bad) = (boldest(gambles), worst(gambles))
  if bold == bad {
    return summary + "Your boldest gamble was also your worst:\n{bold.story()}"
  }

  summary + "Your boldest gamble:\n{bold.story()}\n\nYour worst gamble:\n{bad.story()}"
}
