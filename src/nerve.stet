// Bobo's nerve, which can make it bank where the planner would roll.
import ./game { Game }
import ./odds { Chance }
import ./planner { chances, should_roll }

// The highest chance of falling, in percent, that Bobo accepts for the sake of more applause.
pub type Nerve = Int where 0 <= it <= full_nerve
pub const full_nerve = 100

// Bobo's own choice to roll or bank. The hints and the judges use `should_roll`, which has no nerve
// to lose.
pub fn dares_to_roll(show: Game, nerve: Nerve) -> Bool uses nothing {
  // Within its nerve, Bobo does as a hint would. Above it, it only rolls for a better chance of
  // winning.
  spec risk = odds.chance_of_falling(show.turn.stance(), show.turn.dice_left)
  claim result
    == if 100 * risk.numerator <= nerve * risk.denominator {
      should_roll(show)
    } else {
      show.gap() == 0 and chances(show).rolling > chances(show).banking
    }

  // Nerve never makes Bobo roll, and at 100 it never stops it.
  claim if should_roll(show) returns steady {
    if result { steady }
  }

  claim if nerve == 100 { result == should_roll(show) }

  // Once the clowns have met, it costs Bobo no chance of winning.
  claim if show.gap() == 0 and chances(show) returns chance {
    if result { chance.rolling >= chance.banking } else { chance.banking >= chance.rolling }
  }

  falling = odds.chance_of_falling(show.turn.stance(), show.turn.dice_left)
  if not falling.is_above(Chance { numerator: nerve, denominator: 100 }) {
    return should_roll(show)
  }

  // Before the meeting, only a roll toward a sure win isn't for applause, and that one is safe.
  if show.gap() > 0 { return false }

  chance = chances(show)
  chance.rolling > chance.banking
}
