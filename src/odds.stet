// The exact chance of falling on a roll.
import ./balance { Stance }

pub const max_dice = 5
pub type DiceCount = Int where 0 <= it <= max_dice

// A fraction from 0 to 1.
pub data Chance { numerator: Size, denominator: Size }
  where 0 < denominator, numerator <= denominator

pub fn Chance.is_above(self, other: Chance) -> Bool {
  @numerator * other.denominator > other.numerator * @denominator
}

Chance is Shown {
  fn text(self) -> Text {
    if @denominator == 1 { "{@numerator}" } else { "{@numerator}/{@denominator}" }
  }
}

// Goes through every way that `count` more dice can land, one die at a time, and counts those in
// which the pips, with the `so_far` of the dice before them, come to less than the pull.
spec fn falling_rolls(pull: Int, so_far: Int, count: Int) -> Int {
  claim result >= 0 and (result == 0) == (so_far + max(count, 0) >= pull)

  if count <= 0 { return Int(so_far < pull) }
  falling_rolls(pull, so_far + 1, count - 1)
    + falling_rolls(pull, so_far + 2, count - 1)
    + falling_rolls(pull, so_far + 3, count - 1)
    + falling_rolls(pull, so_far + 4, count - 1)
    + falling_rolls(pull, so_far + 5, count - 1)
    + falling_rolls(pull, so_far + 6, count - 1)
}

spec fn all_rolls(count: Int) -> Int {
  if count <= 0 { 1 } else { 6 * all_rolls(count - 1) }
}

// This is the share of all rolls of `count` dice that come to less than the pull.
pub spec fn Chance.is_of_falling(self, pull: Int, count: Int) -> Bool {
  @numerator * all_rolls(count) == falling_rolls(pull, 0, count) * @denominator
}

pub table roll_count(count: DiceCount) -> Size {
  0 => 1
  1 => 6
  2 => 36
  3 => 216
  4 => 1296
  5 => 7776
}

// The ways that a roll of `count` dice, and all the turn's later rolls, can land.
pub table ways(count: DiceCount) -> Size {
  0 => 1
  1 => 6
  2 => 6 * 36
  3 => 6 * 36 * 216
  4 => 6 * 36 * 216 * 1296
  5 => 6 * 36 * 216 * 1296 * 7776
}

fn count_falls(pull: Int, so_far: Int, count: DiceCount) -> Size {
  claim result == falling_rolls(pull, so_far, count)
  claim result <= roll_count(count)

  if count == 0 { return Int(so_far < pull) }
  var falls = 0
  for face in 1..=6 { falls += count_falls(pull, so_far + face, count - 1) }
  falls
}

// Returns the chance in lowest terms.
pub fn chance_of_falling(stance: Stance, count: DiceCount) -> Chance {
  claim result.is_of_falling(stance.lean + stance.wobble, count)

  // A roll is called safe just when even all ones would hold.
  claim (result.numerator == 0) == (count >= stance.lean + stance.wobble)

  falls = count_falls(stance.pull(), 0, count)
  rolls = roll_count(count)
  common = falls.gcd(rolls)
  Chance { numerator: falls / common, denominator: rolls / common }
}
