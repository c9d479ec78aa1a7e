// How numbers are put in words, in the show, the review and the notes.
import ./odds { Chance, DiceCount }
import ./win_chance { Parts, certain }

pub fn dice_count(count: DiceCount) -> Text { count.with_noun("die", "dice") }

// The exact fraction, with a rough percentage where that helps.
pub fn chance(exact: Chance) -> Text {
  if exact.denominator == 1 {
    return if exact.numerator == 0 { "0 (safe)" } else { "1 (certain)" }
  }

  percent = 100.0 * F64(exact.numerator) / F64(exact.denominator)
  if percent < 1.0 { return "{exact} (under 1%)" }
  if percent > 99.0 { return "{exact} (over 99%)" }
  "{exact} (about {percent.to_fixed(0)}%)"
}

pub fn one_decimal(tenths: Size) -> Text { "{tenths / 10}.{tenths % 10}" }

// The size of a change in the chance of winning.
pub fn percentage_points(change: Parts) -> Text {
  tenths = (1000 * change.abs() + certain / 2) / certain
  amount = if tenths == 0 { "under 0.1" } else { one_decimal(Size(tenths)) }
  "{amount} percentage points"
}
