// The ringmaster's notes on the player's slips.
import ./dice
import ./slips { Slip }
import ./turn_search { pip_worth }
import ./wording { dice_count, one_decimal, percentage_points }

// How many of the slips that cost applause are told.
const costliest_told = 3

// The applause that the slip gave away. It's none for one that's about winning.
fn cost_in_tenths(slip: Slip) -> Size? {
  if slip.harm is :applause(tenths) { tenths } else { none }
}

fn situation(slip: Slip) -> Text {
  turn = slip.turn
  rolled = if turn.hand.is_empty() {
    dice_count(turn.dice_left)
  } else {
    "[{dice.spaced(turn.hand)}]"
  }

  "  Round {slip.round}: {rolled}, lean {turn.lean}, wobble {turn.stance().wobble},"
    + " {turn.unbanked} unbanked."
}

// Two lines: what would have been better, and what the slip cost.
pub fn lesson(slip: Slip) -> Text {
  verdict = match slip.harm {
    :lower_chance(parts) => "That cut your chance of winning by {percentage_points(parts)}."
    :sure_win_lost => "That gave up a sure win."
    :sure_loss => "That was heading for a sure loss."
    :applause(tenths) if slip.chosen is :assign(_) => "That cost {one_decimal(tenths)} applause on average, counting {pip_worth} for each pip passed."
    :applause(tenths) => "That cost {one_decimal(tenths)} applause on average."
  }

  "  You chose {slip.chosen.spell()}. Better was {slip.better.spell()}.\n  {verdict}"
}

fn totals(made: [Slip]) -> Text {
  var moves = 0, banking = 0, rolling = 0
  for slip in made {
    tenths = cost_in_tenths(slip) else continue
    match slip.chosen {
      :assign(_) => moves += tenths
      :bank => banking += tenths
      :roll => rolling += tenths
    }
  }

  "Applause given away: {one_decimal(moves)} by moves, {one_decimal(banking)} by banking,"
    + " {one_decimal(rolling)} by rolling."
}

// Every slip that's about winning is told, and the costliest of the others. Of equal costs, the
// earlier comes first.
fn is_told(made: [Slip], at: Size) -> Bool {
  tenths = cost_in_tenths(made[at]) else return true
  earlier = made[..at].count(other => cost_in_tenths(other) is some(more) and more >= tenths)
  later = made[at + 1..].count(other => cost_in_tenths(other) is some(more) and more > tenths)
  earlier + later < costliest_told
}

// `judged` has an entry for each of the player's choices, in order, which is none if it was no
// slip.
pub fn report(judged: [Slip?]) -> Text {
  made = judged.filter_map(slip => slip)
  var text = "The ringmaster's notes: {made.size.with_noun("slip", "slips")}"
    + " in {judged.size.with_noun("choice", "choices")}."
  if made.any(slip => cost_in_tenths(slip) is not none) { text.add("\n{totals(made)}") }

  for at, slip in made {
    if is_told(made, at) { text.add("\n\n{situation(slip)}\n{lesson(slip)}") }
  }

  text
}
