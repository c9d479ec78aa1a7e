// The words that the player reads during a show.
import ./balance { Feat, Move, Refusal }
import ./commands
import ./dice { Face }
import ./game { Clown, Game, Turn }
import ./odds { Chance }
import ./wording { chance, dice_count }

pub const rules = """
  You and Bobo walk toward each other on one wire. When you have met, the show
  ends with that round, and the clown with more applause in the bank wins.

  A turn starts with five dice. Type which of them do what:
    step    Exactly one die. It walks you on, and counts toward your balance.
    lean    Any dice. They add to your lean, which lasts the whole turn.
    flail   Any dice. They count toward your balance, for this roll only.
  For example: step 6 lean 4 1 flail 2      or just: s6 l41 f2

  Your balance (step + flail) has to be at least the pull (lean + wobble).
  You earn lean x step, and double if the balance is exactly the pull: a GASP!
  The dice that you leave are your rival's next wobble. They are dealt over
  that turn's five rolls, biggest first.

  Then bank your applause, or roll again with one die fewer. If a roll adds up
  to less than the pull, you fall, and lose the applause you haven't banked.

  Commands: roll (r), bank (b), hint (h), help (?), quit (q).
  """

// Returns "You roll" or "Bobo rolls".
fn does(clown: Clown, verb: Str) -> Text {
  match clown {
    :you => "You {verb}"
    :bobo => "Bobo {verb}s"
  }
}

fn whose(clown: Clown) -> Str {
  match clown {
    :you => "your"
    :bobo => "Bobo's"
  }
}

pub fn score(show: Game) -> Text {
  "You {show.standing(:you).banked}, Bobo {show.standing(:bobo).banked}"
}

pub fn turn_heading(show: Game) -> Text {
  turn = show.turn
  gap = if show.gap() == 0 {
    "nose to nose"
  } else {
    "{show.gap().with_noun("pace", "paces")} apart"
  }

  wobble = if turn.shaken_by.is_empty() {
    "The wire is still."
  } else {
    "The wire shakes! Wobble, roll by roll: {dice.spaced(game.deal(turn.shaken_by))}."
  }

  "\n=== Round {show.round}, {whose(turn.clown)} turn | {score(show)} | {gap} ===\n{wobble}"
}

pub fn last_turn(show: Game) -> Text {
  clown = show.turn.clown
  needed = show.deficit() + 1
  if needed <= 0 { return "The last turn of the show, and it's a lap of honor!" }
  "The last turn of the show! {does(clown, "need")} to bank {needed} to win."
}

pub const meeting = "Honk! The clowns meet, nose to nose. This round is the last."

pub fn rolled(turn: Turn, roll: [Face]) -> Text {
  stance = turn.stance()
  "{does(turn.clown, "roll")} [{dice.spaced(roll)}] against a pull of {stance.pull()}"
    + " (lean {stance.lean} + wobble {stance.wobble})."
}

fn passing(clown: Clown, passed: [Face]) -> Text {
  "[{dice.spaced(dice.biggest_first(passed))}] to {whose(clown.rival())} wobble"
}

// `turn` is as it was before the move.
pub fn performed(turn: Turn, move: Move, feat: Feat) -> Text {
  margin = "Balance {move.step + move.flail.sum()}, pull {feat.lean + turn.stance().wobble}."
  sum = "Lean {feat.lean} x step {move.step}"
  var text = "  {turn.clown.title}: {commands.spell(move)}"
  if not feat.leftovers.is_empty() { text.add(", and {passing(turn.clown, feat.leftovers)}") }
  if feat.is_gasp {
    text + ".\n  {margin} GASP! {sum} x 2 = {feat.applause} applause."
  } else {
    text + ".\n  {margin} {sum} = {feat.applause} applause."
  }
}

pub fn fell(turn: Turn, roll: [Face]) -> Text {
  loss = if turn.unbanked == 0 { "no" } else { "{turn.unbanked} unbanked" }
  "Only {roll.sum()}! {does(turn.clown, "fall")}, and {loss} applause is lost."
    + "\nThe wire twangs, and sends {passing(turn.clown, roll)}."
}

pub fn banked(turn: Turn) -> Text {
  prefix = if turn.dice_left == 0 { "No dice are left. " } else { "" }
  "{prefix}{does(turn.clown, "bank")} {turn.unbanked} applause."
}

pub fn bobo_decides(turn: Turn, falling: Chance, will_roll: Bool) -> Text {
  decision = if not will_roll {
    "Not for me."
  } else if 4 * falling.numerator > falling.denominator {
    "Hold my nose!"
  } else {
    "Here goes."
  }

  "Bobo: \"With {dice_count(turn.dice_left)}, my chance of falling is {chance(falling)}. {decision}\""
}

pub const ask_for_move = "Your move? (step, lean and flail, or hint)"

pub fn ask_to_roll(turn: Turn, falling: Chance) -> Text {
  "You have {turn.unbanked} unbanked. Next comes a pull of {turn.stance().pull()},"
    + " with {dice_count(turn.dice_left)}.\nYour chance of falling is {chance(falling)}. Roll or bank?"
}

// Its example is a move that holds, with the smallest die leaning if that's possible.
pub fn move_reminder(turn: Turn) -> Text {
  var example = Move { step: turn.hand[0], flail: turn.hand[1..] }
  if example.flail.last() is some(smallest)
      and turn.hand.sum() - smallest >= turn.stance().pull() + smallest {
    example.lean.push(smallest)
    _ = example.flail.pop()
  }

  "Give jobs to [{dice.spaced(turn.hand)}], in a line like: {commands.spell(example)}"
}

pub const choice_reminder = "Type roll or bank."

pub fn hint(advice: Str) -> Text { "The ringmaster whispers: {advice}" }

pub fn refused(turn: Turn, refusal: Refusal) -> Text {
  match refusal {
    :not_rolled => "Your dice are [{dice.spaced(turn.hand)}], and each can have just one job."
    :topples(balance, pull) =>
      "A balance of {balance} won't hold a pull of {pull}. Flail more, or lean less."
  }
}

pub fn ending(show: Game) -> Text {
  if not show.is_over { return "\n=== You climb down early | {score(show)} ===" }
  verdict = match show.leader() {
    some(clown) => "{does(clown, "win")}!"
    none => "It's a tie!"
  }

  "\n=== The curtain falls | {score(show)} | {verdict} ==="
}
