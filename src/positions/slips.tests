// Checks which choices are slips, and what they cost, against the model of those rules.
import random
import ../balance { Move }
import ../dice { Face }
import ../game { Game }
import ../model { ways }
import ../possible
import ../slip_model { Marker, Scene }
import ../slips { Choice, Slip }
import ./drawn { draw_close_finish, draw_dice, draw_ending, draw_openers_finish }
import ./staged { perform, scene_of, stroll, widen_lead }

// Checks how the hint and these choices are judged, and returns the slips among them.
fn check_choices(edit marker: Marker, show: Game, choices: [Choice]) -> List<Slip> {
  better = slips.hint(show)
  if not choices.has(better) { expect slips.judge(show, better) is none }

  var found = List<Slip>()
  for chosen in choices {
    slip = slips.judge(show, chosen)
    expect slip == marker.harm(scene_of(show), chosen, better).map(harm => {
      Slip { round: show.round, turn: show.turn, chosen, better, harm }
    })

    if slip is some(made) { found.push(made) }
  }

  found
}

// Checks both answers to "Roll or bank?", and then up to three moves with the dice that come next.
fn check_slips(edit rng: random.Rng, take show: Game) -> List<Slip> {
  var marker = Marker()
  found = if show.turn.dice_left == 5 {
    []
  } else {
    check_choices(edit marker, show, [:roll, :bank])
  }

  hand = draw_dice(edit rng, show.turn.dice_left)
  if show.roll(hand) == :fell { return found }

  var moves = possible.safe_moves(show.turn.stance(), hand).map(((move, _)) => Choice.assign(move))
  rng.shuffle(edit moves)
  found + check_choices(edit marker, show, moves.first_items(3))
}

fn kinds_of(found: [Slip]) -> Set<Text> {
  Set.of(found.map(slip => {
    chosen = if slip.chosen is :assign(_) { "move" } else { slip.chosen.spell() }
    match slip.harm {
      :lower_chance(_) => "{chosen}: chance"
      :sure_win_lost => "{chosen}: sure win"
      :sure_loss => "{chosen}: sure loss"
      :applause(_) => "{chosen}: applause"
    }
  }))
}

test "far from the meeting, a choice costs what the model says" (seed: Int) {
  var rng = random.new(seed)
  for dice_left in 1..=3 {
    _ = check_slips(edit rng, draw_ending(edit rng, :you, 30, dice_left, opens: rng.below(2) == 0))
  }
}

test "far from the meeting, a choice with four dice or five costs what the model says" {
  var rng = random.new(each(1..=4))
  _ = check_slips(edit rng, draw_ending(edit rng, :you, 30, each(4, 5), opens: rng.below(2) == 0))
}

test "near the meeting and after it, the first rule that fits decides a slip" (seed: Int) {
  var rng = random.new(seed)
  for gap in [0, rng.between(1, 3), rng.between(4, 7)] {
    opens = gap > 0 and rng.below(4) == 0
    _ = check_slips(edit rng, draw_ending(edit rng, :you, gap, rng.between(1, 3), opens))
  }
}

test "near the meeting, the first rule that fits decides a slip with four dice or five" {
  (gap, dice_left) = (each(0..=6), each(4, 5))
  var rng = random.new(10 * gap + dice_left)
  _ = check_slips(edit rng, draw_ending(edit rng, :you, gap, dice_left))
}

test "no slip costs more than the hint brings without a roll that could force a meeting" (
  seed: Int,
) {
  var rng = random.new(seed)
  for gap in 1..=12 {
    show = draw_ending(edit rng, :you, gap, rng.between(1, 3), opens: rng.below(2) == 0)
    var marker = Marker()
    for slip in check_slips(edit rng, show) {
      :applause(tenths) = slip.harm else continue
      scene = Scene { ..scene_of(show), hand: slip.turn.hand.map(die => Int(die)) }
      hinted = scene.after(slip.better)
      if hinted.gap > 6 { continue }

      // This is what the hint is worth if the turn stops there.
      stopping = ways * (hinted.turn.unbanked + 4 * (hinted.passed.sum() - scene.passed.sum()))
      expect ways * (2 * tenths - 1) <= 20 * (stopping - marker.worth(scene, slip.chosen))
    }
  }
}

test "a hint doesn't count on a roll that's worth just as much as banking" {
  (step, harm): (Face, slips.Harm?) = each((5, some(slips.Harm.applause(220))), (4, none))
  var show = Game.new(:you)
  stroll(edit show, 20)
  widen_lead(edit show, 4, [])
  perform(edit show, 6, [2])
  perform(edit show, 6)
  perform(edit show, step)

  // The hint leaves 44 unbanked, or 42. The last die would lose that on a 1, and earn 44 in all on
  // its other faces.
  _ = show.roll([6, 5])
  expect slips.hint(show) == :assign(Move { step: 5 })
  expect slips.judge(show, :assign(Move { step: 6, flail: [5] }))?.harm == harm
}

test "an opener who has met slips just when it lowers its chance of winning" {
  set_time_limit(120s)
  var rng = random.new(1)
  found = [1, 1, 1, 2, 2, 2, 2, 2, 3, 3].flat_map(dice_left => {
    check_slips(edit rng, draw_openers_finish(edit rng, :you, dice_left))
  })

  expect kinds_of(found) == Set.of(["move: chance", "roll: chance", "bank: chance"])
}

// Banking can't head for a sure loss, and rolling can't give up a sure win before the meeting.
test "the clown who goes second makes each of the ten kinds of slip" {
  set_time_limit(120s)
  var rng = random.new(1), found = List<Slip>()
  for at in 0..60 {
    found.append(check_slips(edit rng, draw_ending(edit rng, :you, at % 7, rng.between(1, 2))))

    var show = draw_close_finish(edit rng)
    for _ in 0..rng.between(2, 4) { perform(edit show, rng.between(1, 3)) }
    found.append(check_slips(edit rng, show))
  }

  // Those are all within six paces, where banking is no slip for applause.
  expect not kinds_of(found).has("bank: applause")
  for _ in 0..5 {
    found.append(check_slips(edit rng, draw_ending(edit rng, :you, 7, 2)))
  }

  expect kinds_of(found).size == 10
}
