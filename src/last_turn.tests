// Draws the ends of shows, and checks the play and the review against the exact model.
import random
import ./balance { Move }
import ./dice { Face }
import ./game { Clown, Game }
import ./model { Effect, ways }
import ./opener_model { OpenerSolver }
import ./planner
import ./positions/drawn { draw_close_finish, draw_dice, draw_ending, draw_openers_finish }
import ./positions/staged { model_of, opener_of, perform, quick_turn, scene_of, stroll, widen_lead }
import ./possible
import ./review { Gamble }
import ./ruling { Ruling }
import ./slip_model { Marker, Scene }
import ./slips { Choice, Slip }

data Judged { gamble: Gamble, ruling: Ruling }

fn judge(show: Game) -> Judged? {
  gamble = try review.gamble(show, :held)
  var solver = OpenerSolver()
  ruling = Ruling.on(edit solver, opener_of(show), show.gap(), opens: show.opener == :you)
  Judged { gamble, ruling }
}

// The lines that the review has for the worst of these gambles.
fn worst_story(gambles: [Gamble]) -> Text {
  review.report(gambles).lines().last_items(3).join("\n")
}

fn check_verdicts(take drawn: List<Judged>) {
  for judged in drawn {
    expect judged.ruling.deserves(worst_story([judged.gamble]).lines()[2])
  }

  // Neighbors in rank are the hardest to tell apart.
  drawn.sort_by(judged => judged.ruling.rank())
  for at in 1..drawn.size {
    if drawn[at - 1].ruling.rank() == drawn[at].ruling.rank() { continue }
    (worse, better) = (drawn[at - 1].gamble, drawn[at].gamble)
    expect worst_story([better, worse]) == worst_story([worse])
    expect worst_story([worse, better]) == worst_story([worse])
  }
}

test "the review praises only a better chance of winning, and blames the worse gamble" (seed: Int) {
  set_time_limit(120s)
  var rng = random.new(seed)
  shows = List.filled_by(80, _ => {
    gap = [0, 0, 9, rng.between(1, 6)][rng.below(4)]
    draw_ending(edit rng, :you, gap, dice_left: rng.between(1, 2), opens: rng.below(3) == 0)
  })

  check_verdicts(shows.filter_map(judge))
}

test "an opener who has met gets each of its five verdicts, and they rank in order" {
  set_time_limit(300s)
  var rng = random.new(each(1, 2))
  shows = List.filled_by(60, at => draw_openers_finish(edit rng, :you, [1, 1, 1, 2, 2, 3][at % 6]))
  drawn = shows.filter_map(judge)
  expect Set.of(drawn.map(judged => judged.ruling.effect))
    == Set.of([Effect.risks_a_win, :lowers, :nothing, :is_best_hope, :raises])
  check_verdicts(drawn)
}

fn verdict_on(show: Game) -> Text {
  worst_story([review.gamble(show, :held) else panic("the roll risks nothing")])
}

test "an opener wasn't right to try for a lead that the rival is sure to overtake" {
  // You can reach 68. On a still wire, Bobo is sure to add 16 to its 48 or 54.
  (lean, words): (List<Face>, Str) = each(([4, 4], "right to try"), ([5, 4], "average"))
  var show = Game.new(:you)
  stroll(edit show, 23)
  quick_turn(edit show, 6, lean)
  perform(edit show, 6, [4])
  for _ in 0..3 { perform(edit show, 1) }
  expect verdict_on(show).contains(words)
}

test "an opener who is level wasn't right to try, when banking had the better chance" {
  var show = Game.new(:you)
  stroll(edit show, 1)
  quick_turn(edit show, 6, [4, 4])
  stroll(edit show, 21)
  perform(edit show, 3, [], [5, 5, 5, 5])
  quick_turn(edit show, 3, [], [5])

  // Under nine sixes Bobo often earns nothing, so banking's chance is 6.8%, and rolling's is 4.1%.
  perform(edit show, 6, [1], [6, 6, 6])
  for spare in [3, 2, 1] { perform(edit show, 6, [], List.filled(spare, 6)) }
  expect show.gap() == 0 and show.turn.unbanked == show.deficit()
  expect verdict_on(show).contains("cut your chance of winning by 2.7 percentage points")
}

test "a 16% risk of losing a won show is worse than a 3% one, whatever their applause" {
  var show = Game.new(:bobo)
  stroll(edit show, 24)
  quick_turn(edit show, 6, [1], [6, 6, 6])
  perform(edit show, 6, [2])
  perform(edit show, 6)
  rash = review.gamble(show, :held) else panic("the roll risks nothing")
  perform(edit show, 6, [1])
  slight = review.gamble(show, :held) else panic("the roll risks nothing")
  expect rash.gain > slight.gain and worst_story([slight]).contains("(about 3%)")
  expect worst_story([rash, slight]).contains("(about 16%)")
}

// Checks how the hint and these choices are judged, and returns the slips among them.
fn check_choices(edit marker: Marker, show: Game, choices: [Choice]) -> List<Slip> {
  better = slips.hint(show)
  if not choices.has(better) { expect slips.judge(show, better) is none }

  var found = List<Slip>()
  for chosen in choices {
    slip = slips.judge(show, chosen)
    expect slip == marker.harm(scene_of(show), chosen, better).map(harm => {
      Slip { round: show.round, turn: show.turn, chosen, better, harm }
    })

    if slip is some(made) { found.push(made) }
  }

  found
}

// Checks both answers to "Roll or bank?", and then up to three moves with the dice that come next.
fn check_slips(edit rng: random.Rng, take show: Game) -> List<Slip> {
  var marker = Marker()
  found = if show.turn.dice_left == 5 {
    []
  } else {
    check_choices(edit marker, show, [:roll, :bank])
  }

  hand = draw_dice(edit rng, show.turn.dice_left)
  if show.roll(hand) == :fell { return found }

  var moves = possible.safe_moves(show.turn.stance(), hand).map(((move, _)) => Choice.assign(move))
  rng.shuffle(edit moves)
  found + check_choices(edit marker, show, moves.first_items(3))
}

test "far from the meeting, a choice costs what the model says" (seed: Int) {
  var rng = random.new(seed)
  for dice_left in 1..=3 {
    _ = check_slips(edit rng, draw_ending(edit rng, :you, 30, dice_left, opens: rng.below(2) == 0))
  }
}

test "so does one with four dice or five" {
  var rng = random.new(each(1..=4))
  _ = check_slips(edit rng, draw_ending(edit rng, :you, 30, each(4, 5), opens: rng.below(2) == 0))
}

test "near the meeting and after it, the first rule that fits decides a slip" (seed: Int) {
  var rng = random.new(seed)
  for gap in [0, rng.between(1, 3), rng.between(4, 7)] {
    opens = gap > 0 and rng.below(4) == 0
    _ = check_slips(edit rng, draw_ending(edit rng, :you, gap, rng.between(1, 3), opens))
  }
}

test "that's so with four dice or five, too" {
  (gap, dice_left) = (each(0..=6), each(4, 5))
  var rng = random.new(10 * gap + dice_left)
  _ = check_slips(edit rng, draw_ending(edit rng, :you, gap, dice_left))
}

test "no slip costs more than the hint brings without a roll that could force a meeting" (
  seed: Int,
) {
  var rng = random.new(seed)
  for gap in 1..=12 {
    show = draw_ending(edit rng, :you, gap, rng.between(1, 3), opens: rng.below(2) == 0)
    var marker = Marker()
    for slip in check_slips(edit rng, show) {
      :applause(tenths) = slip.harm else continue
      scene = Scene { ..scene_of(show), hand: slip.turn.hand.map(die => Int(die)) }
      hinted = scene.after(slip.better)
      if hinted.gap > 6 { continue }

      // This is what the hint is worth if the turn stops there.
      stopping = ways * (hinted.turn.unbanked + 4 * (hinted.passed.sum() - scene.passed.sum()))
      expect ways * (2 * tenths - 1) <= 20 * (stopping - marker.worth(scene, slip.chosen))
    }
  }
}

test "a hint doesn't count on a roll that's worth just as much as banking" {
  (step, harm): (Face, slips.Harm?) = each((5, some(slips.Harm.applause(220))), (4, none))
  var show = Game.new(:you)
  stroll(edit show, 20)
  widen_lead(edit show, 4, [])
  perform(edit show, 6, [2])
  perform(edit show, 6)
  perform(edit show, step)

  // The hint leaves 44 unbanked, or 42. The last die would lose that on a 1, and earn 44 in all on
  // its other faces.
  _ = show.roll([6, 5])
  expect slips.hint(show) == :assign(Move { step: 5 })
  expect slips.judge(show, :assign(Move { step: 6, flail: [5] }))?.harm == harm
}

test "an opener who has met slips just when it lowers its chance of winning" {
  set_time_limit(120s)
  var rng = random.new(1)
  found = [1, 1, 1, 2, 2, 2, 2, 2, 3, 3].flat_map(dice_left => {
    check_slips(edit rng, draw_openers_finish(edit rng, :you, dice_left))
  })

  expect kinds_of(found) == Set.of(["move: chance", "roll: chance", "bank: chance"])
}

fn kinds_of(found: [Slip]) -> Set<Text> {
  Set.of(found.map(slip => {
    chosen = if slip.chosen is :assign(_) { "move" } else { slip.chosen.spell() }
    match slip.harm {
      :lower_chance(_) => "{chosen}: chance"
      :sure_win_lost => "{chosen}: sure win"
      :sure_loss => "{chosen}: sure loss"
      :applause(_) => "{chosen}: applause"
    }
  }))
}

// Banking can't head for a sure loss, and rolling can't give up a sure win before the meeting.
test "the clown who goes second makes each of the ten kinds of slip" {
  set_time_limit(120s)
  var rng = random.new(1), found = List<Slip>()
  for at in 0..60 {
    found.append(check_slips(edit rng, draw_ending(edit rng, :you, at % 7, rng.between(1, 2))))

    var show = draw_close_finish(edit rng)
    for _ in 0..rng.between(2, 4) { perform(edit show, rng.between(1, 3)) }
    found.append(check_slips(edit rng, show))
  }

  // Those are all within six paces, where banking is no slip for applause.
  expect not kinds_of(found).has("bank: applause")
  for _ in 0..5 {
    found.append(check_slips(edit rng, draw_ending(edit rng, :you, 7, 2)))
  }

  expect kinds_of(found).size == 10
}

type Purpose = winning | applause

// Checks Bobo's choice at the nerves on each side of its chance of falling, and at both ends.
// Returns what the roll would be for, if it's one that could fall and that Bobo makes at full
// nerve.
fn check_nerve(show: Game) -> Purpose? {
  exact = model_of(show)
  var solver = OpenerSolver()
  is_to_win = show.gap() == 0
    and if show.turn.clown == show.opener {
      solver.rolling(opener_of(show)).0 > solver.banking(opener_of(show)).0
    } else {
      exact.points_gained() > 0
    }

  count = exact.wobbles.size
  falls = model.tallies[count]
    .map((roll, times) => if roll.sum() < exact.lean + exact.wobbles[0] { times } else { 0 })
    .sum()
  percent = 100 * falls / 6.pow(count)
  rolls = planner.should_roll(show)
  for nerve in Set.of([0, percent, min(percent + 1, 100), 100]) {
    is_allowed = 100 * falls <= nerve * 6.pow(count)
    expect planner.dares_to_roll(show, nerve) == (rolls and (is_to_win or is_allowed))
  }

  if not rolls or falls == 0 { return none }
  if is_to_win { :winning } else { :applause }
}

test "before the meeting, Bobo banks rather than roll at a chance above its nerve" (seed: Int) {
  var rng = random.new(seed)
  for gap in [rng.between(1, 6), 30] {
    _ = check_nerve(draw_ending(edit rng, :bobo, gap, rng.between(1, 3), opens: rng.below(2) == 0))
  }
}

test "after it, Bobo makes a roll that raises its chance of winning, whatever its nerve" {
  set_time_limit(120s)
  opens = each(false, true)
  var rng = random.new(1)
  purposes = [1, 1, 1, 1, 2, 2, 2, 2, 2, 3].filter_map(dice_left => {
    check_nerve(
      if opens {
        draw_openers_finish(edit rng, :bobo, dice_left)
      } else {
        draw_ending(edit rng, :bobo, gap: 0, dice_left)
      }
    )
  })

  expect purposes.has(:winning)
}

test "in a show that's already won or lost, a roll is for applause, so nerve can stop it" {
  (opener, leader) = (each(Clown.all), each(Clown.all))
  var show = Game.new(opener)
  if leader != opener { stroll(edit show, 1) }
  for _ in 0..12 { widen_lead(edit show, 6, [6, 6]) }
  while show.gap() > 12 or show.turn.clown != :bobo { stroll(edit show, 1) }
  perform(edit show, 6, [3])
  for _ in 0..2 { perform(edit show, 3) }
  expect show.gap() == 0 and check_nerve(show) == :applause
}

test "a chance of just the nerve is allowed" {
  var show = Game.new(:bobo)
  perform(edit show, 1, [4])
  for _ in 0..3 { perform(edit show, 1) }

  // The last die falls on a 1, 2 or 3.
  expect planner.dares_to_roll(show, 50) and not planner.dares_to_roll(show, 49)
}
