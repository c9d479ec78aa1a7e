// Draws the ends of shows, and checks the play and the review against the exact model.
import random
import ./balance { Move }
import ./dice { Face }
import ./game { Clown, Game }
import ./model { Effect, Model, Solver, ways }
import ./opener_model { Opener, OpenerSolver, all_points }
import ./planner
import ./positions/drawn { draw_close_finish, draw_dice, draw_ending, draw_openers_finish }
import ./positions/staged { model_of, opener_of, perform, quick_turn, scene_of, stroll, widen_lead }
import ./possible
import ./review { Gamble }
import ./ruling { Ruling }
import ./slip_model { Marker, Scene }
import ./slips { Choice, Slip }

// Rolls the dice that come next, and checks the move that Bobo or a hint would make with them.
fn check_move(edit rng: random.Rng, take show: Game) {
  gap = show.gap()
  hand = draw_dice(edit rng, show.turn.dice_left)
  if show.roll(hand) == :fell { return }

  var solver = Solver()
  moves = model_of(show).moves(hand)
  endings = moves.filter(((step, _)) => step >= gap)
  best = endings.map(((_, next)) => solver.best(next)).max() else return
  is_sure = solver.has_sure_win(model_of(show), gap, hand)
  _ = show.play(planner.choose_move(show))
  if show.gap() == 0 { expect solver.best(model_of(show)) == best }

  // Given the choice, the clowns meet unless that's a sure loss, or gives up a sure win.
  expect (show.gap() == 0)
    == if is_sure { best.0 == 2 * ways } else { endings == moves or best.0 > 0 }
}

test "a move that ends the show gives up no chance of winning" (seed: Int) {
  var rng = random.new(seed)
  for gap in 0..=6 {
    check_move(
      edit rng,
      draw_ending(edit rng, Clown.all[rng.below(2)], gap, dice_left: rng.between(2, 3)),
    )
  }
}

test "a move of four dice that ends the show gives up no chance of winning" (seed: Int) {
  var rng = random.new(seed)
  for gap in [0, rng.between(1, 6)] {
    check_move(edit rng, draw_ending(edit rng, Clown.all[rng.below(2)], gap, dice_left: 4))
  }
}

test "a move of five dice that ends the show gives up no chance of winning" (seed: Int) {
  var rng = random.new(seed)
  for gap in [0, rng.between(1, 6)] {
    check_move(edit rng, draw_ending(edit rng, Clown.all[rng.below(2)], gap, dice_left: 5))
  }
}

// Otherwise, the tests with that many dice would say little about playing to win.
test "with four dice or five, many drawn endings could still be won or lost" {
  dice_left = each(4, 5)
  var rng = random.new(1), open = 0
  for _ in 0..12 {
    exact = model_of(draw_ending(edit rng, :bobo, gap: 0, dice_left))
    var solver = Solver()
    best = exact.moves([5, 4, 3, 3, 2][..dice_left]).map(((_, next)) => solver.best(next).0).max()
    if best is some(points) and 0 < points < 2 * ways { open += 1 }
  }

  expect open >= 6
}

test "the choice to roll or bank on the last turn gives up no chance of winning" (seed: Int) {
  var rng = random.new(seed)
  for clown in Clown.all {
    show = draw_ending(edit rng, clown, gap: 0, dice_left: rng.between(1, 2))
    exact = model_of(show)
    chosen = if planner.should_roll(show) { exact.rolling() } else { exact.banking() }
    expect chosen == exact.best()
  }
}

test "a sure win is banked, however much applause a roll of four dice would add" {
  var show = Game.new(:you)
  stroll(edit show, 24)
  quick_turn(edit show, 6, [1])
  perform(edit show, 2, [5])
  expect model_of(show).effect() == :risks_a_win and model_of(show).gain() > 0
  expect not planner.should_roll(show)
}

test "the search finds a roll's exact chance of winning, with up to four dice" (seed: Int) {
  var rng = random.new(seed)
  for dice_left in 1..=4 {
    show = draw_ending(edit rng, Clown.all[rng.below(2)], gap: 0, dice_left)
    exact = model_of(show)
    var solver = Solver()
    (rolling, banking) = (solver.rolling(exact), exact.banking())
    expect planner.should_roll(show) == (rolling > banking)

    // The search also counts the ways that a turn's first roll can land.
    gain = planner.gain_from_rolling(show.turn, :beat(exact.deficit))
    expect gain.winning == 7776 * (rolling.0 - banking.0)
    expect (gain.applause - F64(rolling.1 - banking.1) / F64(ways)).abs() < 1e-9
  }
}

// Plays the turn out, and checks each choice and move that Bobo or a hint would make. It rolls on
// even where they would bank.
fn check_openers_finish(edit rng: random.Rng, dice_left: Int) {
  var show = draw_openers_finish(edit rng, Clown.all[rng.below(2)], dice_left)
  var solver = OpenerSolver()
  while show.turn.dice_left > 0 {
    expect planner.should_roll(show) == solver.should_roll(opener_of(show))
    hand = draw_dice(edit rng, show.turn.dice_left)
    if show.roll(hand) == :fell { return }

    best = solver.best_with(opener_of(show), hand)
    _ = show.play(planner.choose_move(show))
    expect solver.best(opener_of(show)) == best
  }
}

test "an opener who has met gives up no chance of winning, and then no applause" (seed: Int) {
  var rng = random.new(seed)
  check_openers_finish(edit rng, dice_left: rng.between(2, 3))
}

test "nor does one who meets with its first move" {
  set_time_limit(120s)
  var rng = random.new(each(1..=6))
  check_openers_finish(edit rng, dice_left: 4)
}

// Otherwise, those tests would say little about playing to win.
test "many of the drawn openers could still win or lose" {
  set_time_limit(120s)
  var rng = random.new(1), open = 0
  for _ in 0..20 {
    var solver = OpenerSolver()
    points = solver.best(opener_of(draw_openers_finish(edit rng, :bobo, dice_left: 2))).0
    if all_points / 100 < points < all_points - all_points / 100 { open += 1 }
  }

  expect open >= 8
}

test "an opener who has met banks, if rolling changes neither its chance nor its applause" {
  var show = Game.new(:bobo)
  stroll(edit show, 23)
  quick_turn(edit show, 6, [1])
  for _ in 0..4 { perform(edit show, 6) }
  expect show.gap() == 0 and not planner.should_roll(show)
}

// Rolls for an opener who is about to meet, and checks the move that Bobo or a hint would make.
// Returns whether it met.
fn check_openers_meeting(edit rng: random.Rng, dice_left: Int) -> Bool {
  gap = rng.between(1, 6)
  var show = draw_openers_finish(edit rng, Clown.all[rng.below(2)], dice_left, gap)
  hand = draw_dice(edit rng, dice_left)
  if show.roll(hand) == :fell { return false }

  start = opener_of(show)
  _ = show.play(planner.choose_move(show))
  if show.gap() > 0 { return false }

  var solver = OpenerSolver()
  expect solver.best(opener_of(show)) == solver.best_with(start, hand, gap)
  true
}

test "an opener's move that meets has the best chance of those, and then the most applause" (
  seed: Int,
) {
  var rng = random.new(seed)
  for dice_left in [1, 2, 2, 3] { _ = check_openers_meeting(edit rng, dice_left) }
}

test "that's so with four dice, too" {
  set_time_limit(120s)
  var rng = random.new(each(1..=8))
  while not check_openers_meeting(edit rng, dice_left: 4) {}
}

test "an opener only meets with no way to get ahead if every move would" (seed: Int) {
  var rng = random.new(seed)
  for dice_left in [2, 2, 2, 2, 3, 3, 3, 4] {
    gap = rng.between(1, 6)
    var show = draw_ending(edit rng, Clown.all[rng.below(2)], gap, dice_left, opens: true)
    hand = draw_dice(edit rng, dice_left)
    if show.roll(hand) == :fell { continue }

    var solver = Solver()
    hopeful =
      model_of(show).moves(hand).filter(((step, next)) => step < gap or solver.can_get_ahead(next))
    _ = show.play(planner.choose_move(show))
    expect (show.gap() > 0 or hopeful.any(((step, _)) => step >= gap)) == not hopeful.is_empty()
  }
}

test "an opener meets with a move that can only tie, if that's its best chance" {
  var show = Game.new(:bobo)
  stroll(edit show, 17)
  for _ in 0..3 { widen_lead(edit show, 5, [5]) }
  widen_lead(edit show, 5, [])
  stroll(edit show, 1)
  perform(edit show, 5, [3])
  for _ in 0..2 { perform(edit show, 5) }

  // Bobo is 75 behind. With the 6 it could reach 81, which you're sure to overtake. With the 4 it
  // could reach 75, and the 6 that it passes could make you fall.
  _ = show.roll([6, 4])
  expect show.gap() == 3 and planner.choose_move(show) == Move { step: 4 }
}

test "nobody rolls who could only fall, or meet and lose, and other rolls go by applause" (
  seed: Int,
) {
  var rng = random.new(seed)
  for gap in 1..=7 {
    for dice_left in [1, 2, rng.between(3, 4)] {
      show = draw_ending(edit rng, Clown.all[rng.below(2)], gap, dice_left)
      exact = model_of(show)
      if exact.effect_in(gap) == :only_loses {
        expect not planner.should_roll(show)
      } else if exact.gain() != 0 {
        expect planner.should_roll(show) == (exact.gain() > 0)
      }
    }
  }
}

data Judged { gamble: Gamble, ruling: Ruling }

fn judge(show: Game) -> Judged? {
  gamble = try review.gamble(show, :held)
  var solver = OpenerSolver()
  ruling = Ruling.on(edit solver, opener_of(show), show.gap(), opens: show.opener == :you)
  Judged { gamble, ruling }
}

// The lines that the review has for the worst of these gambles.
fn worst_story(gambles: [Gamble]) -> Text {
  review.report(gambles).lines().last_items(3).join("\n")
}

fn check_verdicts(take drawn: List<Judged>) {
  for judged in drawn {
    expect judged.ruling.deserves(worst_story([judged.gamble]).lines()[2])
  }

  // Neighbors in rank are the hardest to tell apart.
  drawn.sort_by(judged => judged.ruling.rank())
  for at in 1..drawn.size {
    if drawn[at - 1].ruling.rank() == drawn[at].ruling.rank() { continue }
    (worse, better) = (drawn[at - 1].gamble, drawn[at].gamble)
    expect worst_story([better, worse]) == worst_story([worse])
    expect worst_story([worse, better]) == worst_story([worse])
  }
}

test "the review praises only a better chance of winning, and blames the worse gamble" (seed: Int) {
  set_time_limit(120s)
  var rng = random.new(seed)
  shows = List.filled_by(80, _ => {
    gap = [0, 0, 9, rng.between(1, 6)][rng.below(4)]
    draw_ending(edit rng, :you, gap, dice_left: rng.between(1, 2), opens: rng.below(3) == 0)
  })

  check_verdicts(shows.filter_map(judge))
}

test "an opener who has met gets each of its five verdicts, and they rank in order" {
  set_time_limit(300s)
  var rng = random.new(each(1, 2))
  shows = List.filled_by(60, at => draw_openers_finish(edit rng, :you, [1, 1, 1, 2, 2, 3][at % 6]))
  drawn = shows.filter_map(judge)
  expect Set.of(drawn.map(judged => judged.ruling.effect))
    == Set.of([Effect.risks_a_win, :lowers, :nothing, :is_best_hope, :raises])
  check_verdicts(drawn)
}

fn verdict_on(show: Game) -> Text {
  worst_story([review.gamble(show, :held) else panic("the roll risks nothing")])
}

test "an opener wasn't right to try for a lead that the rival is sure to overtake" {
  // You can reach 68. On a still wire, Bobo is sure to add 16 to its 48 or 54.
  (lean, words): (List<Face>, Str) = each(([4, 4], "right to try"), ([5, 4], "average"))
  var show = Game.new(:you)
  stroll(edit show, 23)
  quick_turn(edit show, 6, lean)
  perform(edit show, 6, [4])
  for _ in 0..3 { perform(edit show, 1) }
  expect verdict_on(show).contains(words)
}

test "an opener who is level wasn't right to try, when banking had the better chance" {
  var show = Game.new(:you)
  stroll(edit show, 1)
  quick_turn(edit show, 6, [4, 4])
  stroll(edit show, 21)
  perform(edit show, 3, [], [5, 5, 5, 5])
  quick_turn(edit show, 3, [], [5])

  // Under nine sixes Bobo often earns nothing, so banking's chance is 6.8%, and rolling's is 4.1%.
  perform(edit show, 6, [1], [6, 6, 6])
  for spare in [3, 2, 1] { perform(edit show, 6, [], List.filled(spare, 6)) }
  expect show.gap() == 0 and show.turn.unbanked == show.deficit()
  expect verdict_on(show).contains("cut your chance of winning by 2.7 percentage points")
}

// Plays the rest of the turn as Bobo would, and every die that's still to come shows 1.
fn Game.finish_with_ones(edit self, nerve: planner.Nerve) {
  loop {
    if not @turn.hand.is_empty() { _ = @play(planner.choose_move(self)) }
    if @turn.dice_left == 0 or not planner.dares_to_roll(self, nerve) { break }
    if @roll(List.filled(@turn.dice_left, 1)) == :fell { return }
  }

  @bank()
}

test "a shorter step is taken when it's the only sure win" {
  var show = Game.new(:you)
  quick_turn(edit show, 6, [5])
  stroll(edit show, 23)
  quick_turn(edit show, 1, [], [2])

  // Bobo is 30 behind. The 5 would meet, for 20. A 4 earns 32, and then a safe roll has to meet.
  _ = show.roll([5, 4, 2, 2, 2])
  expect show.play(planner.choose_move(show)).applause == 32
  show.finish_with_ones(nerve: each(0, 100))
  expect show.is_over and show.leader() == :bobo
}

// Returns the start of a turn of Bobo's on a still wire. It goes second, and leads by 6.
fn bobo_just_ahead(gap: Int) -> Game {
  var show = Game.new(:you)
  stroll(edit show, 1)
  quick_turn(edit show, 6, [1])
  stroll(edit show, 20)
  widen_lead(edit show, 6, [])
  quick_turn(edit show, 11 - gap)
  show
}

test "a sure win that's several safe rolls away isn't given up for applause" {
  var show = bobo_just_ahead(gap: each(7..=10))
  _ = show.roll([6, 6, 5, 3, 2])
  show.finish_with_ones(nerve: each(0, 100))
  expect show.is_over and show.leader() == :bobo
}

test "a safe roll that wins the show is made, even if it earns nothing" {
  var show = bobo_just_ahead(gap: 5)
  for _ in 0..4 { perform(edit show, 1) }
  expect planner.should_roll(show) and planner.dares_to_roll(show, nerve: 0)
}

// If the next roll brings a sure win, this plays the turn out as Bobo would, with poor dice.
fn check_sure_win(edit rng: random.Rng, take show: Game) {
  var solver = Solver()
  loop {
    hand: List<Face> = List.filled_by(show.turn.dice_left, _ => rng.between(1, rng.between(1, 6)))
    if not solver.has_sure_win(model_of(show), show.gap(), hand) { return }

    expect show.roll(hand) == :held
    _ = show.play(planner.choose_move(show))
    expect solver.is_sure_win(model_of(show), show.gap())
    if show.turn.dice_left == 0 { break }

    // With no nerve at all, Bobo may stop sooner, but only once it has won.
    if not planner.dares_to_roll(show, nerve: 0) {
      expect show.gap() == 0 and show.turn.unbanked > show.deficit()
    }

    if not planner.should_roll(show) { break }
  }

  show.bank()
  expect show.is_over and show.leader() == show.opener.rival()
}

test "a sure win is never given up, by a move or by a choice to roll or bank" (seed: Int) {
  var rng = random.new(seed)
  for rolls_made in 0..5 {
    var show = draw_close_finish(edit rng)
    for _ in 0..rolls_made { perform(edit show, 1) }
    check_sure_win(edit rng, show)
  }
}

test "a 16% risk of losing a won show is worse than a 3% one, whatever their applause" {
  var show = Game.new(:bobo)
  stroll(edit show, 24)
  quick_turn(edit show, 6, [1], [6, 6, 6])
  perform(edit show, 6, [2])
  perform(edit show, 6)
  rash = review.gamble(show, :held) else panic("the roll risks nothing")
  perform(edit show, 6, [1])
  slight = review.gamble(show, :held) else panic("the roll risks nothing")
  expect rash.gain > slight.gain and worst_story([slight]).contains("(about 3%)")
  expect worst_story([rash, slight]).contains("(about 16%)")
}

test "applause and wobble decide whether an opener meets, and how it does with five dice" (
  seed: Int,
) {
  var rng = random.new(seed)
  for dice_left in [2, 3, rng.between(4, 5)] {
    var show =
      draw_ending(edit rng, Clown.all[rng.below(2)], rng.between(1, 6), dice_left, opens: true)
    hand = draw_dice(edit rng, dice_left)
    if show.roll(hand) == :fell { continue }

    scene = scene_of(show)
    var solver = Solver(), marker = Marker()
    moves = possible.safe_moves(show.turn.stance(), hand).map(((move, _)) => Choice.assign(move))
    hopeful =
      moves.filter(move => not scene.meets(move) or solver.can_get_ahead(scene.after(move).turn))
    allowed = if hopeful.is_empty() { moves } else { hopeful }
    most = allowed.map(move => marker.worth(scene, move)).max()
    best = allowed.filter(move => marker.worth(scene, move) == most)

    chosen = slips.hint(show)
    expect if scene.meets(chosen) and dice_left <= 4 {
      best.any(move => scene.meets(move))
    } else {
      best.has(chosen)
    }
  }
}

// Checks how the hint and these choices are judged, and returns the slips among them.
fn check_choices(edit marker: Marker, show: Game, choices: [Choice]) -> List<Slip> {
  better = slips.hint(show)
  if not choices.has(better) { expect slips.judge(show, better) is none }

  var found = List<Slip>()
  for chosen in choices {
    slip = slips.judge(show, chosen)
    expect slip == marker.harm(scene_of(show), chosen, better).map(harm => {
      Slip { round: show.round, turn: show.turn, chosen, better, harm }
    })

    if slip is some(made) { found.push(made) }
  }

  found
}

// Checks both answers to "Roll or bank?", and then up to three moves with the dice that come next.
fn check_slips(edit rng: random.Rng, take show: Game) -> List<Slip> {
  var marker = Marker()
  found = if show.turn.dice_left == 5 {
    []
  } else {
    check_choices(edit marker, show, [:roll, :bank])
  }

  hand = draw_dice(edit rng, show.turn.dice_left)
  if show.roll(hand) == :fell { return found }

  var moves = possible.safe_moves(show.turn.stance(), hand).map(((move, _)) => Choice.assign(move))
  rng.shuffle(edit moves)
  found + check_choices(edit marker, show, moves.first_items(3))
}

test "far from the meeting, a choice costs what the model says" (seed: Int) {
  var rng = random.new(seed)
  for dice_left in 1..=3 {
    _ = check_slips(edit rng, draw_ending(edit rng, :you, 30, dice_left, opens: rng.below(2) == 0))
  }
}

test "so does one with four dice or five" {
  var rng = random.new(each(1..=4))
  _ = check_slips(edit rng, draw_ending(edit rng, :you, 30, each(4, 5), opens: rng.below(2) == 0))
}

test "near the meeting and after it, the first rule that fits decides a slip" (seed: Int) {
  var rng = random.new(seed)
  for gap in [0, rng.between(1, 3), rng.between(4, 7)] {
    opens = gap > 0 and rng.below(4) == 0
    _ = check_slips(edit rng, draw_ending(edit rng, :you, gap, rng.between(1, 3), opens))
  }
}

test "that's so with four dice or five, too" {
  (gap, dice_left) = (each(0..=6), each(4, 5))
  var rng = random.new(10 * gap + dice_left)
  _ = check_slips(edit rng, draw_ending(edit rng, :you, gap, dice_left))
}

test "no slip costs more than the hint brings without a roll that could force a meeting" (
  seed: Int,
) {
  var rng = random.new(seed)
  for gap in 1..=12 {
    show = draw_ending(edit rng, :you, gap, rng.between(1, 3), opens: rng.below(2) == 0)
    var marker = Marker()
    for slip in check_slips(edit rng, show) {
      :applause(tenths) = slip.harm else continue
      scene = Scene { ..scene_of(show), hand: slip.turn.hand.map(die => Int(die)) }
      hinted = scene.after(slip.better)
      if hinted.gap > 6 { continue }

      // This is what the hint is worth if the turn stops there.
      stopping = ways * (hinted.turn.unbanked + 4 * (hinted.passed.sum() - scene.passed.sum()))
      expect ways * (2 * tenths - 1) <= 20 * (stopping - marker.worth(scene, slip.chosen))
    }
  }
}

test "a hint doesn't count on a roll that's worth just as much as banking" {
  (step, harm): (Face, slips.Harm?) = each((5, some(slips.Harm.applause(220))), (4, none))
  var show = Game.new(:you)
  stroll(edit show, 20)
  widen_lead(edit show, 4, [])
  perform(edit show, 6, [2])
  perform(edit show, 6)
  perform(edit show, step)

  // The hint leaves 44 unbanked, or 42. The last die would lose that on a 1, and earn 44 in all on
  // its other faces.
  _ = show.roll([6, 5])
  expect slips.hint(show) == :assign(Move { step: 5 })
  expect slips.judge(show, :assign(Move { step: 6, flail: [5] }))?.harm == harm
}

test "an opener who has met slips just when it lowers its chance of winning" {
  set_time_limit(120s)
  var rng = random.new(1)
  found = [1, 1, 1, 2, 2, 2, 2, 2, 3, 3].flat_map(dice_left => {
    check_slips(edit rng, draw_openers_finish(edit rng, :you, dice_left))
  })

  expect kinds_of(found) == Set.of(["move: chance", "roll: chance", "bank: chance"])
}

fn kinds_of(found: [Slip]) -> Set<Text> {
  Set.of(found.map(slip => {
    chosen = if slip.chosen is :assign(_) { "move" } else { slip.chosen.spell() }
    match slip.harm {
      :lower_chance(_) => "{chosen}: chance"
      :sure_win_lost => "{chosen}: sure win"
      :sure_loss => "{chosen}: sure loss"
      :applause(_) => "{chosen}: applause"
    }
  }))
}

// Banking can't head for a sure loss, and rolling can't give up a sure win before the meeting.
test "the clown who goes second makes each of the ten kinds of slip" {
  set_time_limit(120s)
  var rng = random.new(1), found = List<Slip>()
  for at in 0..60 {
    found.append(check_slips(edit rng, draw_ending(edit rng, :you, at % 7, rng.between(1, 2))))

    var show = draw_close_finish(edit rng)
    for _ in 0..rng.between(2, 4) { perform(edit show, rng.between(1, 3)) }
    found.append(check_slips(edit rng, show))
  }

  // Those are all within six paces, where banking is no slip for applause.
  expect not kinds_of(found).has("bank: applause")
  for _ in 0..5 {
    found.append(check_slips(edit rng, draw_ending(edit rng, :you, 7, 2)))
  }

  expect kinds_of(found).size == 10
}

type Purpose = winning | applause

// Checks Bobo's choice at the nerves on each side of its chance of falling, and at both ends.
// Returns what the roll would be for, if it's one that could fall and that Bobo makes at full
// nerve.
fn check_nerve(show: Game) -> Purpose? {
  exact = model_of(show)
  var solver = OpenerSolver()
  is_to_win = show.gap() == 0
    and if show.turn.clown == show.opener {
      solver.rolling(opener_of(show)).0 > solver.banking(opener_of(show)).0
    } else {
      exact.points_gained() > 0
    }

  count = exact.wobbles.size
  falls = model.tallies[count]
    .map((roll, times) => if roll.sum() < exact.lean + exact.wobbles[0] { times } else { 0 })
    .sum()
  percent = 100 * falls / 6.pow(count)
  rolls = planner.should_roll(show)
  for nerve in Set.of([0, percent, min(percent + 1, 100), 100]) {
    is_allowed = 100 * falls <= nerve * 6.pow(count)
    expect planner.dares_to_roll(show, nerve) == (rolls and (is_to_win or is_allowed))
  }

  if not rolls or falls == 0 { return none }
  if is_to_win { :winning } else { :applause }
}

test "before the meeting, Bobo banks rather than roll at a chance above its nerve" (seed: Int) {
  var rng = random.new(seed)
  for gap in [rng.between(1, 6), 30] {
    _ = check_nerve(draw_ending(edit rng, :bobo, gap, rng.between(1, 3), opens: rng.below(2) == 0))
  }
}

test "after it, Bobo makes a roll that raises its chance of winning, whatever its nerve" {
  set_time_limit(120s)
  opens = each(false, true)
  var rng = random.new(1)
  purposes = [1, 1, 1, 1, 2, 2, 2, 2, 2, 3].filter_map(dice_left => {
    check_nerve(
      if opens {
        draw_openers_finish(edit rng, :bobo, dice_left)
      } else {
        draw_ending(edit rng, :bobo, gap: 0, dice_left)
      }
    )
  })

  expect purposes.has(:winning)
}

test "in a show that's already won or lost, a roll is for applause, so nerve can stop it" {
  (opener, leader) = (each(Clown.all), each(Clown.all))
  var show = Game.new(opener)
  if leader != opener { stroll(edit show, 1) }
  for _ in 0..12 { widen_lead(edit show, 6, [6, 6]) }
  while show.gap() > 12 or show.turn.clown != :bobo { stroll(edit show, 1) }
  perform(edit show, 6, [3])
  for _ in 0..2 { perform(edit show, 3) }
  expect show.gap() == 0 and check_nerve(show) == :applause
}

test "a chance of just the nerve is allowed" {
  var show = Game.new(:bobo)
  perform(edit show, 1, [4])
  for _ in 0..3 { perform(edit show, 1) }

  // The last die falls on a 1, 2 or 3.
  expect planner.dares_to_roll(show, 50) and not planner.dares_to_roll(show, 49)
}
