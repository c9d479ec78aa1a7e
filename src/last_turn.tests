// Draws the ends of shows, and checks the play and the review against a model that counts every
// roll exactly. The model knows only the printed rules, and calls none of the game's code.
import random
import ./balance { Move }
import ./dice { Face }
import ./game { Clown, Game }
import ./planner
import ./review { Gamble }

// The ways that rolls of three dice, two and one can land. The model looks no further than that.
const ways = 216 * 36 * 6

// Points and applause, each added up over all the ways. A win is 2 points, and a tie is 1.
type Score = (Int, Int)

// A turn that ends the show. It has a wobble for each roll that's left.
data Model { deficit: Int, wobbles: List<Int>, lean: Int, unbanked: Int }

fn Model.banking(self) -> Score {
  (ways * ((@unbanked - @deficit).sign() + 1), ways * @unbanked)
}

// Returns the step of each move that holds, and where the move leads.
fn Model.moves(self, roll: [Int]) -> List<(Int, Model)> {
  var moves = List<(Int, Model)>()
  for jobs in 0..4.pow(roll.size) {
    var pips = [0, 0, 0, 0], steps = 0  // by job: step, lean, flail and pass
    for at, die in roll {
      job = jobs / 4.pow(at) % 4
      pips[job] += die
      if job == 0 { steps += 1 }
    }

    lean = @lean + pips[1]
    spare = pips[0] + pips[2] - lean - @wobbles[0]
    if steps != 1 or spare < 0 { continue }
    unbanked = @unbanked + lean * pips[0] * if spare == 0 { 2 } else { 1 }
    moves.push_unique(
      (pips[0], Model { deficit: @deficit, wobbles: @wobbles[1..], lean, unbanked })
    )
  }

  moves
}

fn Model.rolling(self) -> Score {
  rolls = 6.pow(@wobbles.size)
  fall = Model { ..self, unbanked: 0 }.banking()
  var points = 0, applause = 0
  for number in 0..rolls {
    roll = List.filled_by(@wobbles.size, die => number / 6.pow(die) % 6 + 1)
    best = @moves(roll).map(((_, next)) => next.best()).max() else fall
    points += best.0
    applause += best.1
  }

  (points / rolls, applause / rolls)
}

fn Model.best(self) -> Score {
  if @wobbles.is_empty() { @banking() } else { max(@banking(), @rolling()) }
}

fn model_of(show: Game) -> Model {
  turn = show.turn
  Model {
    deficit: show.standing(turn.clown.rival()).banked - show.standing(turn.clown).banked,
    wobbles: List.filled_by(turn.dice_left, later => turn.wobble(turn.dice_left - later)),
    lean: turn.lean,
    unbanked: turn.unbanked,
  }
}

// Rolls the dice for this move, and sixes to flail with, and plays it.
fn Game.perform(edit self, step: Face, lean: List<Face> = [], passed: List<Face> = []) {
  flail: List<Face> = List.filled(@turn.dice_left - 1 - lean.size - passed.size, 6)
  _ = @roll([step] + lean + flail + passed)
  _ = @play(Move { step, lean, flail })
}

// Plays a round in which only the opener earns anything.
fn Game.widen_lead(edit self, step: Face, lean: List<Face>) {
  @perform(step, lean)
  @bank()
  @perform(1)
  @bank()
}

// Returns a turn of the clown who goes second, with a choice to roll `dice_left` dice.
fn draw_ending(edit rng: random.Rng, clown: Clown, gap: Int, dice_left: Int) -> Game {
  var show = Game.new(clown.rival())
  for _ in Clown.all {
    show.perform(rng.between(1, 6), [rng.between(1, 6)])
    show.bank()
  }

  for _ in 0..rng.below(9) { show.widen_lead(rng.between(1, 6), [rng.between(1, 6)]) }

  steps: List<Face> = List.filled_by(5 - dice_left, _ => rng.between(3, 6))
  while show.gap() - steps.sum() - gap > 6 { show.widen_lead(5, []) }
  passed: List<Face> = List.filled_by(rng.below(5), _ => rng.between(1, 3))
  show.perform(show.gap() - steps.sum() - gap, [], passed)
  show.bank()

  show.perform(steps[0], [rng.between(1, 6)])
  for step in steps[1..] { show.perform(step) }
  show
}

test "a move that ends the show gives up no chance of winning" (seed: Int) {
  var rng = random.new(seed)
  for gap in 0..=6 {
    var show = draw_ending(edit rng, Clown.all[rng.below(2)], gap, dice_left: rng.between(2, 3))
    hand: List<Face> = List.filled_by(show.turn.dice_left, _ => rng.between(1, 6))
    if show.roll(hand) == :fell { continue }

    moves = model_of(show).moves(hand)
    endings = moves.filter(((step, _)) => step >= gap)
    best = endings.map(((_, next)) => next.best()).max() else continue
    _ = show.play(planner.choose_move(show))
    if show.gap() == 0 { expect model_of(show).best() == best }

    // Given the choice, the clowns meet unless that's a sure loss.
    expect (show.gap() == 0) == (endings == moves or best.0 > 0)
  }
}

test "the choice to roll or bank on the last turn gives up no chance of winning" (seed: Int) {
  var rng = random.new(seed)
  for clown in Clown.all {
    show = draw_ending(edit rng, clown, gap: 0, dice_left: rng.between(1, 2))
    model = model_of(show)
    chosen = if planner.should_roll(show) { model.rolling() } else { model.banking() }
    expect chosen == model.best()
  }
}

// What a roll does to the chance of winning, from worst to best.
type Effect = risks_a_win | risks_a_tie | nothing | improves

// A gamble, and what the model makes of it. The lower its rank, the worse it is.
data Judged { gamble: Gamble, effect: Effect, rank: (Int, Int) }

fn judge(show: Game) -> Judged? {
  gamble = try review.gamble(show, :held)
  model = model_of(show)
  (rolling, banking) = (model.rolling().0, model.banking().0)
  effect: Effect = if show.gap() > 0 or rolling == banking {
    :nothing
  } else if rolling > banking {
    :improves
  } else if banking == ways {
    :risks_a_tie
  } else {
    :risks_a_win
  }

  ahead = Model { ..model, deficit: -1 }  // Even a fall wins, so this plays for applause alone.
  Judged { gamble, effect, rank: (Int(effect), ahead.rolling().1 - ahead.banking().1) }
}

// The lines that the review has for the worst of these gambles.
fn worst_story(gambles: [Gamble]) -> Text {
  review.report(gambles).lines().last_items(3).join("\n")
}

test "the review praises only a better chance of winning, and blames the worse gamble" (seed: Int) {
  var rng = random.new(seed), drawn = List<Judged>()
  for _ in 0..40 {
    show = draw_ending(edit rng, :you, gap: [0, 0, 9][rng.below(3)], dice_left: rng.between(1, 2))
    judged = judge(show) else continue
    story = worst_story([judged.gamble])
    expect story.contains(match judged.effect {
      :risks_a_win => "would have won"
      :risks_a_tie => "would have tied"
      :nothing => "average"
      :improves => "right to try"
    })

    drawn.push(judged)
  }

  // Neighbors in rank are the hardest to tell apart.
  drawn.sort_by(judged => judged.rank)
  for at in 1..drawn.size {
    if drawn[at - 1].rank == drawn[at].rank { continue }
    (worse, better) = (drawn[at - 1].gamble, drawn[at].gamble)
    expect worst_story([better, worse]) == worst_story([worse])
    expect worst_story([worse, better]) == worst_story([worse])
  }
}
