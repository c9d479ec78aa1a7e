// Checks the review's verdicts, and how it ranks them, against the exact models.
import random
import ../dice { Face }
import ../game { Game }
import ../model { Effect }
import ../opener_model { OpenerSolver }
import ../review { Gamble }
import ../ruling { Ruling }
import ./drawn { draw_ending, draw_openers_finish }
import ./staged { opener_of, perform, quick_turn, stroll }

data Judged { gamble: Gamble, ruling: Ruling }

fn judged_gamble(show: Game) -> Judged? {
  gamble = try review.gamble(show, :held)
  var solver = OpenerSolver()
  ruling = Ruling.on(edit solver, opener_of(show), show.gap(), opens: show.opener == :you)
  Judged { gamble, ruling }
}

// The lines that the review has for the worst of these gambles.
fn worst_story(gambles: [Gamble]) -> Text {
  review.report(gambles).lines().last_items(3).join("\n")
}

fn story_of_roll(show: Game) -> Text {
  worst_story([review.gamble(show, :held) else panic("the roll risks nothing")])
}

fn check_verdicts(take drawn: List<Judged>) {
  for judged in drawn {
    expect judged.ruling.deserves(worst_story([judged.gamble]).lines()[2])
  }

  // Neighbors in rank are the hardest to tell apart.
  drawn.sort_by(judged => judged.ruling.rank())
  for at in 1..drawn.size {
    if drawn[at - 1].ruling.rank() == drawn[at].ruling.rank() { continue }
    (worse, better) = (drawn[at - 1].gamble, drawn[at].gamble)
    expect worst_story([better, worse]) == worst_story([worse])
    expect worst_story([worse, better]) == worst_story([worse])
  }
}

test "the review praises only a better chance of winning, and blames the worse gamble" (seed: Int) {
  set_time_limit(120s)
  var rng = random.new(seed)
  shows = List.filled_by(80, _ => {
    gap = [0, 0, 9, rng.between(1, 6)][rng.below(4)]
    draw_ending(edit rng, :you, gap, dice_left: rng.between(1, 2), opens: rng.below(3) == 0)
  })

  check_verdicts(shows.filter_map(judged_gamble))
}

test "an opener who has met gets each of its five verdicts, and they rank in order" {
  set_time_limit(300s)
  var rng = random.new(each(1, 2))
  shows = List.filled_by(60, at => draw_openers_finish(edit rng, :you, [1, 1, 1, 2, 2, 3][at % 6]))
  drawn = shows.filter_map(judged_gamble)
  expect Set.of(drawn.map(judged => judged.ruling.effect))
    == Set.of([Effect.risks_a_win, :lowers, :nothing, :is_best_hope, :raises])
  check_verdicts(drawn)
}

test "an opener wasn't right to try for a lead that the rival is sure to overtake" {
  // You can reach 68. On a still wire, Bobo is sure to add 16 to its 48 or 54.
  (lean, words): (List<Face>, Str) = each(([4, 4], "right to try"), ([5, 4], "average"))
  var show = Game.new(:you)
  stroll(edit show, 23)
  quick_turn(edit show, 6, lean)
  perform(edit show, 6, [4])
  for _ in 0..3 { perform(edit show, 1) }
  expect story_of_roll(show).contains(words)
}

test "an opener who is level wasn't right to try, when banking had the better chance" {
  var show = Game.new(:you)
  stroll(edit show, 1)
  quick_turn(edit show, 6, [4, 4])
  stroll(edit show, 21)
  perform(edit show, 3, [], [5, 5, 5, 5])
  quick_turn(edit show, 3, [], [5])

  // Under nine sixes Bobo often earns nothing, so banking's chance is 6.8%, and rolling's is 4.1%.
  perform(edit show, 6, [1], [6, 6, 6])
  for spare in [3, 2, 1] { perform(edit show, 6, [], List.filled(spare, 6)) }
  expect show.gap() == 0 and show.turn.unbanked == show.deficit()
  expect story_of_roll(show).contains("cut your chance of winning by 2.7 percentage points")
}

test "a 16% risk of losing a won show is worse than a 3% one, whatever their applause" {
  var show = Game.new(:bobo)
  stroll(edit show, 24)
  quick_turn(edit show, 6, [1], [6, 6, 6])
  perform(edit show, 6, [2])
  perform(edit show, 6)
  rash = review.gamble(show, :held) else panic("the roll risks nothing")
  perform(edit show, 6, [1])
  slight = review.gamble(show, :held) else panic("the roll risks nothing")
  expect rash.gain > slight.gain and worst_story([slight]).contains("(about 3%)")
  expect worst_story([rash, slight]).contains("(about 16%)")
}
