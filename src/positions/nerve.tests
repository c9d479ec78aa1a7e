// Checks a nervous Bobo's choices to roll or bank against the exact models.
import random
import ../game { Clown, Game }
import ../model
import ../nerve { dares_to_roll }
import ../opener_model { OpenerSolver }
import ../planner
import ./drawn { draw_ending, draw_openers_finish }
import ./staged { model_of, opener_of, perform, stroll, widen_lead }

type Purpose = winning | applause

// Checks Bobo's choice at the nerves on each side of its chance of falling, and at both ends.
// Returns what the roll would be for, if it's one that could fall and that Bobo makes at full
// nerve.
fn check_nerve(show: Game) -> Purpose? {
  exact = model_of(show)
  var solver = OpenerSolver()
  is_to_win = show.gap() == 0
    and if show.turn.clown == show.opener {
      solver.rolling(opener_of(show)).0 > solver.banking(opener_of(show)).0
    } else {
      exact.points_gained() > 0
    }

  count = exact.wobbles.size
  falls = model.tallies[count]
    .map((roll, times) => if roll.sum() < exact.lean + exact.wobbles[0] { times } else { 0 })
    .sum()
  percent = 100 * falls / 6.pow(count)
  rolls = planner.should_roll(show)
  for nerve in Set.of([0, percent, min(percent + 1, 100), 100]) {
    is_allowed = 100 * falls <= nerve * 6.pow(count)
    expect dares_to_roll(show, nerve) == (rolls and (is_to_win or is_allowed))
  }

  if not rolls or falls == 0 { return none }
  if is_to_win { :winning } else { :applause }
}

test "before the meeting, Bobo banks rather than roll at a chance above its nerve" (seed: Int) {
  var rng = random.new(seed)
  for gap in [rng.between(1, 6), 30] {
    _ = check_nerve(draw_ending(edit rng, :bobo, gap, rng.between(1, 3), opens: rng.below(2) == 0))
  }
}

test "after the meeting, Bobo makes a roll that raises its chance of winning, at any nerve" {
  set_time_limit(120s)
  opens = each(false, true)
  var rng = random.new(1)
  purposes = [1, 1, 1, 1, 2, 2, 2, 2, 2, 3].filter_map(dice_left => {
    check_nerve(
      if opens {
        draw_openers_finish(edit rng, :bobo, dice_left)
      } else {
        draw_ending(edit rng, :bobo, gap: 0, dice_left)
      }
    )
  })

  expect purposes.has(:winning)
}

test "in a show that's already won or lost, a roll is for applause, so nerve can stop it" {
  (opener, leader) = (each(Clown.all), each(Clown.all))
  var show = Game.new(opener)
  if leader != opener { stroll(edit show, 1) }
  for _ in 0..12 { widen_lead(edit show, 6, [6, 6]) }
  while show.gap() > 12 or show.turn.clown != :bobo { stroll(edit show, 1) }
  perform(edit show, 6, [3])
  for _ in 0..2 { perform(edit show, 3) }
  expect show.gap() == 0 and check_nerve(show) == :applause
}

test "a chance of just the nerve is allowed" {
  var show = Game.new(:bobo)
  perform(edit show, 1, [4])
  for _ in 0..3 { perform(edit show, 1) }

  // The last die falls on a 1, 2 or 3.
  expect dares_to_roll(show, 50) and not dares_to_roll(show, 49)
}
