// What the models make of a gamble, and the verdict that it deserves.
import ./model { Effect, ways }
import ./opener_model { Opener, OpenerSolver, all_points }
import ./printout { numbers }

pub data Ruling {
  effect: Effect,
  points: i128,  // what the roll adds to the chance of winning once the clowns have met
  gain: Int,     // the applause that it gains over banking, added up over all the model's ways
}

// Judges the next roll. The dice that have been passed only matter for a clown who `opens`.
pub fn Ruling.on(edit solver: OpenerSolver, now: Opener, gap: Int, opens: Bool) -> Ruling {
  gain = now.turn.gain()
  if not opens {
    points = if gap == 0 { now.turn.points_gained() } else { 0 }
    return Ruling {
      effect: now.turn.effect_in(gap),
      points: all_points / (2 * ways) * points,
      gain,
    }
  }

  if gap > 0 { return Ruling { effect: :nothing, points: 0, gain } }

  (rolling, banking) = (solver.rolling(now).0, solver.banking(now).0)
  Ruling { effect: openers_effect(rolling, banking), points: rolling - banking, gain }
}

fn openers_effect(rolling: i128, banking: i128) -> Effect {
  if rolling == banking { return :nothing }
  if banking == all_points { return :risks_a_win }
  if banking == 0 { return :is_best_hope }
  if rolling < banking { :lowers } else { :raises }
}

// The lower it is, the worse the gamble.
pub fn Ruling.rank(self) -> (Int, i128, Int) { (@effect.rank, @points, @gain) }

pub fn Ruling.deserves(self, verdict: Str) -> Bool {
  percent = F64(Int(@points.abs() * 1_000_000_000_000 / all_points)) / 1e10
  amount = if percent < 0.05 { "under 0.1" } else { percent.to_fixed(1) }
  change = "your chance of winning by {amount} percentage points."
  match @effect {
    :risks_a_win => verdict.contains("would have won")
    :risks_a_tie => verdict.contains("would have tied")
    :lowers => verdict == "  Choosing to roll cut {change}"
    :only_loses => verdict.contains("could only lose")
    :is_best_hope => verdict.contains("right to try")
    :raises => verdict == "  Choosing to roll raised {change}"
    :nothing =>
      stated_tenths(verdict) is some(tenths) and 2 * (tenths * ways - 10 * @gain).abs() <= ways
  }
}

// The gain that a verdict states, in tenths of applause.
fn stated_tenths(verdict: Str) -> Int? {
  if verdict.contains("about as well as banking") { return 0 }
  [whole, tenth] = numbers(verdict) else return none
  if verdict.contains("better than banking") { return 10 * whole + tenth }
  if verdict.contains("worse than banking") { return -(10 * whole + tenth) }
  none
}
