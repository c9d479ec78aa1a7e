// Looks through every way that the rest of one turn could go, and finds what each choice is worth
// on average. It plays for applause, or to beat a deficit, and knows nothing of the gap or later
// turns.
import ./balance { Feat, Move, Stance }
import ./game { Turn }
import ./odds { DiceCount }
import ./possible { Prospect, prospects }
import ./win_chance { Points, max_points }

// What a passed pip is worth, in applause. In trials between computers, 4 and 5 beat both lower and
// higher values, and 4 gave the livelier show.
pub const pip_worth = 4.0

// The points with `count` dice still to roll are a multiple of this: the number of ways that the
// turn's earlier rolls can land. So averaging over any of those leaves no remainder.
spec fn grain(count: Int) -> Int {
  match count {
    0 => 7776 * 1296 * 216 * 36 * 6
    1 => 7776 * 1296 * 216 * 36
    2 => 7776 * 1296 * 216
    3 => 7776 * 1296
    4 => 7776
    else => 1
  }
}

// What a choice brings on average, with the best play after it.
pub data Worth { points: Points, applause: F64 }

// Fields are compared in order, so applause only decides between equal chances of winning.
pub Worth is Ordered

pub type Goal = most_applause | beat(deficit: Int)

// What it's worth to end the turn with this much new applause.
pub fn Goal.worth(self, applause: Size) -> Worth {
  points = match self {
    :beat(deficit) if applause > deficit => max_points
    :beat(deficit) if applause == deficit => max_points / 2
    :beat(_) | :most_applause => 0
  }

  Worth { points, applause: F64(applause) }
}

// One search, which remembers what it has worked out.
pub type Search {
  turn: Turn,
  goal: Goal,
  prospects: Map<(Int, Int), Frozen<List<Prospect>>> = Map(),
  worths: Map<(Int, Int, Int), Worth> = Map(),
}
  claim every key, worth in @worths { worth.points % grain(key.0) == 0 }
  claim every _, worth in @worths { 0 <= worth.points <= max_points }
  claim every key, rolls in @prospects {
    0 <= key.0 <= odds.max_dice and rolls.sum(roll => roll.orders) == odds.roll_count(key.0)
  }

pub fn Search.new(turn: Turn, goal: Goal) -> Search { Search { turn, goal } }

// The average over all rolls of `count` dice. Every caller has to prove that nothing is rounded
// off.
fn exact_average(total: Int, count: DiceCount) -> Int {
  proved require total % odds.roll_count(count) == 0

  total / odds.roll_count(count)
}

// What it's worth, on average, to roll `count` dice and play on as well as possible.
fn Search.rolling(edit self, count: DiceCount, lean: Size, unbanked: Size) -> Worth {
  claim result.points % grain(count) == 0 and 0 <= result.points <= max_points

  if @worths.get((count, lean, unbanked)) is some(known) { return known }

  stance = Stance { lean, wobble: @turn.wobble(count) }
  rolls = copy @prospects.get_or_insert_by((count, lean), () => Frozen.of(prospects(stance, count)))
  var total = Worth { points: 0, applause: 0.0 }
  for at, roll in rolls {
    invariant total.points % grain(count - 1) == 0
    invariant 0 <= total.points <= max_points * rolls[..at].sum(done => done.orders)

    var best = @goal.worth(0)  // This stands if no move holds.
    for next_lean, applause in roll.applause_by_lean {
      invariant best.points % grain(count - 1) == 0 and 0 <= best.points <= max_points

      best = max(best, @choosing(count - 1, next_lean, unbanked + applause))
    }

    total.points += roll.orders * best.points
    total.applause += F64(roll.orders) * best.applause
  }

  worth = Worth {
    points: exact_average(total.points, count),
    applause: total.applause / F64(odds.roll_count(count)),
  }

  @worths[(count, lean, unbanked)] = worth
  worth
}

// What it's worth to have the choice between banking and rolling `count` dice.
fn Search.choosing(edit self, count: DiceCount, lean: Size, unbanked: Size) -> Worth {
  claim result.points % grain(count) == 0 and 0 <= result.points <= max_points

  banking = @goal.worth(unbanked)
  if count == 0 { banking } else { max(banking, @rolling(count, lean, unbanked)) }
}

// What it's worth to have made a move with the dice in hand.
pub fn Search.after(edit self, feat: Feat) -> Worth {
  @choosing(@turn.dice_left - 1, feat.lean, @turn.unbanked + feat.applause)
}

// How much more it's worth to roll again than to bank.
pub fn gain_from_rolling(turn: Turn, goal: Goal) -> Worth uses nothing {
  require turn.dice_left > 0

  var search = Search(turn, goal)
  rolling = search.rolling(turn.dice_left, turn.lean, turn.unbanked)
  banking = goal.worth(turn.unbanked)
  Worth { points: rolling.points - banking.points, applause: rolling.applause - banking.applause }
}

pub fn should_roll(turn: Turn, goal: Goal) -> Bool uses nothing {
  gain_from_rolling(turn, goal) > Worth { points: 0, applause: 0.0 }
}

// What a turn is worth just after a move: the better of banking and rolling on for applause, and
// the wobble that it has passed.
pub fn applause_and_wobble(turn: Turn) -> F64 uses nothing {
  var search = Search(turn, :most_applause)
  applause = search.choosing(turn.dice_left, turn.lean, turn.unbanked).applause
  applause + pip_worth * F64(turn.passed.sum())
}

pub data Plan { move: Move, worth: Worth }

// Returns none if there are no moves.
pub fn best_plan(turn: Turn, goal: Goal, moves: [(Move, Feat)]) -> Plan? uses nothing {
  var search = Search(turn, goal)
  per_pip = match goal {
    :most_applause => pip_worth
    :beat(_) => 0.0  // The rival has no turn left to be shaken in.
  }

  plans = moves.map(((move, feat)) => {
    var worth = search.after(feat)
    worth.applause += per_pip * F64(feat.leftovers.sum())
    Plan { move, worth }
  })

  plans.max_by(plan => plan.worth)
}
