// The computer's play. It looks through every way that the rest of the turn could go, and takes the
// choice that's best on average. Its entry points use no port, so they can't reach the real dice.
import ./balance { Feat, Move, Stance }
import ./dice { Face }
import ./game { Game, Turn }
import ./odds { DiceCount }

// What a passed pip is worth, in applause. In trials between computers, 4 and 5 beat both lower and
// higher values, and 4 gave the livelier show.
const pip_worth = 4.0

// Far more than a turn's applause, so that applause only decides between equal chances of winning.
const win_worth = 1e12

pub type Goal = most_applause | beat(deficit: Int)

// What it's worth to end the turn with this much new applause.
fn Goal.worth(self, applause: Size) -> F64 {
  prize = match self {
    :beat(deficit) if applause > deficit => win_worth
    :beat(deficit) if applause == deficit => win_worth / 2.0
    :beat(_) | :most_applause => 0.0
  }

  prize + F64(applause)
}

pub fn goal(show: Game) -> Goal {
  if not show.is_last_turn() { return :most_applause }
  clown = show.turn.clown
  :beat(show.standing(clown.rival()).banked - show.standing(clown).banked)
}

// Returns every move that holds, with what it achieves.
fn safe_moves(stance: Stance, roll: [Face]) -> List<(Move, Feat)> {
  var safe = List<(Move, Feat)>()
  for step_at, step in roll {
    if roll[..step_at].has(step) { continue }  // An equal die has been tried already.

    var moves: List<Move> = [Move { step }]
    for at, die in roll {
      if at == step_at { continue }
      moves = moves.flat_map(move => with_each_job(move, die))
    }

    for move in take moves {
      feat = stance.attempt(roll, move) catch _ { continue }
      safe.push((move, feat))
    }
  }

  safe
}

fn with_each_job(move: Move, die: Face) -> List<Move> {
  [move, Move { ..move, lean: move.lean + [die] }, Move { ..move, flail: move.flail + [die] }]
}

// Returns each different roll of `count` dice, and how many orders it can land in.
fn distinct_rolls(count: DiceCount) -> Map<List<Face>, Int> {
  var rolls = Map<List<Face>, Int>()
  rolls[[]] = 1
  for _ in 0..count {
    var longer = Map<List<Face>, Int>()
    for roll, orders in rolls {
      for face in 1..=6 {
        longer.get_or_insert(dice.biggest_first(copy roll + [face]), 0) += orders
      }
    }

    rolls = longer
  }

  rolls
}

// A roll that might come, and the most applause that it can earn at each lean that it allows.
data Prospect { orders: Int, applause_by_lean: Map<Int, Int> }

fn prospects(stance: Stance, count: DiceCount) -> List<Prospect> {
  distinct_rolls(count).map((roll, orders) => {
    var applause_by_lean = Map<Int, Int>()
    for (_, feat) in safe_moves(stance, roll) {
      edit most = applause_by_lean.get_or_insert(feat.lean, 0)
      most = max(most, feat.applause)
    }

    Prospect { orders, applause_by_lean }
  })
}

// One search, which remembers what it has worked out.
type Search {
  turn: Turn,
  goal: Goal,
  prospects: Map<(Int, Int), Frozen<List<Prospect>>> = Map(),
  worths: Map<(Int, Int, Int), F64> = Map(),
}

// What it's worth, on average, to roll `count` dice and play on as well as possible.
fn Search.rolling(edit self, count: DiceCount, lean: Size, unbanked: Size) -> F64 {
  if @worths.get((count, lean, unbanked)) is some(known) { return known }

  stance = Stance { lean, wobble: @turn.wobble(count) }
  rolls = copy @prospects.get_or_insert_by((count, lean), () => Frozen.of(prospects(stance, count)))
  var total = 0.0
  for roll in rolls {
    var best = @goal.worth(0)  // This stands if no move holds.
    for next_lean, applause in roll.applause_by_lean {
      best = max(best, @choosing(count - 1, next_lean, unbanked + applause))
    }

    total += F64(roll.orders) * best
  }

  worth = total / F64(odds.roll_count(count))
  @worths[(count, lean, unbanked)] = worth
  worth
}

// What it's worth to have the choice between banking and rolling `count` dice.
fn Search.choosing(edit self, count: DiceCount, lean: Size, unbanked: Size) -> F64 {
  banking = @goal.worth(unbanked)
  if count == 0 { banking } else { max(banking, @rolling(count, lean, unbanked)) }
}

// How much more it's worth to roll again than to bank. For :most_applause, that's in applause.
pub fn gain_from_rolling(turn: Turn, aim: Goal) -> F64 uses nothing {
  require turn.dice_left > 0

  var search = Search { turn, goal: aim }
  search.rolling(turn.dice_left, turn.lean, turn.unbanked) - aim.worth(turn.unbanked)
}

pub fn should_roll(show: Game) -> Bool uses nothing {
  gain_from_rolling(show.turn, goal(show)) > 0.0
}

// Chooses jobs for the dice in hand.
pub fn choose_move(show: Game) -> Move uses nothing {
  turn = show.turn
  var search = Search { turn, goal: goal(show) }
  per_pip = if show.is_last_turn() { 0.0 } else { pip_worth }
  moves = safe_moves(turn.stance(), turn.hand)
  (move, _) = moves.max_by(((_, feat)) => {
    search.choosing(turn.dice_left - 1, feat.lean, turn.unbanked + feat.applause)
      + per_pip * F64(feat.leftovers.sum())
  }) else panic("dice that don't make a clown fall always allow a move")

  move
}
