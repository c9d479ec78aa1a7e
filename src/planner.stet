// The computer's play. It looks through every way that the rest of the turn could go, and takes the
// choice that's best on average. Its entry points use no port, so they can't reach the real dice.
import ./balance { Feat, Move, Stance }
import ./game { Game, Turn }
import ./odds { Chance, DiceCount }
import ./opener
import ./possible { Prospect, distinct_rolls, prospects, safe_moves }
import ./win_chance { Chances, Parts, Points, max_points, certain, in_parts }

// What a passed pip is worth, in applause. In trials between computers, 4 and 5 beat both lower and
// higher values, and 4 gave the livelier show.
pub const pip_worth = 4.0

// The points with `count` dice still to roll are a multiple of this: the number of ways
// that the turn's earlier rolls can land. So averaging over any of those leaves no remainder.
spec fn grain(count: Int) -> Int {
  match count {
    0 => 7776 * 1296 * 216 * 36 * 6
    1 => 7776 * 1296 * 216 * 36
    2 => 7776 * 1296 * 216
    3 => 7776 * 1296
    4 => 7776
    else => 1
  }
}

// What a choice brings on average, with the best play after it.
pub data Worth { points: Points, applause: F64 }

// Fields are compared in order, so applause only decides between equal chances of winning.
Worth is Ordered

pub type Goal = most_applause | beat(deficit: Int)

// What it's worth to end the turn with this much new applause.
fn Goal.worth(self, applause: Size) -> Worth {
  points = match self {
    :beat(deficit) if applause > deficit => max_points
    :beat(deficit) if applause == deficit => max_points / 2
    :beat(_) | :most_applause => 0
  }

  Worth { points, applause: F64(applause) }
}

fn goal(show: Game) -> Goal {
  if show.is_last_turn() { :beat(show.deficit()) } else { :most_applause }
}

// One search, which remembers what it has worked out.
type Search {
  turn: Turn,
  goal: Goal,
  prospects: Map<(Int, Int), Frozen<List<Prospect>>> = Map(),
  worths: Map<(Int, Int, Int), Worth> = Map(),
}
  claim every key, worth in @worths { worth.points % grain(key.0) == 0 }
  claim every _, worth in @worths { 0 <= worth.points <= max_points }
  claim every key, rolls in @prospects {
    0 <= key.0 <= odds.max_dice and rolls.sum(roll => roll.orders) == odds.roll_count(key.0)
  }

// The average over all rolls of `count` dice. Every caller has to prove that nothing is rounded
// off.
fn exact_average(total: Int, count: DiceCount) -> Int {
  proved require total % odds.roll_count(count) == 0

  total / odds.roll_count(count)
}

// What it's worth, on average, to roll `count` dice and play on as well as possible.
fn Search.rolling(edit self, count: DiceCount, lean: Size, unbanked: Size) -> Worth {
  claim result.points % grain(count) == 0 and 0 <= result.points <= max_points

  if @worths.get((count, lean, unbanked)) is some(known) { return known }

  stance = Stance { lean, wobble: @turn.wobble(count) }
  rolls = copy @prospects.get_or_insert_by((count, lean), () => Frozen.of(prospects(stance, count)))
  var total = Worth { points: 0, applause: 0.0 }
  for at, roll in rolls {
    invariant total.points % grain(count - 1) == 0
    invariant 0 <= total.points <= max_points * rolls[..at].sum(done => done.orders)

    var best = @goal.worth(0)  // This stands if no move holds.
    for next_lean, applause in roll.applause_by_lean {
      invariant best.points % grain(count - 1) == 0 and 0 <= best.points <= max_points

      best = max(best, @choosing(count - 1, next_lean, unbanked + applause))
    }

    total.points += roll.orders * best.points
    total.applause += F64(roll.orders) * best.applause
  }

  worth = Worth {
    points: exact_average(total.points, count),
    applause: total.applause / F64(odds.roll_count(count)),
  }

  @worths[(count, lean, unbanked)] = worth
  worth
}

// What it's worth to have the choice between banking and rolling `count` dice.
fn Search.choosing(edit self, count: DiceCount, lean: Size, unbanked: Size) -> Worth {
  claim result.points % grain(count) == 0 and 0 <= result.points <= max_points

  banking = @goal.worth(unbanked)
  if count == 0 { banking } else { max(banking, @rolling(count, lean, unbanked)) }
}

// What it's worth to have made a move with the dice in hand.
fn Search.after(edit self, feat: Feat) -> Worth {
  @choosing(@turn.dice_left - 1, feat.lean, @turn.unbanked + feat.applause)
}

// How much more it's worth to roll again than to bank.
pub fn gain_from_rolling(turn: Turn, aim: Goal) -> Worth uses nothing {
  require turn.dice_left > 0

  var search = Search { turn, goal: aim }
  rolling = search.rolling(turn.dice_left, turn.lean, turn.unbanked)
  banking = aim.worth(turn.unbanked)
  Worth { points: rolling.points - banking.points, applause: rolling.applause - banking.applause }
}

// What a turn is worth just after a move: the better of banking and rolling on for applause, and
// the wobble that it has passed.
pub fn applause_and_wobble(turn: Turn) -> F64 uses nothing {
  var search = Search { turn, goal: :most_applause }
  applause = search.choosing(turn.dice_left, turn.lean, turn.unbanked).applause
  applause + pip_worth * F64(turn.passed.sum())
}

// The chances of winning for either clown, once they have met.
pub fn chances(show: Game) -> Chances uses nothing {
  require show.gap() == 0, show.turn.dice_left > 0

  spec lead = show.turn.unbanked - show.deficit()
  claim if result.banking == certain { lead > 0 }
  claim if show.is_last_turn() {
    result.rolling <= certain and 2 * result.banking == certain * (lead.sign() + 1)
  }

  if show.is_openers_last_turn() { return opener.chances(show) }

  banking = goal(show).worth(show.turn.unbanked).points
  rolling = banking + gain_from_rolling(show.turn, goal(show)).points
  Chances { rolling: in_parts(rolling), banking: in_parts(banking) }
}

// The same, just after a move, for the better of banking and rolling any dice that are left.
pub fn best_chance(show: Game) -> Parts uses nothing {
  require show.gap() == 0
  claim if show.is_last_turn() and show.turn.unbanked >= show.deficit() { result > 0 }

  if show.is_openers_last_turn() { return opener.best_chance(show) }

  banking = goal(show).worth(show.turn.unbanked).points
  gain = if show.turn.dice_left > 0 { gain_from_rolling(show.turn, goal(show)).points } else { 0 }
  in_parts(banking + max(gain, 0))
}

// Whether holding on after the next roll would force the clown who goes second to meet, with no
// chance to win or tie. Banking would bring another turn.
pub fn rolling_only_loses(show: Game) -> Bool uses nothing {
  claim if result {
    show.turn.clown != show.opener and show.gap() > 0 and show.turn.unbanked < show.deficit()
  }

  // The shortest step that could hold is one with sixes on all the other dice, to flail with.
  turn = show.turn
  shortest_step = max(1, turn.stance().pull() - 6 * (turn.dice_left - 1))
  turn.clown != show.opener
    and 0 < show.gap() <= shortest_step <= 6
    and turn.unbanked < show.deficit()
    and gain_from_rolling(turn, :beat(show.deficit())).points == 0
}

// What decides whether the clown who goes second can finish the show. Its lead counts the unbanked
// applause.
data Finish { count: DiceCount, lean: Size, lead: Int, gap: Size }

fn Finish.of(show: Game) -> Finish {
  turn = show.turn
  Finish {
    count: turn.dice_left,
    lean: turn.lean,
    lead: turn.unbanked - show.deficit(),
    gap: show.gap(),
  }
}

fn Finish.after(self, move: Move, feat: Feat) -> Finish {
  Finish {
    count: @count - 1,
    lean: feat.lean,
    lead: @lead + feat.applause,
    gap: max(@gap - move.step, 0),
  }
}

// Whether the clown can meet and bank a lead in this turn, whatever the dice do.
fn Finish.is_sure_win(self, turn: Turn) -> Bool {
  if @gap == 0 and @lead > 0 { return true }
  if @count == 0 or @gap > @count { return false }  // Every step could be a 1.

  stance = Stance { lean: @lean, wobble: turn.wobble(@count) }
  distinct_rolls(@count).all((roll, _) => {
    safe_moves(stance, roll).any(((move, feat)) => @after(move, feat).is_sure_win(turn))
  })
}

// Whether the clown goes second and, just after a move, can be sure to win in this turn.
pub fn has_sure_win(show: Game) -> Bool uses nothing {
  show.turn.clown != show.opener and Finish.of(show).is_sure_win(show.turn)
}

// Whether banking would start another round, when rolling is sure to win this one.
fn must_roll_to_finish(show: Game) -> Bool { show.gap() > 0 and has_sure_win(show) }

pub fn should_roll(show: Game) -> Bool uses nothing {
  if show.is_openers_last_turn() { return opener.should_roll(show) }
  if must_roll_to_finish(show) { return true }
  if rolling_only_loses(show) { return false }
  gain_from_rolling(show.turn, goal(show)) > Worth { points: 0, applause: 0.0 }
}

// The highest chance of falling, in percent, that Bobo accepts for the sake of more applause.
pub type Nerve = Int where 0 <= it <= full_nerve
pub const full_nerve = 100

// Bobo's own choice to roll or bank. The hints and the judges use `should_roll`, which has no nerve
// to lose.
pub fn dares_to_roll(show: Game, nerve: Nerve) -> Bool uses nothing {
  // Within its nerve, Bobo does as a hint would. Above it, it only rolls for a better chance of
  // winning.
  spec risk = odds.chance_of_falling(show.turn.stance(), show.turn.dice_left)
  claim result
    == if 100 * risk.numerator <= nerve * risk.denominator {
      should_roll(show)
    } else {
      show.gap() == 0 and chances(show).rolling > chances(show).banking
    }

  // Nerve never makes Bobo roll, and at 100 it never stops it.
  claim if should_roll(show) returns steady {
    if result { steady }
  }

  claim if nerve == 100 { result == should_roll(show) }

  // Once the clowns have met, it costs Bobo no chance of winning.
  claim if show.gap() == 0 and chances(show) returns chance {
    if result { chance.rolling >= chance.banking } else { chance.banking >= chance.rolling }
  }

  falling = odds.chance_of_falling(show.turn.stance(), show.turn.dice_left)
  if not falling.is_above(Chance { numerator: nerve, denominator: 100 }) {
    return should_roll(show)
  }

  // Before the meeting, only a roll toward a sure win isn't for applause, and that one is safe.
  if show.gap() > 0 { return false }

  chance = chances(show)
  chance.rolling > chance.banking
}

data Plan { move: Move, worth: Worth }

// Returns none if there are no moves.
fn best_plan(turn: Turn, aim: Goal, moves: [(Move, Feat)]) -> Plan? {
  var search = Search { turn, goal: aim }
  per_pip = match aim {
    :most_applause => pip_worth
    :beat(_) => 0.0  // The rival has no turn left to be shaken in.
  }

  plans = moves.map(((move, feat)) => {
    var worth = search.after(feat)
    worth.applause += per_pip * F64(feat.leftovers.sum())
    Plan { move, worth }
  })

  plans.max_by(plan => plan.worth)
}

// Applause and wobble decide whether the opener meets. But it can't win without ending the turn
// ahead, so it doesn't count a meeting move that rules that out.
fn openers_move(show: Game, moves: [(Move, Feat)]) -> Move? {
  var search = Search { turn: show.turn, goal: :beat(show.deficit() + 1) }
  hopeful = moves.filter(((move, feat)) => move.step < show.gap() or search.after(feat).points > 0)

  plan = try best_plan(show.turn, :most_applause, if hopeful.is_empty() { moves } else { hopeful })

  // If it meets, it does so to win. With five dice, that search would take too long.
  if plan.move.step < show.gap() or show.turn.dice_left == odds.max_dice { return plan.move }
  opener.best_move(show, moves.filter(((move, _)) => move.step >= show.gap()))
}

// The clown who goes second ends the show by meeting, and then plays to win.
fn closers_move(show: Game, moves: [(Move, Feat)]) -> Move? {
  endings = moves.filter(((move, _)) => show.is_last_turn_after(move.step))
  others = moves.filter(((move, _)) => not show.is_last_turn_after(move.step))

  ending = best_plan(show.turn, :beat(show.deficit()), endings)
  if ending is some(plan) and plan.worth.points == max_points { return plan.move }

  for (move, feat) in others.sorted_by(((_, feat)) => -feat.applause) {
    if Finish.of(show).after(move, feat).is_sure_win(show.turn) { return move }
  }

  // Otherwise end the show, unless that's a sure loss. In trials between computers, holding out for
  // a better chance than that won fewer shows.
  if ending is some(plan) and plan.worth.points > 0 { return plan.move }

  (best_plan(show.turn, :most_applause, others) else ending)?.move
}

// Chooses jobs for the dice in hand.
pub fn choose_move(show: Game) -> Move uses nothing {
  moves = safe_moves(show.turn.stance(), show.turn.hand)
  best = if show.is_openers_last_turn() {
    opener.best_move(show, moves)
  } else if show.turn.clown == show.opener {
    openers_move(show, moves)
  } else {
    closers_move(show, moves)
  }

  best else panic("dice that don't make a clown fall always allow a move")
}
