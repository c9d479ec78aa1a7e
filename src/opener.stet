// The play of an opener who has met, or is meeting. The rival's reply depends on the wobble as well
// as the lead, so unlike the search of one turn, this one follows which dice are passed.
import ./balance { Feat, Move, Stance }
import ./dice { Face, Pile }
import ./game { Game }
import ./odds { DiceCount, max_dice, ways }
import ./possible { distinct_rolls, safe_moves }
import ./reply { Reply }
import ./win_chance { Chances, Parts, max_points, certain }

// The opener's share of the last turn's points, and the applause that it banks. Both are added up
// over all the ways that its own rolls could still land, so they're exact. Only compare two that
// have as many dice left.
data Score { points: i128, applause: Int }

// Fields are compared in order, so applause only decides between equal chances of winning.
Score is Ordered

// A score with `count` dice left has yet to be counted for each way that the earlier rolls can
// land.
fn Score.chance(self, count: DiceCount) -> Parts { ways(max_dice) / ways(count) * @points }

// The opener's turn, with `count` dice still to roll.
data Position { count: DiceCount, lean: Size, unbanked: Size, passed: Pile }

fn Position.of(show: Game) -> Position {
  turn = show.turn
  Position {
    count: turn.dice_left,
    lean: turn.lean,
    unbanked: turn.unbanked,
    passed: Pile.of(turn.passed),
  }
}

fn Position.after(self, feat: Feat) -> Position {
  Position {
    count: @count - 1,
    lean: feat.lean,
    unbanked: @unbanked + feat.applause,
    passed: @passed.plus(feat.leftovers),
  }
}

fn Position.after_fall(self, roll: [Face]) -> Position {
  Position { ..self, count: @count - 1, unbanked: 0, passed: @passed.plus(roll) }
}

// A roll that might come, how many orders it can land in, and what its moves can achieve.
data Roll { dice: List<Face>, orders: Size, feats: List<Feat> }

fn rolls_from(stance: Stance, count: DiceCount) -> List<Roll> {
  distinct_rolls(count).map((roll, orders) => {
    var feats = List<Feat>()
    for (_, feat) in safe_moves(stance, roll) { feats.push_unique(feat) }
    Roll { dice: roll, orders, feats }
  })
}

// One search, which remembers what it has worked out.
type Search {
  show: Game,
  reply: Reply = Reply(),
  rolls: Map<(DiceCount, Size), Frozen<List<Roll>>> = Map(),
  scores: Map<Position, Score> = Map(),
}

fn Search.ending(edit self, now: Position) -> Score {
  points = max_points - @reply.points(now.passed, now.unbanked - @show.deficit())
  Score { points: i128(points) * ways(now.count), applause: now.unbanked * ways(now.count) }
}

// The score for rolling, and then playing on as well as possible.
fn Search.rolling(edit self, now: Position) -> Score {
  if @scores.get(now) is some(known) { return known }

  rolls = copy @rolls.get_or_insert_by((now.count, now.lean), () => {
    stance = Stance { lean: now.lean, wobble: @show.turn.wobble(now.count) }
    Frozen.of(rolls_from(stance, now.count))
  })

  var total = Score { points: 0, applause: 0 }
  for roll in rolls {
    best = roll.feats.map(feat => @choosing(now.after(feat))).max()
      else @ending(now.after_fall(roll.dice))
    total.points += roll.orders * best.points
    total.applause += roll.orders * best.applause
  }

  @scores[now] = total
  total
}

// The score for having the choice between banking and rolling.
fn Search.choosing(edit self, now: Position) -> Score {
  banking = @ending(now)
  if now.count == 0 { banking } else { max(banking, @rolling(now)) }
}

pub fn chances(show: Game) -> Chances uses nothing {
  require show.is_openers_last_turn()
  claim if result.banking == certain { show.turn.unbanked > show.deficit() }

  var search = Search { show }
  now = Position.of(show)
  Chances {
    rolling: search.rolling(now).chance(now.count),
    banking: search.ending(now).chance(now.count),
  }
}

// The chance of winning just after a move.
pub fn best_chance(show: Game) -> Parts uses nothing {
  require show.is_openers_last_turn()

  var search = Search { show }
  now = Position.of(show)
  search.choosing(now).chance(now.count)
}

pub fn should_roll(show: Game) -> Bool uses nothing {
  require show.is_openers_last_turn()

  var search = Search { show }
  search.rolling(Position.of(show)) > search.ending(Position.of(show))
}

// Each of the moves has to leave the clowns together. Returns none if there are no moves.
pub fn best_move(show: Game, moves: [(Move, Feat)]) -> Move? uses nothing {
  require show.turn.clown == show.opener, moves.all(((move, _)) => move.step >= show.gap())

  var search = Search { show }
  (move, _) = try moves.max_by(((_, feat)) => search.choosing(Position.of(show).after(feat)))
  move
}
