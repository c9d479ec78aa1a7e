// A model of the turn of an opener who has met. Of the game's code it calls only the rival's reply,
// which is too slow to model at every ending. reply.tests compares that with the last turn's model.
import ./dice { Face, Pile }
import ./model { Model, tallies, ways }
import ./reply { Reply }

// The points that the two clowns share in the last turn.
const last_turn_points = 2 * 7776 * ways

// The points of a certain win.
pub const all_points = i128(last_turn_points) * ways

// Points and applause, each added up over all the ways.
pub type OpenerScore = (i128, Int)

pub data Opener { turn: Model, passed: Pile }

fn faces(dice: [Int]) -> List<Face> { dice.map(die => die) }

pub fn Opener.new(turn: Model, passed: [Int]) -> Opener {
  Opener { turn, passed: Pile.of(faces(passed)) }
}

// Returns where each move that holds leads, and the dice that it passes.
fn moves(turn: Model, roll: [Int], shortest_step: Int = 1) -> List<(Model, List<Face>)> {
  var found = List<(Model, List<Face>)>()
  for choice in 0..2.pow(roll.size) {
    var kept = List<Int>(), passed = List<Int>()
    for at, die in roll {
      if choice / 2.pow(at) % 2 == 1 { kept.push(die) } else { passed.push(die) }
    }

    for (step, next) in turn.moves(kept, may_pass: false) {
      if step >= shortest_step { found.push_unique((next, faces(passed))) }
    }
  }

  found
}

data Option { roll: List<Face>, times: Int, moves: List<(Model, List<Face>)> }

// Every roll that could come next, with its moves as if nothing had been earned so far.
fn options(turn: Model) -> List<Option> {
  bare = Model { ..turn, unbanked: 0 }
  tallies[turn.wobbles.size].map((roll, times) => {
    Option { roll: faces(roll), times, moves: moves(bare, roll) }
  })
}

// Remembers its answers. All that it's asked has to be about one turn.
pub type OpenerSolver {
  reply: Reply = Reply(),
  options: Map<(Int, Int), Frozen<List<Option>>> = Map(),
  scores: Map<(Int, Int, Int, Pile), OpenerScore> = Map(),
}

pub fn OpenerSolver.new() -> OpenerSolver { OpenerSolver {} }

pub fn OpenerSolver.banking(edit self, now: Opener) -> OpenerScore {
  rivals = @reply.points(now.passed, now.turn.unbanked - now.turn.deficit)
  (i128(last_turn_points - rivals) * ways, now.turn.unbanked * ways)
}

pub fn OpenerSolver.rolling(edit self, now: Opener) -> OpenerScore {
  count = now.turn.wobbles.size
  key = (count, now.turn.lean, now.turn.unbanked, now.passed)
  if @scores.get(key) is some(known) { return known }

  rolls = copy @options.get_or_insert_by((count, now.turn.lean), () => Frozen.of(options(now.turn)))
  var next = copy now, points: i128 = 0, applause = 0
  _ = next.turn.wobbles.remove(0)
  for option in rolls {
    var best: OpenerScore? = none
    for (after, passed) in option.moves {
      next.turn.lean = after.lean
      next.turn.unbanked = now.turn.unbanked + after.unbanked
      next.passed = now.passed.plus(passed)
      score = @best(next)
      best = max(best else score, score)
    }

    next.turn.unbanked = 0
    next.passed = now.passed.plus(option.roll)
    outcome = best else @banking(next)  // No move holds, so it's a fall.
    points += option.times * outcome.0
    applause += option.times * outcome.1
  }

  expect points % 6.pow(count) == 0 and applause % 6.pow(count) == 0
  score = (points / 6.pow(count), applause / 6.pow(count))
  @scores[key] = score
  score
}

pub fn OpenerSolver.best(edit self, now: Opener) -> OpenerScore {
  if now.turn.wobbles.is_empty() { @banking(now) } else { max(@banking(now), @rolling(now)) }
}

// The same, with these dice in hand, for the moves that leave the clowns together. It's none if no
// such move holds.
pub fn OpenerSolver.best_with(edit self, now: Opener, hand: [Int], gap: Int = 0) -> OpenerScore? {
  moves(now.turn, hand, shortest_step: gap)
    .map(((turn, passed)) => @best(Opener { turn, passed: now.passed.plus(passed) }))
    .max()
}

pub fn OpenerSolver.should_roll(edit self, now: Opener) -> Bool { @rolling(now) > @banking(now) }
