// A model of the turn of an opener who has met. Of the game's code it calls only the rival's reply,
// which is too slow to model at every ending. reply.tests compares that with the last turn's model.
import ./dice { Face, Pile }
import ./model { Model, tallies, ways }
import ./reply { Reply }

// The points that the two clowns share in the last turn.
const last_turn_points = 2 * 7776 * ways

// The points of a sure win.
pub const all_points = i128(last_turn_points) * ways

// Points and applause, each added up over all the ways.
pub type OpenerScore = (i128, Int)

pub data Opener { turn: Model, passed: List<Int> }

// Returns where each move that holds leads. Any dice can be passed, if all the others have jobs.
pub fn Opener.moves(self, roll: [Int]) -> List<Opener> {
  var moves = List<Opener>()
  for choice in 0..2.pow(roll.size) {
    var kept = List<Int>(), passed = copy @passed
    for at, die in roll {
      if choice / 2.pow(at) % 2 == 1 { kept.push(die) } else { passed.push(die) }
    }

    for (_, turn) in @turn.moves(kept, may_pass: false) {
      moves.push_unique(Opener { turn, passed: passed.sorted() })
    }
  }

  moves
}

// Remembers its answers. All that it's asked has to be about one turn.
pub type OpenerSolver {
  reply: Reply = Reply(),

  // For a lean and a roll, the moves of an opener who has earned and passed nothing.
  moves: Map<(Int, List<Int>), Frozen<List<Opener>>> = Map(),
  scores: Map<Opener, OpenerScore> = Map(),
}

pub fn OpenerSolver.new() -> OpenerSolver { OpenerSolver {} }

pub fn OpenerSolver.banking(edit self, now: Opener) -> OpenerScore {
  passed: List<Face> = now.passed.map(die => die)
  rivals = @reply.points(Pile.of(passed), now.turn.unbanked - now.turn.deficit)
  (i128(last_turn_points - rivals) * ways, now.turn.unbanked * ways)
}

pub fn OpenerSolver.rolling(edit self, now: Opener) -> OpenerScore {
  if @scores.get(now) is some(known) { return known }

  count = now.turn.wobbles.size
  bare = Opener { turn: Model { ..now.turn, unbanked: 0 }, passed: [] }
  var points: i128 = 0, applause = 0
  for roll, times in tallies[count] {
    moves = copy @moves.get_or_insert_by((now.turn.lean, roll), () => Frozen.of(bare.moves(roll)))
    scores = moves.map(move => @best(Opener {
      turn: Model { ..move.turn, unbanked: now.turn.unbanked + move.turn.unbanked },
      passed: (copy now.passed + move.passed).sorted(),
    }))

    best =
      scores.max() else @banking(Opener { turn: copy bare.turn, passed: copy now.passed + roll })
    points += times * best.0
    applause += times * best.1
  }

  expect points % 6.pow(count) == 0 and applause % 6.pow(count) == 0
  score = (points / 6.pow(count), applause / 6.pow(count))
  @scores[now] = score
  score
}

pub fn OpenerSolver.best(edit self, now: Opener) -> OpenerScore {
  if now.turn.wobbles.is_empty() { @banking(now) } else { max(@banking(now), @rolling(now)) }
}

// The same, with these dice in hand. It's none for a fall.
pub fn OpenerSolver.best_with(edit self, now: Opener, hand: [Int]) -> OpenerScore? {
  now.moves(hand).map(next => @best(next)).max()
}

pub fn OpenerSolver.should_roll(edit self, now: Opener) -> Bool { @rolling(now) > @banking(now) }
