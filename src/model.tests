// A model of the rest of a turn, which counts every roll exactly. It knows only the printed rules,
// and calls none of the game's code.

// The ways that all the rolls after a turn's first can land.
pub const ways = 1296 * 216 * 36 * 6

// Points and applause, each added up over all the ways. A win is 2 points, and a tie is 1.
pub type Score = (Int, Int)

// A turn that ends the show. It has a wobble for each roll that's left.
pub data Model { deficit: Int, wobbles: List<Int>, lean: Int, unbanked: Int }

pub fn Model.banking(self) -> Score {
  (ways * ((@unbanked - @deficit).sign() + 1), ways * @unbanked)
}

// The same turn, but where even a fall wins, so that only applause counts.
pub fn Model.for_applause(self) -> Model { Model { ..self, deficit: -1 } }

// Returns the step of each move that holds, and where the move leads.
pub fn Model.moves(self, roll: [Int], may_pass: Bool = true) -> List<(Int, Model)> {
  var moves = List<(Int, Model)>()
  for jobs in 0..4.pow(roll.size) {
    var pips = [0, 0, 0, 0], steps = 0  // by job: step, lean, flail and pass
    for at, die in roll {
      job = jobs / 4.pow(at) % 4
      pips[job] += die
      if job == 0 { steps += 1 }
    }

    lean = @lean + pips[1]
    spare = pips[0] + pips[2] - lean - @wobbles[0]
    if steps != 1 or spare < 0 or (pips[3] > 0 and not may_pass) { continue }
    unbanked = @unbanked + lean * pips[0] * if spare == 0 { 2 } else { 1 }
    moves.push_unique(
      (pips[0], Model { deficit: @deficit, wobbles: @wobbles[1..], lean, unbanked })
    )
  }

  moves
}

// This tries everything afresh, which is slow for three dice. A Solver can do four.
pub fn Model.rolling(self) -> Score {
  rolls = 6.pow(@wobbles.size)
  fall = Model { ..self, unbanked: 0 }.banking()
  var points = 0, applause = 0
  for number in 0..rolls {
    roll = List.filled_by(@wobbles.size, die => number / 6.pow(die) % 6 + 1)
    best = @moves(roll).map(((_, next)) => next.best()).max() else fall
    points += best.0
    applause += best.1
  }

  (points / rolls, applause / rolls)
}

pub fn Model.best(self) -> Score {
  if @wobbles.is_empty() { @banking() } else { max(@banking(), @rolling()) }
}

// Every roll of `count` dice, smallest die first, with how often it came up among all the orders.
fn tally(count: Int) -> Map<List<Int>, Int> {
  var times = Map<List<Int>, Int>()
  for number in 0..6.pow(count) {
    times.increment(List.filled_by(count, die => number / 6.pow(die) % 6 + 1).sorted())
  }

  times
}

pub const tallies = List.filled_by(6, count => tally(count))

// Gives a Model's answers, and remembers them. All that it's asked has to be about one turn.
pub type Solver {
  // For a number of dice and a lean: how often each roll comes, and the leans and applause it
  // allows.
  options: Map<(Int, Int), Frozen<List<(Int, List<(Int, Int)>)>>> = Map(),
  scores: Map<(Int, Int, Int), Score> = Map(),
  ceilings: Map<(Int, Int), Int> = Map(),
  sure_wins: Map<(Int, Int, Int, Int), Bool> = Map(),
}

pub fn Solver.new() -> Solver { Solver {} }

fn options(model: Model) -> List<(Int, List<(Int, Int)>)> {
  tallies[model.wobbles.size].map((roll, times) => {
    (times, model.moves(roll).map(((_, next)) => (next.lean, next.unbanked - model.unbanked)))
  })
}

pub fn Solver.rolling(edit self, model: Model) -> Score {
  count = model.wobbles.size
  if @scores.get((count, model.lean, model.unbanked)) is some(known) { return known }

  rolls = copy @options.get_or_insert_by((count, model.lean), () => Frozen.of(options(model)))
  fall = Model { ..model, unbanked: 0 }.banking()
  var next = Model { ..model, wobbles: model.wobbles[1..] }, points = 0, applause = 0
  for (times, moves) in rolls {
    var best: Score? = none
    for (lean, earned) in moves {
      next.lean = lean
      next.unbanked = model.unbanked + earned
      score = @best(next)
      best = max(best else score, score)
    }

    points += times * (best else fall).0
    applause += times * (best else fall).1
  }

  expect points % 6.pow(count) == 0 and applause % 6.pow(count) == 0
  score = (points / 6.pow(count), applause / 6.pow(count))
  @scores[(count, model.lean, model.unbanked)] = score
  score
}

pub fn Solver.best(edit self, model: Model) -> Score {
  if model.wobbles.is_empty() { model.banking() } else { max(model.banking(), @rolling(model)) }
}

// Whether the clown who goes second can meet the rival and bank a lead, whatever the dice do.
pub fn Solver.is_sure_win(edit self, model: Model, gap: Int) -> Bool {
  if gap <= 0 and model.unbanked > model.deficit { return true }
  count = model.wobbles.size
  if count == 0 { return false }

  key = (count, model.lean, model.unbanked, gap)
  if @sure_wins.get(key) is some(known) { return known }
  is_sure = tallies[count].all((roll, _) => @has_sure_win(model, gap, roll))
  @sure_wins[key] = is_sure
  is_sure
}

// The same, with these dice in hand.
pub fn Solver.has_sure_win(edit self, model: Model, gap: Int, hand: [Int]) -> Bool {
  model.moves(hand).any(((step, next)) => @is_sure_win(next, gap - step))
}

// The most applause that the rest of the turn could add, with the luckiest dice.
fn Solver.ceiling(edit self, model: Model) -> Int {
  count = model.wobbles.size
  if count == 0 { return 0 }
  if @ceilings.get((count, model.lean)) is some(known) { return known }

  var most = 0
  for (_, moves) in options(model) {
    for (lean, earned) in moves {
      most = max(most, earned + @ceiling(Model { ..model, wobbles: model.wobbles[1..], lean }))
    }
  }

  @ceilings[(count, model.lean)] = most
  most
}

// Whether any dice could leave the clown ahead at the end of the turn. If not, an opener who has
// met can't win, since the rival's bank never goes down.
pub fn Solver.can_get_ahead(edit self, model: Model) -> Bool {
  model.unbanked + @ceiling(model) > model.deficit
}

// The wobble that these dice put under each of the rival's rolls.
pub fn wobbles_from(passed: [Int]) -> [Int; 5] {
  var wobbles = [0; 5]
  for at, die in passed.sorted().reversed() { wobbles[at % 5] += die }
  wobbles
}

// The points of a whole last turn, against this lead and these passed dice. They're added up over
// the 7776 first rolls, as well as all the ways.
pub fn last_turn_points(passed: [Int], lead: Int) -> Int {
  start = Model { deficit: lead, wobbles: wobbles_from(passed), lean: 0, unbanked: 0 }
  var solver = Solver(), points = 0
  for roll, times in tallies[5] {
    best = start.moves(roll).map(((_, next)) => solver.best(next)).max() else start.banking()
    points += times * best.0
  }

  points
}

// What a roll does to the chance of winning. The lower its rank, the worse.
pub table Effect | rank: Int {
  risks_a_win    | 0
  risks_a_tie    | 1
  lowers         | 1
  only_loses     | 2
  nothing        | 3
  is_best_hope   | 4
  raises         | 4
}

// What a roll does on the last turn.
pub fn Model.effect(self) -> Effect {
  var solver = Solver()
  (rolling, banking) = (solver.rolling(self).0, @banking().0)
  if rolling > banking { return :is_best_hope }
  if rolling == banking { return :nothing }
  if banking == ways { :risks_a_tie } else { :risks_a_win }
}

// Whether the clown who goes second could hold on after the next roll, but however it did, would
// meet the rival and have no chance to win or tie.
fn Model.only_loses(self, gap: Int) -> Bool {
  if gap > 6 { return false }  // No step is that long.

  var solver = Solver()
  moves = tallies[@wobbles.size].keys().flat_map(roll => @moves(roll))
  not moves.is_empty() and moves.all(((step, next)) => step >= gap and solver.best(next).0 == 0)
}

// What a roll does for the clown who goes second, with the clowns `gap` paces apart.
pub fn Model.effect_in(self, gap: Int) -> Effect {
  if gap == 0 { return @effect() }
  if @only_loses(gap) { :only_loses } else { :nothing }
}

// The points that a roll on the last turn gains over banking, added up over all the ways.
pub fn Model.points_gained(self) -> Int {
  var solver = Solver()
  solver.rolling(self).0 - @banking().0
}

// The applause that a roll gains over banking, added up over all the ways.
pub fn Model.gain(self) -> Int {
  var solver = Solver()
  solver.rolling(@for_applause()).1 - @banking().1
}

type Small = Int where 0 <= it <= 6

test "a Solver gives the model's answers" (wobbles: [Small; 2], lean: Small, behind: u8) {
  var solver = Solver()
  for unbanked in [0, 12, 30] {
    model = Model { deficit: behind / 2, wobbles, lean, unbanked }
    expect solver.rolling(model) == model.rolling()
  }
}

test "a Solver gives the model's answer for three dice" {
  model = Model { deficit: 150, wobbles: [3, 2, 1], lean: each(2, 9), unbanked: 30 }
  var solver = Solver()
  expect solver.rolling(model) == model.rolling()
}
