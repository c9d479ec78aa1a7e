// A model of the rules for slips, written from their words. It's told the hint, and takes all its
// numbers from the other models.
import ./model { Model, Solver, ways }
import ./opener_model { Opener, OpenerSolver, all_points }
import ./slips { Choice, Harm }
import ./win_chance { certain }

// What the player can see.
pub data Scene { turn: Model, hand: List<Int>, passed: List<Int>, gap: Int, opens: Bool }

// Only a move changes the scene.
pub fn Scene.after(self, choice: Choice) -> Scene {
  :assign(move) = choice else return self
  var rest = copy @hand
  for die in [move.step] + move.lean + move.flail {
    _ = rest.remove(rest.find(die) else panic("that die wasn't rolled"))
  }

  lean = @turn.lean + move.lean.sum()
  is_gasp = move.step + move.flail.sum() == lean + @turn.wobbles[0]
  unbanked = @turn.unbanked + lean * move.step * if is_gasp { 2 } else { 1 }
  Scene {
    turn: Model { ..@turn, wobbles: @turn.wobbles[1..], lean, unbanked },
    hand: [],
    passed: @passed + rest,
    gap: max(@gap - move.step, 0),
    opens: @opens,
  }
}

pub fn Scene.meets(self, choice: Choice) -> Bool { choice is :assign(move) and move.step >= @gap }

// Remembers its answers. All that it's asked has to be about one turn.
pub type Marker {
  for_applause: Solver = Solver(),
  to_win: Solver = Solver(),
  as_opener: OpenerSolver = OpenerSolver(),
}

pub fn Marker.new() -> Marker { Marker {} }

// The choice's worth in applause, added up over all the ways.
pub fn Marker.worth(edit self, scene: Scene, choice: Choice) -> Int {
  next = scene.after(choice)
  match choice {
    :bank => ways * scene.turn.unbanked
    :roll => @for_applause.rolling(scene.turn.for_applause()).1
    :assign(_) => @for_applause.best(next.turn.for_applause()).1
      + 4 * ways * (next.passed.sum() - scene.passed.sum())
  }
}

// The chance of winning that the choice leaves, as a share of `all_points`, if it leaves the clowns
// together.
fn Marker.points(edit self, scene: Scene, choice: Choice) -> i128 {
  next = scene.after(choice)
  if scene.opens {
    now = Opener(next.turn, next.passed)
    return match choice {
      :bank => @as_opener.banking(now).0
      :roll => @as_opener.rolling(now).0
      :assign(_) => @as_opener.best(now).0
    }
  }

  all_points / (2 * ways) * match choice {
    :bank => next.turn.banking().0
    :roll => @to_win.rolling(next.turn).0
    :assign(_) => @to_win.best(next.turn).0
  }
}

// While the clowns are apart, banking starts another round.
fn Marker.keeps_sure_win(edit self, scene: Scene, choice: Choice) -> Bool {
  next = scene.after(choice)
  choice != :bank and @to_win.is_sure_win(next.turn, next.gap)
}

fn Marker.is_sure_loss(edit self, scene: Scene, choice: Choice) -> Bool {
  match choice {
    :bank => false
    :roll => scene.turn.effect_in(scene.gap) == :only_loses
    :assign(_) => scene.meets(choice) and @points(scene, choice) == 0
  }
}

fn Marker.counts_on_a_close_roll(edit self, scene: Scene, hint: Choice) -> Bool {
  next = scene.after(hint)
  1 <= next.gap <= 6 and match hint {
    :bank => false
    :roll => true
    :assign(_) => not next.turn.wobbles.is_empty() and @worth(next, :roll) > @worth(next, :bank)
  }
}

// Returns none if the choice is no slip.
pub fn Marker.harm(edit self, scene: Scene, choice: Choice, hint: Choice) -> Harm? {
  is_second = not scene.opens
  if scene.gap == 0 or (is_second and scene.meets(choice) and scene.meets(hint)) {
    lost = @points(scene, hint) - @points(scene, choice)
    return if lost > 0 { :lower_chance(certain / all_points * lost) } else { none }
  }

  if is_second and @keeps_sure_win(scene, hint) {
    return if @keeps_sure_win(scene, choice) { none } else { :sure_win_lost }
  }

  if is_second and @is_sure_loss(scene, choice) { return :sure_loss }
  if scene.meets(choice) or scene.meets(hint) { return none }
  if @counts_on_a_close_roll(scene, hint) { return none }

  twentieths = 20 * (@worth(scene, hint) - @worth(scene, choice)) / ways
  if twentieths >= 19 { :applause((twentieths + 1) / 2) } else { none }
}
