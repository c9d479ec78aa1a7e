// A model of the rules for slips, written from their words. It's told the hint, and takes all its
// numbers from the other models.
import ./model { Model, Solver, ways }
import ./slips { Choice, Harm }

// What the player can see.
pub data Scene { turn: Model, hand: List<Int>, passed: List<Int>, gap: Int, opens: Bool }

// Only a move changes the scene.
fn Scene.after(self, choice: Choice) -> Scene {
  :assign(move) = choice else return self
  var rest = copy @hand
  for die in [move.step] + move.lean + move.flail {
    _ = rest.remove(rest.find(die) else panic("that die wasn't rolled"))
  }

  lean = @turn.lean + move.lean.sum()
  is_gasp = move.step + move.flail.sum() == lean + @turn.wobbles[0]
  unbanked = @turn.unbanked + lean * move.step * if is_gasp { 2 } else { 1 }
  Scene {
    turn: Model { ..@turn, wobbles: @turn.wobbles[1..], lean, unbanked },
    hand: [],
    passed: @passed + rest,
    gap: max(@gap - move.step, 0),
    opens: @opens,
  }
}

fn Scene.meets(self, choice: Choice) -> Bool { choice is :assign(move) and move.step >= @gap }

// Remembers its answers. All that it's asked has to be about one turn.
pub type Marker { for_applause: Solver = Solver() }

pub fn Marker.new() -> Marker { Marker {} }

// The choice's worth in applause, added up over all the ways.
fn Marker.worth(edit self, scene: Scene, choice: Choice) -> Int {
  next = scene.after(choice)
  match choice {
    :bank => ways * scene.turn.unbanked
    :roll => @for_applause.rolling(scene.turn.for_applause()).1
    :assign(_) => @for_applause.best(next.turn.for_applause()).1
      + 4 * ways * (next.passed.sum() - scene.passed.sum())
  }
}

// Returns none if the choice is no slip.
pub fn Marker.harm(edit self, scene: Scene, choice: Choice, hint: Choice) -> Harm? {
  if scene.gap == 0 or scene.meets(choice) or scene.meets(hint) { return none }

  twentieths = 20 * (@worth(scene, hint) - @worth(scene, choice)) / ways
  if twentieths >= 19 { :applause((twentieths + 1) / 2) } else { none }
}
