// Six-sided dice, and handfuls of them.

pub type Face = Int where 1 <= it <= 6

pub spec fn showing(dice: [Face], face: Int) -> Int { dice.count(die => die == face) }

// Returns the dice that remain after taking out `used`, or none if those aren't all there.
pub fn without(dice: [Face], used: [Face]) -> List<Face>? {
  claim if result is some(rest) {
    every face: Int {
      showing(dice, face) == showing(used, face) + showing(rest, face)
    }
  }

  claim if result is some(rest) { dice.sum() == used.sum() + rest.sum() }
  claim if result is none {
    any face in used { showing(used, face) > showing(dice, face) }
  }

  var rest = copy dice
  for at, die in used {
    invariant every face: Int {
      showing(dice, face) == showing(used[..at], face) + showing(rest, face)
    }

    _ = rest.remove(try rest.find(die))
  }

  rest
}

pub fn biggest_first(dice: [Face]) -> List<Face> { dice.sorted_by(die => -die) }

pub fn spaced(numbers: [Int]) -> Text { numbers.map(number => "{number}").join(" ") }

// Dice in no order, as how many show each face. Unlike a list, it's cheap to use as a key.
pub type Pile { counts: [u8; 6] = [0; 6] }

pub fn Pile.of(dice: [Face]) -> Pile { Pile {}.plus(dice) }

pub fn Pile.plus(self, dice: [Face]) -> Pile {
  var counts = @counts
  for die in dice { counts[die - 1] += 1 }
  Pile { counts }
}

pub fn Pile.dice(self) -> List<Face> {
  var dice = List<Face>()
  for face in 1..=6 { dice.grow_by(@counts[face - 1], face) }
  dice
}

expect without([6, 3, 3, 1], [3, 6]) == [3, 1]
expect without([6, 3], [3, 3]) is none
expect biggest_first([2, 6, 2, 5]) == [6, 5, 2, 2]
expect Pile.of([6, 2]).plus([1, 2]).dice() == [1, 2, 2, 6]
