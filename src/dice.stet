// Six-sided dice, and handfuls of them.

pub type Face = Int where 1 <= it <= 6

pub spec fn showing(dice: [Face], face: Int) -> Int { dice.count(die => die == face) }

// Returns the dice that remain after taking out `used`, or none if those aren't all there.
pub fn without(dice: [Face], used: [Face]) -> List<Face>? {
  claim if result is some(rest) {
    every face: Int {
      showing(dice, face) == showing(used, face) + showing(rest, face)
    }
  }

  claim if result is some(rest) { dice.sum() == used.sum() + rest.sum() }
  claim if result is none {
    any face in used { showing(used, face) > showing(dice, face) }
  }

  var rest = copy dice
  for at, die in used {
    invariant every face: Int {
      showing(dice, face) == showing(used[..at], face) + showing(rest, face)
    }

    _ = rest.remove(try rest.find(die))
  }

  rest
}

pub fn biggest_first(dice: [Face]) -> List<Face> { dice.sorted_by(die => -die) }

pub fn spaced(numbers: [Int]) -> Text { numbers.map(number => "{number}").join(" ") }

expect without([6, 3, 3, 1], [3, 6]) == [3, 1]
expect without([6, 3], [3, 3]) is none
expect biggest_first([2, 6, 2, 5]) == [6, 5, 2, 2]
