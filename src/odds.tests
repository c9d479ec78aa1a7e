import ./dice { Face }

fn stated(lean: Size, wobble: Size, count: DiceCount) -> Text {
  "{chance_of_falling(Stance { lean, wobble }, count)}"
}

test "chances are written in lowest terms" {
  expect stated(3, 1, 1) == "1/2"
  expect stated(5, 2, 2) == "5/12"
  expect stated(0, 6, 5) == "1/7776"
  expect stated(0, 5, 5) == "0"
  expect stated(9, 4, 2) == "1"
}

test "chances are compared by their values" {
  half = Chance { numerator: 1, denominator: 2 }
  expect half.is_above(Chance { numerator: 5, denominator: 12 })
  expect not half.is_above(half)
}

test "the chance is the share of all rolls that the rules call a fall" {
  count = each(1..=max_dice)
  var rolls: List<List<Face>> = [[]]
  for _ in 0..count {
    var longer = List<List<Face>>()
    for roll in rolls {
      for face in 1..=6 { longer.push(roll + [face]) }
    }

    rolls = longer
  }

  for pull in 0..=31 {
    stance = Stance { lean: pull / 2, wobble: pull - pull / 2 }
    chance = chance_of_falling(stance, count)
    expect chance.numerator * rolls.size
      == rolls.count(roll => stance.falls(roll)) * chance.denominator
    expect chance.numerator.gcd(chance.denominator) == 1
  }
}
