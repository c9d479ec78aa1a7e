const upright = Stance { lean: 0, wobble: 0 }

test "a roll earns lean times step, and the unused dice are left over" {
  expect upright.attempt([6, 4, 3, 2, 1], Move { step: 6, lean: [4] })
    == Feat { lean: 4, is_gasp: false, applause: 24, leftovers: [3, 2, 1] }
}

test "leaning farther earns more" {
  expect upright.attempt([6, 4, 3, 2, 1], Move { step: 6, lean: [4, 1] }).applause == 30
}

test "a balance that equals the pull earns double" {
  expect Stance { lean: 3, wobble: 2 }.attempt([5, 3, 3, 1], Move {
    step: 5,
    lean: [3],
    flail: [3],
  }) == Feat { lean: 6, is_gasp: true, applause: 60, leftovers: [1] }
}

test "nobody gasps at a clown who stands straight" {
  expect Stance { lean: 0, wobble: 4 }.attempt([4], Move { step: 4 })
    == Feat { lean: 0, is_gasp: false, applause: 0, leftovers: [] }
}

test "a die can't have two jobs" {
  expect upright.attempt([6, 4], Move { step: 6, flail: [6] }) fails :not_rolled
}

test "a move that would topple the clown is refused" {
  expect Stance { lean: 2, wobble: 1 }.attempt([6, 4], Move { step: 6, lean: [4] }) fails :topples(
    6,
    7,
  )
}

test "a clown falls when all the dice together are less than the pull" {
  stance = Stance { lean: 4, wobble: 3 }
  expect stance.falls([4, 2])
  expect not stance.falls([4, 3])
}
