import ./balance { Move }

test "the clowns start at the two ends" {
  expect standing(Game.new(:you)).lines() == [
    `      \o/                                                      \o/`,
    `       |                                                        |`,
    `You [--------------------------------------------------------------] Bobo`,
  ]
}

test "a clown leans, and dangles from a wire that shakes" {
  var show = Game.new(:you)
  _ = show.roll([6, 6, 1, 1, 1])
  _ = show.play(Move { step: 6, lean: [6] })
  expect standing(show).lines() == [
    `          \\o                                                  \o/`,
    `        _/\                                                     |`,
    `You [--------------------------------------------------------------] Bobo`,
  ]

  show.bank()
  expect falling(show).lines() == [
    `        \o/`,
    `         |`,
    `You [---------------------------------------------------------~\~/~] Bobo`,
    `                                                              >-o`,
  ]
}

test "clowns who have met don't hide each other" {
  var show = Game.new(each(Clown.all))
  step = each(1..=6)
  while not show.is_over {
    _ = show.roll([step, 6, 6, 6, 6])
    _ = show.play(Move { step, lean: [6], flail: [6, 6, 6] })
    expect standing(show).count("o") == 2 + "You Bobo".count("o")
    show.bank()
  }
}
