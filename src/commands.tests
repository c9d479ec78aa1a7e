test "a move can be long or short, in any order and any case" {
  line =
    each("step 6 lean 4 1 flail 2", "s6 l41 f2", "s6l41f2", "  FLAIL 2, Lean 4, lean 1,\tStep 6 ")
  expect parse(line) == :assign(Move { step: 6, lean: [4, 1], flail: [2] })
}

test "the commands of one word" {
  expect parse(each("r", "roll", " Roll ")) == :roll
  expect parse(each("b", "bank")) == :bank
  expect parse(each("h", "hint")) == :hint
  expect parse(each("?", "help", "rules")) == :help
  expect parse(each("q", "quit")) == :quit
}

test "each mistake is named" {
  expect parse(each("", "juggle", "6 4", "bank 3", "s-1", "s６", "steps 6")) fails :unknown
  expect parse(each("s7", "s6 l0", "s6 l99999999999999999999")) fails :not_a_face
  expect parse(each("step", "s6 lean")) fails :no_dice
  expect parse(each("l4", "s65", "s6 s5")) fails :not_one_step
}

test "a move reads back as it's spelled" (move: Move) { expect parse(spell(move)) == :assign(move) }

test "no line makes it panic" (line: Text) {
  _ = parse(line) catch _ { return }
}
