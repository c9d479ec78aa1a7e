// Plays whole shows, and has a referee check what was printed. The referee knows only the printed
// rules, and calls none of the game's code.
import random
import ./dice { Face }
import ./game { Clown }
import ./odds { DiceCount }
import ./stage { Cup, Player }

type FairCup { rng: random.Rng }

FairCup is Cup {
  fn throw(edit self, count: DiceCount) -> List<Face> {
    List.filled_by(count, _ => @rng.between(1, 6))
  }
}

// Gives its dice random jobs until a move is accepted, and usually rolls again.
type Daredevil { rng: random.Rng, heard: List<Text> = [], hand: List<Int> = [] }

Daredevil is Player {
  fn tell(edit self, text: Str) {
    if text.starts_with("You roll") { @hand = bracketed(text) }
    for line in text.lines() { @heard.push(line) }
  }

  fn listen(edit self) -> Player.listen {
    if @heard[@heard.size - 1].ends_with("Roll or bank?") {
      return :line(if @rng.below(4) == 0 { "bank" } else { "roll" })
    }

    @rng.shuffle(edit @hand)
    var line = "s{@hand[0]}"
    for die in @hand[1..] { line.add(["l{die}", "f{die}", ""][@rng.below(3)]) }
    :line(line)
  }
}

fn numbers(text: Str) -> List<Int> {
  var digits = ""
  for c in text.bytes {
    digits.push(if c.is_digit() { c } else { ' ' })
  }

  digits.words().filter_map(word => word.to_int())
}

fn bracketed(line: Str) -> List<Int> { numbers((line.cut('[').1 else "").cut(']').0) }

// The dice that follow a word such as "lean", in a move.
fn job(line: Str, word: Str) -> List<Int> {
  (line.cut_text(word).1 else "")
    .cut(',').0
    .cut('f').0
    .cut('l').0
    .words()
    .filter_map(die => die.trim_chars(".").to_int())
}

type Referee {
  is_yours: Bool = false,
  banked: [Int; 2] = [0, 0],  // Bobo's, and yours
  turns: [Int; 2] = [0, 0],
  gap: Int = 150,
  wobbles: [Int; 5] = [0; 5],
  rolls: Int = 0,
  hand: List<Int> = [],
  lean: Int = 0,
  earned: Int = 0,
  unbanked: Int = 0,
  passed: List<Int> = [],
  gambles: List<Int> = [],  // each one's chance of falling, in 7776ths
  lost: Int = 0,
  is_over: Bool = false,
}

fn Referee.pull(self) -> Int { @lean + @wobbles[@rolls] }

// The next roll's chance of falling, in 7776ths.
fn Referee.risk(self) -> Int {
  var falls = 0
  for roll in 0..7776 {
    var pips = 0
    for die in 0..5 - @rolls { pips += roll / 6.pow(die) % 6 + 1 }
    if pips < @pull() { falls += 1 }
  }

  falls
}

fn stated_risk(line: Str) -> Int {
  fraction = numbers((line.cut_text("falling").1 else "").cut('(').0)
  denominator = fraction.get(1) else 1
  expect 7776 % denominator == 0
  fraction[0] * 7776 / denominator
}

fn Referee.start_turn(edit self, line: Str) {
  expect numbers(line)[1..3] == [@banked[1], @banked[0]]
  expect (numbers(line).get(3) else 0) == @gap
  expect @hand.is_empty() and (@gap > 0 or @turns[0] != @turns[1])
  @is_yours = line.contains("your turn")
  @turns[Int(@is_yours)] += 1
  @wobbles = [0; 5]
  for at, die in @passed.sorted().reversed() { @wobbles[at % 5] += die }
  @passed.clear()
  @rolls = 0
  @lean = 0
  @unbanked = 0
}

fn Referee.see_move(edit self, line: Str) {
  (step, lean, flail) = (job(line, "step"), job(line, "lean"), job(line, "flail"))
  expect step.size == 1
  expect (step + lean + flail + bracketed(line)).sorted() == @hand.sorted()
  @lean += lean.sum()
  spare = step[0] + flail.sum() - @pull()
  expect spare >= 0
  @earned = @lean * step[0] * if spare == 0 { 2 } else { 1 }
  @unbanked += @earned
  @gap = max(@gap - step[0], 0)
  @passed.extend(bracketed(line))
  @hand.clear()
  @rolls += 1
}

fn Referee.see(edit self, line: Str) {
  if line.starts_with("=== Round") {
    @start_turn(line)
  } else if line.contains("chance of falling is") {
    expect stated_risk(line) == @risk()
  } else if line.starts_with("You roll") or line.starts_with("Bobo rolls") {
    expect @hand.is_empty() and bracketed(line).size == 5 - @rolls
    @hand = bracketed(line)
    if @is_yours and @unbanked > 0 and @risk() > 0 { @gambles.push(@risk()) }
  } else if line.contains(": step") {
    @see_move(line)
  } else if line.starts_with("  Balance") {
    expect numbers(line).last() == @earned
  } else if line.starts_with("The wire twangs") {
    expect @hand.sum() < @pull() and bracketed(line) == @hand
    if @is_yours { @lost += @unbanked }
    @passed.extend(@hand)
    @hand.clear()
  } else if line.contains("You bank ") or line.contains("Bobo banks ") {
    expect numbers(line) == [@unbanked]
    @banked[Int(@is_yours)] += @unbanked
  } else if line.starts_with("=== The curtain falls") {
    expect @gap == 0 and @turns[0] == @turns[1] and numbers(line) == [@banked[1], @banked[0]]
    expect line.contains("You win") == (@banked[1] > @banked[0])
    expect line.contains("Bobo wins") == (@banked[0] > @banked[1])
    @is_over = true
  } else if line.starts_with("You took") {
    expect (numbers(line).get(0) else 0) == @gambles.size
    expect (numbers(line).get(1) else 0) == @lost
  }
}

test "a whole show follows the printed rules" {
  seed = each(1..=12)
  var cup = FairCup { rng: random.stream(seed, 0) }
  var player = Daredevil { rng: random.stream(seed, 1) }
  opener = each(Clown.all)
  with Cup = edit cup, Player = edit player { stage.perform(opener) }

  var referee = Referee {}
  start = player.heard.find_where(line => line.starts_with("===")) else panic("no turn began")
  for line in player.heard[start..] { referee.see(line) }
  expect referee.is_over

  boldest = player.heard.first_where(line => line.contains("chance of falling was"))
  expect boldest.map(line => stated_risk(line)) == referee.gambles.max()
  expect player.heard.all(line => line.size <= 80)
}
