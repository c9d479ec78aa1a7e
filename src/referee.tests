// Has a referee check what was printed in whole shows. The referee knows only the printed rules,
// and takes its numbers from the models. The one search of the game's that it relies on is the
// rival's reply, by way of the opener's model. reply.tests checks that against the last turn's
// model.
import ./balance { Move }
import ./dice { Face }
import ./game { Clown }
import ./model { Model, Solver, ways }
import ./opener_model { Opener, OpenerSolver }
import ./players { play_show }
import ./printout { bracketed, notes_heading, numbers, story, whisper }
import ./ruling { Ruling }
import ./slip_model { Marker, Scene }
import ./slips { Choice, Harm }
import ./win_chance { certain }

// The dice that follow a word such as "lean", in a move.
fn job(line: Str, word: Str) -> List<Int> {
  (line.cut_text(word).1 else "")
    .cut(',').0
    .cut('f').0
    .cut('l').0
    .words()
    .filter_map(die => die.trim_chars(".").to_int())
}

// One of your gambles, as the referee saw it.
data Bet {
  round: Int,
  dice: Int,
  pull: Int,
  unbanked: Int,
  risk: Int,  // the chance of falling, in 7776ths
  ruling: Ruling,
  fell: Bool,
}

// Whether the review's three lines on a gamble are true of this one.
fn Bet.is_told_by(self, told: [Text]) -> Bool {
  numbers(told[0]) == [@round, @unbanked, @dice, @pull]
    and stated_risk(told[1]) == @risk
    and told[1].ends_with(if @fell { "You fell." } else { "You held on!" })
    and @ruling.deserves(told[2])
}

type Referee {
  nerve: Int,
  is_yours: Bool = false,
  banked: [Int; 2] = [0, 0],  // Bobo's, and yours
  turns: [Int; 2] = [0, 0],
  gap: Int = 150,
  wobbles: [Int; 5] = [0; 5],
  rolls: Int = 0,
  hand: List<Int> = [],
  lean: Int = 0,
  sums: List<Int> = [],  // the numbers that the last move has to be explained with
  unbanked: Int = 0,
  passed: List<Int> = [],
  gambles: List<Bet> = [],
  lost: Int = 0,
  is_done: Bool = false,  // The turn has ended, in a bank or a fall.
  is_over: Bool = false,
  openers_solver: OpenerSolver = OpenerSolver(),
}

fn Referee.pull(self) -> Int { @lean + @wobbles[@rolls] }

// The next roll's chance of falling, in 7776ths.
fn Referee.risk(self) -> Int {
  var falls = 0
  for roll in 0..7776 {
    var pips = 0
    for die in 0..5 - @rolls { pips += roll / 6.pow(die) % 6 + 1 }
    if pips < @pull() { falls += 1 }
  }

  falls
}

fn Referee.is_openers_turn(self) -> Bool { @turns[0] != @turns[1] }

// The clowns have met, and this turn makes their turns equal.
fn Referee.is_last_turn(self) -> Bool { @gap == 0 and not @is_openers_turn() }

fn Referee.has_opener_met(self) -> Bool { @gap == 0 and @is_openers_turn() }

fn Referee.opener(self) -> Opener { Opener(@model(), @passed) }

fn Referee.model(self) -> Model {
  Model {
    deficit: @banked[Int(not @is_yours)] - @banked[Int(@is_yours)],
    wobbles: @wobbles[@rolls..],
    lean: @lean,
    unbanked: @unbanked,
  }
}

// Judges the roll that has just landed.
fn Referee.bet(edit self) -> Bet {
  Bet {
    round: @turns[1],
    dice: @hand.size,
    pull: @pull(),
    unbanked: @unbanked,
    risk: @risk(),
    ruling: Ruling.on(edit @openers_solver, @opener(), @gap, opens: @is_openers_turn()),
    fell: @hand.sum() < @pull(),
  }
}

fn stated_risk(line: Str) -> Int {
  fraction = numbers((line.cut_text("falling").1 else "").cut('(').0)
  denominator = fraction.get(1) else 1
  expect 7776 % denominator == 0 and fraction[0].gcd(denominator) == 1
  fraction[0] * 7776 / denominator
}

fn Referee.start_turn(edit self, line: Str) {
  expect numbers(line)[1..3] == [@banked[1], @banked[0]]
  expect (numbers(line).get(3) else 0) == @gap
  expect @hand.is_empty() and (@gap > 0 or @turns[0] != @turns[1])
  expect @turns == [0, 0] or (@is_done and line.contains("your turn") != @is_yours)
  @is_yours = line.contains("your turn")
  @turns[Int(@is_yours)] += 1
  expect numbers(line)[0] == @turns[Int(@is_yours)]
  @is_done = false
  @wobbles = model.wobbles_from(@passed)
  @passed.clear()
  @rolls = 0
  @lean = 0
  @unbanked = 0
}

fn Referee.see_move(edit self, line: Str) {
  used = job(line, "step") + job(line, "lean") + job(line, "flail")
  expect (used + bracketed(line)).sorted() == @hand.sorted()
  @make_move(line)
}

fn Referee.make_move(edit self, line: Str) {
  (step, lean, flail) = (job(line, "step"), job(line, "lean"), job(line, "flail"))
  expect step.size == 1
  @lean += lean.sum()
  spare = step[0] + flail.sum() - @pull()
  expect spare >= 0
  earned = @lean * step[0] * if spare == 0 { 2 } else { 1 }
  @sums = [step[0] + flail.sum(), @pull(), @lean, step[0]]
  if spare == 0 and earned > 0 { @sums.push(2) }
  @sums.push(earned)
  @unbanked += earned
  @gap = max(@gap - step[0], 0)
  for die in step + lean + flail {
    _ = @hand.remove(@hand.find(die) else panic("that die wasn't rolled"))
  }

  @passed.extend(@hand)
  @hand.clear()
  @rolls += 1
}

// Checks a move of Bobo's, or one that's hinted at, against the rules for the last round.
fn Referee.check_move(edit self, line: Str) {
  moves = @model().moves(@hand)
  var solver = Solver(), after = copy self
  after.make_move(line)
  if @has_opener_met() {
    expect @openers_solver.best(after.opener()) == @openers_solver.best_with(@opener(), @hand)
    return
  }

  if @is_openers_turn() {
    hopeful = moves.filter(((step, next)) => step < @gap or solver.can_get_ahead(next))
    if after.gap == 0 and @hand.size <= 4 {
      expect hopeful.is_empty() or hopeful.any(((step, _)) => step >= @gap)
      expect @openers_solver.best(after.opener())
        == @openers_solver.best_with(@opener(), @hand, @gap)
    } else {
      expect (after.gap > 0 or solver.can_get_ahead(after.model())) == not hopeful.is_empty()
    }

    return
  }

  is_sure = solver.has_sure_win(@model(), @gap, @hand)
  expect solver.is_sure_win(after.model(), after.gap) == is_sure

  endings = moves.filter(((step, _)) => step >= @gap)
  best = endings.map(((_, next)) => solver.best(next)).max() else return
  expect after.is_last_turn()
    == if is_sure { best.0 == 2 * ways } else { endings == moves or best.0 > 0 }
  if after.is_last_turn() { expect solver.best(after.model()) == best }
}

// Checks a choice that's hinted at, or one of Bobo's that's within its nerve.
fn Referee.check_choice(edit self, will_roll: Bool) {
  if @has_opener_met() {
    expect will_roll == @openers_solver.should_roll(@opener())
    return
  }

  var solver = Solver()
  if not @is_openers_turn() and @gap > 0 and solver.is_sure_win(@model(), @gap) {
    expect will_roll
    return
  }

  if not @is_openers_turn() and @gap > 0 and @model().effect_in(@gap) == :only_loses {
    expect not will_roll
    return
  }

  // If both are as good, either will do.
  now = if @is_last_turn() { @model() } else { @model().for_applause() }
  expect solver.best(now) == if will_roll { solver.rolling(now) } else { now.banking() }
}

// Whether the next roll is called for by winning, and not just by applause.
fn Referee.is_roll_to_win(edit self) -> Bool {
  if @has_opener_met() {
    return @openers_solver.rolling(@opener()).0 > @openers_solver.banking(@opener()).0
  }

  if @is_last_turn() { return @model().points_gained() > 0 }
  var solver = Solver()
  not @is_openers_turn() and solver.is_sure_win(@model(), @gap)
}

fn Referee.check_bobos_choice(edit self, will_roll: Bool) {
  if 100 * @risk() > @nerve * 7776 {
    expect will_roll == @is_roll_to_win()
  } else {
    @check_choice(will_roll)
  }
}

fn Referee.see(edit self, line: Str) {
  if line.starts_with("=== Round") {
    @start_turn(line)
  } else if line.strip_prefix(whisper) is some(hint) {
    if @hand.is_empty() { @check_choice(hint == "roll") } else { @check_move(hint) }
  } else if line.contains("chance of falling is") {
    expect stated_risk(line) == @risk()
    if not @is_yours { expect numbers(line)[0] == 5 - @rolls }
    if not @is_yours and @rolls > 0 { @check_bobos_choice(not line.contains("Not for me")) }
  } else if line.starts_with("You roll") or line.starts_with("Bobo rolls") {
    expect not @is_done and @hand.is_empty() and bracketed(line).size == 5 - @rolls
    @hand = bracketed(line)
    expect numbers(line) == @hand + [@pull(), @lean, @wobbles[@rolls]]
    if @is_yours and @unbanked > 0 and @risk() > 0 { @gambles.push(@bet()) }
  } else if line.starts_with("  You: ") or line.starts_with("  Bobo: ") {
    if not @is_yours { @check_move(line) }
    @see_move(line)
  } else if line.starts_with("  Balance") {
    expect numbers(line) == @sums and line.contains("GASP!") == (@sums.size == 6)
  } else if line.starts_with("The wire shakes") {
    expect numbers(line) == @wobbles[..]
  } else if line == "The wire is still." {
    expect @wobbles == [0; 5]
  } else if line.starts_with("You have ") {
    expect numbers(line) == [@unbanked, @pull(), 5 - @rolls]
  } else if line.starts_with("The last turn") {
    needed = @model().deficit + 1
    expect @is_last_turn() and numbers(line).first() == if needed > 0 { needed } else { none }
  } else if line.starts_with("Only ") {
    expect numbers(line)[0] == @hand.sum() and (numbers(line).get(1) else 0) == @unbanked
  } else if line.starts_with("The wire twangs") {
    expect @hand.sum() < @pull() and bracketed(line) == @hand
    if @is_yours { @lost += @unbanked }
    @passed.extend(@hand)
    @hand.clear()
    @is_done = true
  } else if line.contains("You bank ") or line.contains("Bobo banks ") {
    expect not @is_done and @hand.is_empty() and numbers(line) == [@unbanked]
    @banked[Int(@is_yours)] += @unbanked
    @is_done = true
  } else if line.starts_with("=== The curtain falls") {
    expect @is_done and @is_last_turn() and numbers(line) == [@banked[1], @banked[0]]
    expect line.contains("You win") == (@banked[1] > @banked[0])
    expect line.contains("Bobo wins") == (@banked[0] > @banked[1])
    @is_over = true
  } else if line.starts_with("You took") {
    expect (numbers(line).get(0) else 0) == @gambles.size
    expect (numbers(line).get(1) else 0) == @lost
    expect (numbers(line).get(2) else 0) == @gambles.count(bet => bet.fell)
  }
}

fn Referee.check_review(self, heard: [Text]) {
  printed = heard.join("\n")
  if @gambles.is_empty() {
    expect not printed.contains("boldest") and not printed.contains("worst")
    return
  }

  (boldest, worst) = (story(printed, "boldest"), story(printed, "worst"))
  most = @gambles.map(bet => (bet.risk, bet.unbanked)).max()
  expect @gambles.any(bet => (bet.risk, bet.unbanked) == most and bet.is_told_by(boldest))

  least = @gambles.map(bet => bet.ruling.rank()).min()
  expect @gambles.any(bet => bet.ruling.rank() == least and bet.is_told_by(worst))
}

// Checks all that was printed in a show.
fn check_show(heard: [Text], nerve: Int = 100) {
  var referee = Referee { nerve }
  start = heard.find_where(line => line.starts_with("===")) else panic("no turn began")
  for line in heard[start..] { referee.see(line) }
  expect referee.is_over

  // The meeting and the last turn are each announced once.
  for words in ["Honk!", "The last turn"] {
    expect heard.count(line => line.starts_with(words)) == 1
  }

  referee.check_review(heard)

  // The notes count each of your moves, and each time that you were asked to roll or bank.
  choices = heard.count(line => line.starts_with("  You: ") or line.ends_with("Roll or bank?"))
  expect heard.any(line => line.starts_with(notes_heading) and numbers(line)[1] == choices)
  expect heard.all(line => line.size <= 80)
}

// The choice of yours that this line shows to have been made, as it's spelled.
fn Referee.choice_in(self, line: Str) -> Str? {
  if line.starts_with("You roll") and @rolls > 0 { return "roll" }
  if line.starts_with("You bank") { return "bank" }
  (try line.strip_prefix("  You: ")).cut(',').0.trim_suffix(".")
}

fn choice_of(words: Str) -> Choice {
  if words == "roll" { return :roll }
  if words == "bank" { return :bank }
  lean: List<Face> = job(words, "lean").map(die => die)
  flail: List<Face> = job(words, "flail").map(die => die)
  :assign(Move { step: job(words, "step")[0], lean, flail })
}

fn decimal(tenths: Int) -> Text { (F64(tenths) / 10.0).to_fixed(1) }

fn verdict_on(harm: Harm, is_move: Bool) -> Text {
  match harm {
    :lower_chance(parts) => {
      percent = F64(Int(parts * 1_000_000_000_000 / certain)) / 1e10
      amount = if percent < 0.05 { "under 0.1" } else { percent.to_fixed(1) }
      "That cut your chance of winning by {amount} percentage points."
    }
    :sure_win_lost => "That gave up a sure win."
    :sure_loss => "That was heading for a sure loss."
    :applause(tenths) => {
      ending = if is_move { ", counting 4 for each pip passed" } else { "" }
      "That cost {decimal(tenths)} applause on average{ending}."
    }
  }
}

// One of your slips, as the referee saw it. Its cost is 0 if it's about winning.
data Note { chosen: Text, tenths: Int, lines: List<Text> }

fn Referee.note(self, edit marker: Marker, chosen: Str, hint: Str) -> Note? {
  scene = Scene {
    turn: @model(),
    hand: @hand,
    passed: @passed,
    gap: @gap,
    opens: @is_openers_turn(),
  }

  harm = try marker.harm(scene, choice_of(chosen), choice_of(hint))
  rolled = if @hand.is_empty() {
    (5 - @rolls).with_noun("die", "dice")
  } else {
    "[{@hand.map(die => "{die}").join(" ")}]"
  }

  lines: List<Text> = [
    "  Round {@turns[1]}: {rolled}, lean {@lean}, wobble {@wobbles[@rolls]}, {@unbanked} unbanked.",
    "  You chose {chosen}. Better was {hint}.",
    "  {verdict_on(harm, is_move: not @hand.is_empty())}",
  ]
  Note { chosen, tenths: if harm is :applause(tenths) { tenths } else { 0 }, lines }
}

fn closing_notes(notes: [Note], choices: Int) -> List<Text> {
  var lines: List<Text> = [
    "{notes_heading}{notes.size.with_noun("slip", "slips")} in {choices} choices.",
  ]
  [moves, banks, rolls] = ["step", "bank", "roll"].map(word => {
    decimal(notes.filter(note => note.chosen.starts_with(word)).sum(note => note.tenths))
  }) else panic("there are three kinds")

  if notes.any(note => note.tenths > 0) {
    lines.push("Applause given away: {moves} by moves, {banks} by banking, {rolls} by rolling.")
  }

  by_cost = List.filled_by(notes.size, at => at).sorted_by(at => -notes[at].tenths)
  for at, note in notes {
    if note.tenths == 0 or by_cost.first_items(3).has(at) { lines += [""] + note.lines }
  }

  lines
}

// Checks a coached show in which a hint came before each choice, and returns its slips.
fn check_notes(heard: [Text], nerve: Int = 100) -> List<Note> {
  var referee = Referee { nerve }, marker = Marker(), notes = List<Note>(), choices = 0
  var hint = "", coached = List<Text>()
  start = heard.find_where(line => line.starts_with("===")) else panic("no turn began")
  end = heard.find_where(line => line.starts_with(notes_heading)) else panic("there are no notes")
  for line in heard[start..end] {
    if line.starts_with("=== Round") { marker = Marker() }
    if line.strip_prefix(whisper) is some(words) { hint = words }
    if line.starts_with("  You chose ") or line.starts_with("  That ") {
      coached.push(line)
      continue
    }

    if referee.choice_in(line) is some(chosen) {
      choices += 1
      if referee.note(edit marker, chosen, hint) is some(note) {
        expect coached == note.lines[1..]
        coached.clear()
        notes.push(note)
      }
    }

    expect coached.is_empty()
    referee.see(line)
  }

  expect referee.is_over and heard[end..] == closing_notes(notes, choices)
  expect heard.all(line => line.size <= 80)
  notes
}

test "a whole show follows the printed rules" {
  set_time_limit(120s)
  check_show(play_show(:daredevil, each(1..=12), each(Clown.all)))
}

test "a close show follows the rules, and Bobo and the hints choose as the exact model does" {
  set_time_limit(120s)
  check_show(play_show(:pupil, each(1..=12), each(Clown.all)))
}

test "a show with one of the rarer endings follows the rules" {
  set_time_limit(120s)
  (seed, words) = each((2, "right to try"), (20, "would have won"), (786, "It's a tie!"))
  heard = play_show(:pupil, seed, :bobo)
  expect heard.any(line => line.contains(words))
  check_show(heard)
}

test "a show whose review says what an opener's roll did to its chance follows the rules" {
  set_time_limit(120s)
  (seed, words) = each((31, "cut your chance"), (66, "raised your chance"))
  heard = play_show(:pupil, seed, :you)
  expect heard.any(line => line.contains(words))
  check_show(heard)
}

test "the coach and the notes tell just the slips that the model finds" {
  set_time_limit(120s)
  expect not check_notes(play_show(:understudy, each(1..=3), each(Clown.all))).is_empty()
}

test "the coach and the notes agree with the model on slips that are about winning" {
  set_time_limit(120s)
  (seed, opener, words) = each(
    (26, Clown.you, "cut your chance"),
    (28, Clown.bobo, "cut your chance"),
    (38, Clown.bobo, "a sure win"),
    (74, Clown.bobo, "a sure loss"),
  )
  expect check_notes(play_show(:understudy, seed, opener))
    .any(note => note.lines[2].contains(words))
}

// The referee only uses the nerve to check Bobo's choices to roll or bank.
test "nerve changes no move of Bobo's, and no hint, verdict or slip" {
  set_time_limit(120s)
  (seed, nerve) = each((1, 0), (2, 5), (3, 20))
  heard = play_show(:understudy, seed, each(Clown.all), nerve)
  check_show(heard, nerve)
  expect not check_notes(heard, nerve).is_empty()
}
