// Runs a show: throws the dice, asks each clown what to do, and tells the player what happens.
import ./balance { Feat, Move }
import ./commands { Command }
import ./dice { Face }
import ./game { Clown, Game, Landing }
import ./narration
import ./nerve { Nerve, dares_to_roll, full_nerve }
import ./notes
import ./odds { Chance, DiceCount }
import ./picture
import ./planner
import ./review { Gamble }
import ./slips { Choice, Slip }

pub port Cup {
  throw(count: DiceCount) -> List<Face>
    guarded claim result.size == count
}

pub port Player {
  tell(text: Str)

  // Waits for the next line, and returns `ended` if there are no more.
  listen() within forever -> line(Text) | ended
}

type Quit {}

// Returns the player's next command that's for the game itself.
fn next_command(show: Game, reminder: Str) -> Command {
  loop {
    :line(line) = Player.listen() else fail Quit {}
    command = commands.parse(line) catch mistake {
      Player.tell("{mistake.message}\n{reminder}")
      continue
    }

    match command {
      :quit => fail Quit {}
      :hint => Player.tell(narration.hint(slips.hint(show).spell()))
      :help => Player.tell("\n{narration.rules}\n\n{reminder}")
      :assign(_) | :roll | :bank => return command
    }
  }
}

data Notebook {
  is_coaching: Bool,
  judged: List<Slip?> = [],  // each of the player's choices so far, or none if it was no slip
}

// What has been made of each choice that has been judged so far, in order.
spec fn choices_judged() -> [Slip?] { slips.judge.calls.map(call => call.result else none) }

// `show` is the game as it was before the choice.
fn Notebook.note(edit self, show: Game, chosen: Choice) {
  claim slips.judge.calls.size == 1
  claim before slips.judge(seen, judged) { seen == show and judged == chosen }
  claim @judged == old @judged + choices_judged() and @is_coaching == old @is_coaching

  // The coach speaks just when it's on and the choice was a slip.
  claim if @is_coaching and slips.judge(show, chosen) is some(made) {
    Player.tell.calls.size == 1 and Player.tell(notes.lesson(made)) called
  } else {
    Player.tell never called
  }

  slip = slips.judge(show, chosen)
  if @is_coaching and slip is some(made) { Player.tell(notes.lesson(made)) }
  @judged.push(slip)
}

// Asks until the player gives a move that holds, and plays it.
fn play_your_move(edit show: Game) -> (Move, Feat) {
  // Only a move that you typed is tried, and whatever you typed before it changed nothing.
  claim before Game.play(seen, move) {
    seen == old show and last next_command returned :assign(typed) and typed == move
  }

  claim if succeeds {
    last Game.play(after, move) returned feat and after == show and result == (move, feat)
  }

  claim if fails { show == old show }

  reminder = narration.move_reminder(show.turn)
  Player.tell(narration.ask_for_move)
  loop {
    :assign(move) = next_command(show, reminder) else {
      Player.tell(reminder)
      continue
    }

    feat = show.play(move) catch refusal {
      Player.tell(narration.refused(show.turn, refusal))
      continue
    }

    return (move, feat)
  }
}

fn play_bobos_move(edit show: Game) -> (Move, Feat) {
  move = planner.choose_move(show)
  feat = show.play(move) catch _ { panic("the planner only chooses moves that hold") }
  (move, feat)
}

fn assign_dice(edit show: Game, edit notebook: Notebook) {
  // You choose the jobs for your dice, and Bobo for its own.
  claim play_your_move.calls.size == Int((old show).turn.clown == :you)
  claim play_bobos_move.calls.size == Int((old show).turn.clown == :bobo)

  // Each move of yours that's accepted is judged once, as the game stood before it. None of Bobo's
  // is.
  claim slips.judge.calls.size == Int(succeeds and (old show).turn.clown == :you)
  claim before slips.judge(seen, chosen) {
    seen == old show and last play_your_move returned (move, _) and chosen == :assign(move)
  }

  claim notebook.judged == old notebook.judged + choices_judged()

  before = copy show
  (move, feat) = match before.turn.clown {
    :you => play_your_move(edit show)
    :bobo => play_bobos_move(edit show)
  }

  if before.turn.clown == :you { notebook.note(before, :assign(move)) }
  Player.tell(narration.performed(before.turn, move, feat))
  if before.turn.clown == :you { Player.tell(picture.standing(show)) }
  Player.tell("")
  if before.gap() > 0 and show.gap() == 0 {
    Player.tell(narration.meeting)
    if show.is_last_turn() { Player.tell(narration.last_turn(show)) }
  }
}

fn you_choose_to_roll(show: Game, falling: Chance) -> Bool {
  // Nothing but your own word makes you roll, or bank.
  claim if succeeds {
    last next_command returned command and command == if result { :roll } else { :bank }
  }

  Player.tell(narration.ask_to_roll(show.turn, falling))
  loop {
    match next_command(show, narration.choice_reminder) {
      :roll => return true
      :bank => return false
      else => Player.tell(narration.choice_reminder)
    }
  }
}

// The first roll of a turn isn't a choice, since there's nothing to lose by it.
fn will_roll(show: Game, nerve: Nerve, edit notebook: Notebook) -> Bool {
  // The chance that's stated is the one for the roll that comes next.
  claim before narration.bobo_decides(_, stated, _) {
    stated == odds.chance_of_falling(show.turn.stance(), show.turn.dice_left)
  }

  claim before narration.ask_to_roll(_, stated) {
    stated == odds.chance_of_falling(show.turn.stance(), show.turn.dice_left)
  }

  // Bobo tells you its chance, and what it then does, whenever it has dice left to roll.
  claim if succeeds and show.turn.clown == :bobo and show.turn.dice_left > 0 {
    last narration.bobo_decides(_, _, said) returned words
      and said == result
      and Player.tell(words) called
  }

  // Either clown has to make the first roll, and can't make a sixth. In between, you're asked.
  claim if show.turn.dice_left == odds.max_dice { succeeds and result }
  claim if show.turn.dice_left == 0 { succeeds and not result }
  claim if succeeds and show.turn.clown == :you and 0 < show.turn.dice_left < odds.max_dice {
    you_choose_to_roll returned result
  }

  // Bobo goes by its nerve, which has no part in your turn.
  claim if succeeds and show.turn.clown == :bobo and 0 < show.turn.dice_left < odds.max_dice {
    result == dares_to_roll(show, nerve)
  }

  claim if show.turn.clown == :you { dares_to_roll never called }

  // Each answer that you give is judged once, and nothing else is.
  claim slips.judge.calls.size
    == Int(succeeds and show.turn.clown == :you and 0 < show.turn.dice_left < odds.max_dice)
  claim before slips.judge(seen, chosen) {
    seen == show
      and last you_choose_to_roll returned rolls
      and chosen == if rolls { :roll } else { :bank }
  }

  claim notebook.judged == old notebook.judged + choices_judged()

  turn = show.turn
  if turn.dice_left == 0 { return false }

  is_first = turn.dice_left == odds.max_dice
  falling = odds.chance_of_falling(turn.stance(), turn.dice_left)
  match turn.clown {
    :you if is_first => true
    :you => {
      rolls = you_choose_to_roll(show, falling)
      notebook.note(show, slips.answer(rolls))
      rolls
    }
    :bobo => {
      rolls = is_first or dares_to_roll(show, nerve)
      Player.tell(narration.bobo_decides(turn, falling, rolls))
      rolls
    }
  }
}

// The gambles among the rolls that have been weighed so far, in order.
spec fn gambles_taken() -> [Gamble] {
  review.gamble.calls.filter_map(call => call.result else none)
}

fn roll_dice(edit show: Game, edit gambles: List<Gamble>) -> Landing {
  // The dice are thrown once, and those are the dice that count. Bobo decides nothing meanwhile.
  claim Cup.throw.calls.size == 1 and Game.roll.calls.size == 1
  claim before Game.roll(_, counted) {
    last Cup.throw returned thrown and is_permutation(counted, thrown)
  }

  claim planner.should_roll never called and planner.choose_move never called
  claim dares_to_roll never called

  // Each of your rolls is weighed once, as the game stood before it and as it really landed.
  // None of Bobo's is.
  claim review.gamble.calls.size == Int((old show).turn.clown == :you)
  claim before review.gamble(seen, landing) { seen == old show and Game.roll returned landing }
  claim identical(gambles, old gambles + gambles_taken())

  before = copy show
  roll = dice.biggest_first(Cup.throw(show.turn.dice_left))
  landing = show.roll(roll)
  Player.tell(narration.rolled(before.turn, roll))
  if landing == :fell {
    Player.tell(picture.falling(before))
    Player.tell(narration.fell(before.turn, roll))
  }

  if before.turn.clown == :you and review.gamble(before, landing) is some(taken) {
    gambles.push(taken)
  }

  landing
}

fn play_turn(edit show: Game, nerve: Nerve, edit gambles: List<Gamble>, edit notebook: Notebook) {
  claim identical(gambles, old gambles + gambles_taken())
  claim notebook.judged == old notebook.judged + choices_judged()

  Player.tell(narration.turn_heading(show))
  if show.is_last_turn() { Player.tell(narration.last_turn(show)) }

  while will_roll(show, nerve, edit notebook) {
    invariant identical(gambles, old gambles + gambles_taken())
    invariant notebook.judged == old notebook.judged + choices_judged()

    if roll_dice(edit show, edit gambles) == :fell { return }
    assign_dice(edit show, edit notebook)
  }

  if show.turn.clown == :bobo { Player.tell(picture.standing(show)) }
  Player.tell(narration.banked(show.turn))
  show.bank()
}

pub fn perform(opener: Clown, is_coaching: Bool = false, nerve: Nerve = full_nerve) {
  // No roll exists until a clown has chosen to make it.
  claim never uses Cup except [roll_dice]
  claim before roll_dice(rolling) {
    last will_roll(asked) returned true
      and asked == rolling
      and roll_dice.calls.size < will_roll.calls.size
  }

  // Applause is only banked by a clown who has just chosen not to roll.
  claim before Game.bank(banking) { last will_roll(asked) returned false and asked == banking }

  // Bobo has the same nerve all through the show, and it's only consulted about rolling.
  claim before will_roll(_, given) { given == nerve }
  claim never uses dares_to_roll except [will_roll]

  // The show goes on until it's over, unless you leave.
  claim before narration.ending(ended) { ended.is_over or play_turn failed _ }

  // No other roll counts, or is reviewed. The review gets every gamble, even if you leave early.
  claim never uses Game.roll except [roll_dice]
  claim never uses review.gamble except [roll_dice]
  claim before review.report(reported) { identical(reported, gambles_taken()) }
  claim review.report.calls.size == 1

  // You make no other choices, and no others are judged. The notes get them all, even if you leave
  // early.
  claim never uses play_your_move except [assign_dice]
  claim never uses you_choose_to_roll except [will_roll]
  claim never uses slips.judge except [assign_dice, will_roll]
  claim before notes.report(reported) { reported == choices_judged() }
  claim notes.report.calls.size == 1

  Player.tell("ALMOST FALLING OFF\n\n{narration.rules}")
  var show = Game.new(opener), gambles = List<Gamble>(), notebook = Notebook { is_coaching }
  while not show.is_over {
    play_turn(edit show, nerve, edit gambles, edit notebook) catch Quit(_) { break }
  }

  Player.tell(narration.ending(show))
  Player.tell(review.report(gambles))
  Player.tell("\n{notes.report(notebook.judged)}")
}
