// Players who go through a whole show, for the referee to check.
import random
import ./dice { Face }
import ./game { Clown }
import ./odds { DiceCount }
import ./positions/drawn { draw_dice }
import ./printout { bracketed, whisper }
import ./stage { Cup, Player }

type FairCup { rng: random.Rng }

FairCup is Cup {
  fn throw(edit self, count: DiceCount) -> List<Face> { draw_dice(edit @rng, count) }
}

pub type Style =
  // Gives its dice random jobs until a move is accepted, and usually rolls again.
  | daredevil
  // Asks for a hint at every question. It makes each move that it's told to, and so keeps the show
  // close, but it often rolls when it's told to bank.
  | pupil
  // Asks for a hint at every question, and takes two in three. Otherwise it types something at
  // random, which may be refused. It's the one who plays with the coach.
  | understudy

type Actor { style: Style, rng: random.Rng, heard: List<Text> = [], hand: List<Int> = [] }

Actor is Player {
  fn tell(edit self, text: Str) {
    if text.starts_with("You roll") { @hand = bracketed(text) }
    for line in text.lines() { @heard.push(line) }
  }

  fn listen(edit self) -> Player.listen { :line(@answer(@heard[@heard.size - 1])) }
}

fn Actor.answer(edit self, last_heard: Str) -> Text {
  match (@style, last_heard.strip_prefix(whisper)) {
    (:daredevil, _) if not last_heard.ends_with("Roll or bank?") => @random_move()
    (:daredevil, _) => if @rng.below(4) == 0 { "bank" } else { "roll" }
    (:pupil | :understudy, none) => "hint"
    (:pupil, some(hint)) => if hint == "bank" and @rng.below(4) == 0 { "roll" } else { hint }
    (:understudy, some(hint)) => if @rng.below(3) > 0 { hint } else { @random_line() }
  }
}

fn Actor.random_line(edit self) -> Text {
  match @rng.below(4) {
    0 => "roll"
    1 => "bank"
    else => @random_move()
  }
}

fn Actor.random_move(edit self) -> Text {
  @rng.shuffle(edit @hand)
  var line = "s{@hand[0]}"
  for die in @hand[1..] { line.add(["l{die}", "f{die}", ""][@rng.below(3)]) }
  line
}

// Returns the lines that are printed.
pub fn play_show(style: Style, seed: Int, opener: Clown, nerve: Int = 100) -> List<Text> {
  var cup = FairCup { rng: random.stream(seed, 0) }
  var player = Actor { style, rng: random.stream(seed, 1) }
  with Cup = edit cup, Player = edit player {
    stage.perform(opener, is_coaching: style == :understudy, nerve: nerve)
  }

  player.heard
}
