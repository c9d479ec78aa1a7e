// Reads the lines that the player types.
import ./balance { Move }
import ./dice { Face }

pub type Command = assign(Move) | roll | bank | hint | help | quit

pub table Mistake | message: Str {
  unknown         | "I didn't catch that."
  not_a_face      | "A die shows 1 to 6."
  no_dice         | "Say which dice each job gets."
  not_one_step    | "Step with exactly one die."
}

type Job = step | lean | flail

// Splits a line into words and single digits, so that "s6 l41" reads as "s 6 l 4 1".
fn tokens(line: Str) -> List<Text> {
  var spaced = ""
  for c in line.lower_ascii().chars {
    if c.is_digit() {
      spaced.add(" {c} ")
    } else {
      spaced.push_char(if c == ',' { ' ' } else { c })
    }
  }

  spaced.words().map(word => copy word)
}

fn parse_move(words: [Text]) -> Move {
  var jobs = List<(Job, List<Face>)>()
  for word in words {
    if word.to_int() is some(number) and word.size == 1 {
      if jobs.is_empty() { fail Mistake.unknown }
      jobs[jobs.size - 1].1.push(Face.of(number) else fail Mistake.not_a_face)
    } else {
      job = Job.all.first_where(job => job.name.starts_with(word)) else fail Mistake.unknown
      jobs.push((job, []))
    }
  }

  if jobs.any(((_, faces)) => faces.is_empty()) { fail Mistake.no_dice }
  [step] = dice_for(jobs, :step) else fail Mistake.not_one_step
  Move { step, lean: dice_for(jobs, :lean), flail: dice_for(jobs, :flail) }
}

fn dice_for(jobs: [(Job, List<Face>)], wanted: Job) -> List<Face> {
  jobs.filter(((job, _)) => job == wanted).flat_map(((_, faces)) => faces)
}

pub fn parse(line: Str) -> Command {
  words = tokens(line)
  match words {
    [] => fail Mistake.unknown
    ["r"] | ["roll"] => :roll
    ["b"] | ["bank"] => :bank
    ["h"] | ["hint"] => :hint
    ["?"] | ["help"] | ["rules"] => :help
    ["q"] | ["quit"] => :quit
    else => :assign(parse_move(words))
  }
}

// Writes a move as the player would type it.
pub fn spell(move: Move) -> Text {
  var line = "step {move.step}"
  if not move.lean.is_empty() { line.add(" lean {dice.spaced(move.lean)}") }
  if not move.flail.is_empty() { line.add(" flail {dice.spaced(move.flail)}") }
  line
}
