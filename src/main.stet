// Connects the show to the terminal and to a cup of dice.
import cli
import io
import ./cup { SeededCup }
import ./nerve { Nerve, full_nerve }
import ./stage { Cup, Player }

// A dice game for two clowns on a high wire: you, and Bobo the computer.
data Options {
  coach: Bool,  // point out each slip at once, as well as in the ringmaster's closing notes
  first: Bool,  // take the first turn, and leave the last to Bobo
  // the highest chance of falling, in percent, that Bobo accepts for more applause
  nerve: Nerve = full_nerve,
  seed: Int?,  // play with the dice that this number gives
}

Options is cli.Cli { nerve as "--nerve N", seed as "--seed N" }

type Keyboard { input: io.Reader, failure: io.Error? = none }

Keyboard is Player {
  fn tell(self, text: Str) { Console.print(text) }

  fn listen(edit self) -> Player.listen {
    line = @input.read_line() catch e {
      @failure = e
      return :ended
    }

    if line is some(typed) { :line(typed.utf8_lossy()) } else { :ended }
  }
}

fn main() -> u8 {
  options = cli.read<Options>("almost-falling-off") catch e { return cli.report(e) }
  seed = options.seed else Random.below(1_000_000_000)
  var cup = SeededCup(seed), keyboard = Keyboard { input: io.stdin() }
  with Cup = edit cup, Player = edit keyboard {
    stage.perform(
      if options.first { :you } else { :bobo },
      is_coaching: options.coach,
      nerve: options.nerve,
    )
  }

  // The seed would give the rolls away, so it's only shown afterward.
  var replay = "--seed {seed}"
  if options.first { replay.add(" --first") }
  if options.nerve < full_nerve { replay.add(" --nerve {options.nerve}") }
  Console.print("\nTo play with the same dice: {replay}")
  if keyboard.failure is some(e) { return io.report(2, "almost-falling-off: {e}") }
  0
}
