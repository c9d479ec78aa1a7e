// Checks that the real dice are fair, and that they're the ones in a show.
import server/scenarios { run_command }
import ./shows/transcripts { with_tool }

// Whether these throws are spread over all the ways that they can land as fair dice would be. Their
// chi-squared has to be within five standard deviations of its mean, so too even a spread fails
// too.
fn looks_fair(throws: [List<Face>]) -> Bool {
  var times = List.filled(6.pow(throws[0].size), 0)
  for throw in throws {
    var way = 0
    for die in throw { way = 6 * way + die - 1 }
    times[way] += 1
  }

  expected = F64(throws.size) / F64(times.size)
  var chi_squared = 0.0
  for seen in times { chi_squared += (F64(seen) - expected).powi(2) / expected }
  freedom = F64(times.size - 1)
  (chi_squared - freedom).abs() < 5.0 * (2.0 * freedom).sqrt()
}

test "every way that a throw can land is as likely as any other" {
  count = each(1..=odds.max_dice)
  var cup = SeededCup(each(0, 7, 999_999_999))
  expect looks_fair(List.filled_by(80_000, _ => cup.throw(count)))
}

test "no die says anything about another, in its own turn or the next" {
  var cup = SeededCup(1)
  counts: List<DiceCount> = [5, 4, 3, 2, 1, 5, 4, 3, 2, 1]
  rounds = List.filled_by(3000, _ => counts.flat_map(count => cup.throw(count)))
  for second in 0..counts.sum() {
    for first in 0..second {
      expect looks_fair(rounds.map(round => [round[first], round[second]]))
    }
  }
}

test "the first throw of a show is fair, over all seeds" {
  expect looks_fair(List.filled_by(80_000, seed => SeededCup(seed).throw(5)))
}

test "a die that's slightly loaded, or that sometimes copies another, doesn't look fair" {
  var cup = SeededCup(1)
  loaded: List<List<Face>> =
    List.filled_by(80_000, at => if at % 50 == 0 { [6] } else { cup.throw(1) })
  expect not looks_fair(loaded)

  copied: List<List<Face>> = List.filled_by(3000, at => {
    pair = cup.throw(2)
    if at % 10 == 0 { [pair[0], pair[0]] } else { pair }
  })

  expect not looks_fair(copied)
}

test "a show's rolls are that cup's throws, in order" with scenarios {
  seed = each(-1, 0, 1, 2, 999_999_999)
  with_tool(() => {
    rolls = run_command("--seed {seed}").stdout.lines().filter(line => line.contains("] against"))
    expect rolls.size >= 2

    var cup = SeededCup(seed)
    for line in rolls {
      shown = (line.cut('[').1 else "").cut(']').0
      expect shown == dice.spaced(dice.biggest_first(cup.throw(shown.words().count())))
    }
  })
}
