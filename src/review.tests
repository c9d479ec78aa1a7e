import ./dice { Face }
import ./positions/staged { first_turn, perform, quick_turn, stroll }

const even_bet = Gamble {
  round: 1,
  dice: 1,
  pull: 4,
  unbanked: 20,
  falling: Chance { numerator: 1, denominator: 2 },
  stakes: :applause,
  gain: 2.7,
  landing: :held,
}

// Returns your last turn, after some rolls that earned 6 each. Bobo leads by 6 for each `sixes`.
fn last_turn(sixes: Face, rolls: Int) -> Game {
  var show = Game.new(:bobo)
  stroll(edit show, 24)
  quick_turn(edit show, 6, [sixes])
  for roll in 0..rolls {
    perform(edit show, 1, if roll == 0 { [6] } else { [] })
  }

  show
}

test "a roll that risks nothing isn't a gamble" {
  lean: List<Face> = each([], [4])
  var show = Game.new(:you)
  perform(edit show, 6, lean)
  expect gamble(show, :held) is none
}

test "a gamble is judged by what was known before the roll" {
  show = first_turn(4, [1, 1, 1, 1])

  // A 4, 5 or 6 earns 32, 20 or 24, and the rest lose 16. That's 28 in 6 rolls.
  landing = each(Landing.all)
  taken = gamble(show, landing) else panic("the roll risks nothing")
  expect taken == Gamble { ..even_bet, unbanked: 16, gain: taken.gain, landing }
  expect (taken.gain - 28.0 / 6.0).abs() < 1e-9
}

test "on the last turn, a gamble is judged by the result of the show" {
  expect stakes_of(last_turn(1, rolls: 2)).0 == :risks_a_win
  expect stakes_of(last_turn(4, rolls: 4)).0 == :risks_a_tie
  expect stakes_of(last_turn(2, rolls: 2)).0 == :only_hope  // It's a tie, but the odds are good.
  expect stakes_of(last_turn(6, rolls: 4)).0 == :only_hope
}

test "the verdict says what banking would have done" {
  (sixes, rolls, verdict) = each(
    (1, 2, "Banking would have won you the show!"),
    (4, 4, "Banking would have tied the show, and the odds were against doing better."),
    (6, 4, "Banking couldn't have won the show, so you were right to try."),
  )
  taken = gamble(last_turn(sixes, rolls), :held) else panic("the roll risks nothing")
  expect report([taken]).ends_with(verdict)
}

test "a roll that's as likely to lose a tie as to win is judged by its applause" {
  var show = last_turn(4, rolls: 0)
  perform(edit show, 3, [4])
  for _ in 0..3 { perform(edit show, 1) }
  expect show.turn.unbanked == show.deficit()
  expect stakes_of(show).0 == :applause
}

test "the boldest is the likeliest fall, and the worst is the worst choice" {
  bold = Gamble { ..even_bet, round: 2, pull: 6, falling: Chance { numerator: 5, denominator: 6 } }
  greedy = Gamble { ..even_bet, round: 3, unbanked: 200, gain: -87.3 }
  unlucky = Gamble { ..even_bet, round: 4, landing: :fell }
  expect report([even_bet, bold, greedy, unlucky]) == """
    You took 4 gambles, and lost 20 applause in 1 fall.

    Your boldest gamble:
      In round 2 you risked 20 applause on 1 die against a pull of 6.
      Your chance of falling was 5/6 (about 83%). You held on!
      A sound bet: on average it does 2.7 applause better than banking.

    Your worst gamble:
      In round 3 you risked 200 applause on 1 die against a pull of 4.
      Your chance of falling was 1/2 (about 50%). You held on!
      On average, that roll does 87.3 applause worse than banking.
    """

  expect boldest([even_bet, greedy, unlucky]) == greedy
  expect worst([greedy, Gamble { ..even_bet, stakes: :risks_a_win }]).stakes == :risks_a_win
  expect worst([Gamble { ..greedy, stakes: :only_hope }, even_bet]) == even_bet
}

fn gamble_after(lean: Face, steps: [Face]) -> Gamble {
  gamble(first_turn(lean, steps), :held) else panic("the roll risks nothing")
}

test "of two gambles whose gains print alike, the worse is the worst" {
  better = gamble_after(4, [6, 6, 5])  // It gains 21.44.
  worse = gamble_after(5, [6, 6, 1])   // It gains 21.36.
  expect better.verdict() == worse.verdict()
  expect worst([better, worse]) == worse
}

test "a show with one gamble, or none" {
  expect report([even_bet]).contains("Your boldest gamble was also your worst:")
  expect report([]).starts_with("You took no gambles.")
}
