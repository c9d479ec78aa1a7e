// The real dice, which come from a seeded generator.
import random
import ./dice { Face }
import ./odds { DiceCount }
import ./stage { Cup }

pub type SeededCup { rng: random.Rng }

pub fn SeededCup.new(seed: Int) -> SeededCup { SeededCup { rng: random.new(seed) } }

pub SeededCup is Cup {
  fn throw(edit self, count: DiceCount) -> List<Face> {
    // Each die is a draw of its own, from 1 to 6.
    claim before random.Rng.between(_, low, high) { low == 1 and high == 6 }
    claim random.Rng.between.calls.size == count
    claim every at, die in result { random.Rng.between.calls[at].result == die }

    List.filled_by(count, _ => @rng.between(1, 6))
  }
}
