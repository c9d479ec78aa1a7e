// Every way that a roll can land, and every move that it allows.
import ./balance { Feat, Move, Stance }
import ./dice { Face }
import ./odds { DiceCount }

// Returns every move that holds, with what it achieves.
pub fn safe_moves(stance: Stance, roll: [Face]) -> List<(Move, Feat)> {
  var safe = List<(Move, Feat)>()
  for step_at, step in roll {
    if roll[..step_at].has(step) { continue }  // An equal die has been tried already.

    var moves: List<Move> = [Move { step }], pips_left = roll.sum() - step
    for at, die in roll {
      if at == step_at { continue }
      moves = moves.flat_map(move => with_each_job(move, die))
      pips_left -= die

      // To save time, drop those that would topple even if all the remaining dice flailed.
      moves.retain(move => step + move.flail.sum() + pips_left >= stance.pull() + move.lean.sum())
    }

    for move in take moves {
      feat = stance.attempt(roll, move) catch _ { continue }
      safe.push((move, feat))
    }
  }

  safe
}

fn with_each_job(move: Move, die: Face) -> List<Move> {
  [move, Move { ..move, lean: move.lean + [die] }, Move { ..move, flail: move.flail + [die] }]
}

// Returns each different roll of `count` dice, and how many orders it can land in.
pub fn distinct_rolls(count: DiceCount) -> Map<List<Face>, Size> {
  claim result.values().sum() == odds.roll_count(count)

  var rolls = Map<List<Face>, Size>()
  rolls[[]] = 1
  for thrown in 0..count {
    invariant rolls.values().sum() == odds.roll_count(thrown)

    var longer = Map<List<Face>, Size>()
    for roll, orders in rolls {
      invariant longer.values().sum()
        == 6 * (rolls.values().sum() - _rest.entry_list().sum(left => left.value))

      spec so_far = longer.values().sum()
      for face in 1..7 {
        invariant longer.values().sum() == so_far + (face - 1) * orders

        longer.get_or_insert(dice.biggest_first(copy roll + [face]), 0) += orders
      }
    }

    rolls = longer
  }

  rolls
}

// A roll that might come, and the most applause that it can earn at each lean that it allows.
pub data Prospect { orders: Size, applause_by_lean: Map<Int, Int> }

pub fn applause_by_lean(stance: Stance, roll: [Face]) -> Map<Int, Int> {
  var by_lean = Map<Int, Int>()
  for (_, feat) in safe_moves(stance, roll) {
    edit most = by_lean.get_or_insert(feat.lean, 0)
    most = max(most, feat.applause)
  }

  by_lean
}

pub fn prospects(stance: Stance, count: DiceCount) -> List<Prospect> {
  claim result.sum(roll => roll.orders) == odds.roll_count(count)

  distinct_rolls(count).entry_list().map(roll => Prospect {
    orders: roll.value,
    applause_by_lean: applause_by_lean(stance, roll.key),
  })
}
