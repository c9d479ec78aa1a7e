// The last turn as the opener foresees it: the rival's chance of winning, with its best play. An
// opener asks about thousands of leads and wobbles, so this search leaves applause out, and works
// on tables that hold the answer for every lead.
import ./balance { Stance }
import ./dice { Pile }
import ./game
import ./odds { DiceCount, max_dice, ways }
import ./possible { Prospect, prospects }
import ./win_chance { Points, max_points }

// The rival's points with `count` dice to roll, by how far it's behind. They're added up over just
// the ways that those dice and the later ones can land.
data Table { count: DiceCount, points: List<Int> }

fn Table.at(self, behind: Int) -> Int {
  if behind < 0 { return 2 * ways(@count) }
  @points.get(behind) else 0  // The list ends where no dice could catch up.
}

spec fn Table.can_bank_a_tie(self, count: Int) -> Bool {
  @count == count and @points.size > 0 and @points[0] >= ways(@count)
}

// Takes a move that earns this applause and leads to `next`, wherever that does better.
simd fn Table.allow(edit self, applause: Size, next: Table) {
  end = applause + next.points.size
  @points.grow_to(end, 0)
  @points[..applause].fill(2 * ways(@count))
  edit best = @points[applause..end]
  for behind, points in next.points { best[behind] = max(best[behind], points) }
}

fn Table.add(edit self, times: Size, other: Table) {
  @points.grow_to(other.points.size, 0)
  for behind, points in other.points { @points[behind] += times * points }
}

// Remembers what it has worked out, since many piles put the same wobble under the later rolls.
pub type Reply {
  prospects: Map<(DiceCount, Stance), Frozen<List<Prospect>>> = Map(),
  tables: Map<(List<Size>, Size), Frozen<Table>> = Map(),
  by_pile: Map<Pile, Frozen<Table>> = Map(),
}
  claim every key, table in @tables { table.can_bank_a_tie(key.0.size) }
  claim every _, table in @by_pile { table.can_bank_a_tie(max_dice) }

pub fn Reply.new() -> Reply { Reply {} }

// The table for a rival who may bank or roll, with a wobble for each roll that's left.
fn Reply.choosing(edit self, wobbles: [Size], lean: Size) -> Frozen<Table> {
  claim result.can_bank_a_tie(wobbles.size)

  key = (copy wobbles, lean)
  if @tables.get(key) is some(known) { return known }

  count = wobbles.size
  var total = Table { count, points: [0] }
  if count > 0 {
    // A fall loses, unless the banks are equal. For a rival who is level now, that's so just when
    // it has earned nothing, and any lean would have earned something.
    level_fall = if lean == 0 { ways(count - 1) } else { 0 }
    stance = Stance { lean, wobble: wobbles[0] }
    rolls =
      copy @prospects.get_or_insert_by((count, stance), () => Frozen.of(prospects(stance, count)))
    for roll in rolls {
      var best = Table { count: count - 1, points: [level_fall] }
      for next_lean, applause in roll.applause_by_lean {
        best.allow(applause, @choosing(wobbles[1..], next_lean))
      }

      total.add(roll.orders, best)
    }
  }

  total.points[0] = max(total.points[0], ways(count))  // A rival who is level can bank a tie.
  @tables.get_or_insert(key, Frozen.of(total))
}

// The rival's chance of winning, once the opener has ended its turn with this lead, and has
// passed these dice. It has to make its first roll, but banking nothing would never be better.
pub fn Reply.points(edit self, passed: Pile, lead: Int) -> Points uses nothing {
  // A rival who is ahead has won, and one who is level has at least a tie.
  claim if lead < 0 { result == max_points }
  claim if lead == 0 { result >= max_points / 2 }

  if @by_pile.get(passed) is some(known) { return known.at(lead) }

  table = @choosing(game.deal(passed.dice()), 0)
  @by_pile[passed] = table
  table.at(lead)
}
