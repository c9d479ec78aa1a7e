// Says which search decides each of Bobo's choices, and each hint. That depends on the clown's
// seat, and on whether the clowns have met. Nothing here uses a port, so no search can reach the
// real dice.
import ./approach
import ./balance { Feat, Move }
import ./closer
import ./game { Game }
import ./odds { max_dice }
import ./opener
import ./possible { safe_moves }
import ./turn_search
import ./win_chance { Chances, Parts, certain }

// The closer is the clown who goes second, and so has the last turn.
type Seat = opener | closer
type Distance = apart | met

fn seat(show: Game) -> Seat {
  if show.turn.clown == show.opener { :opener } else { :closer }
}

fn distance(show: Game) -> Distance {
  if show.gap() > 0 { :apart } else { :met }
}

pub fn should_roll(show: Game) -> Bool uses nothing {
  match (seat(show), distance(show)) {
    (:opener, :apart) => turn_search.should_roll(show.turn, :most_applause)
    (:closer, :apart) => approach.closer_should_roll(show)
    (:opener, :met) => opener.should_roll(show)
    (:closer, :met) => closer.should_roll(show)
  }
}

// Chooses jobs for the dice in hand.
pub fn choose_move(show: Game) -> Move uses nothing {
  moves = safe_moves(show.turn.stance(), show.turn.hand)
  best = match (seat(show), distance(show)) {
    (:opener, :apart) => approach_or_meet(show, moves)
    (:closer, :apart) => approach.closers_move(show, moves)
    (:opener, :met) => opener.best_move(show, moves)
    (:closer, :met) => closer.best_move(show, moves)
  }

  best else panic("dice that don't make a clown fall always allow a move")
}

// The one choice that two searches share. Applause and wobble decide whether an opener meets, and
// its chance of winning decides how. With five dice, that second search would take too long.
fn approach_or_meet(show: Game, moves: [(Move, Feat)]) -> Move? {
  move = try approach.openers_move(show, moves)
  if move.step < show.gap() or show.turn.dice_left == max_dice { return move }
  opener.best_move(show, moves.filter(((other, _)) => other.step >= show.gap()))
}

// The chances of winning for either clown, once they have met.
pub fn chances(show: Game) -> Chances uses nothing {
  require show.gap() == 0, show.turn.dice_left > 0

  spec lead = show.turn.unbanked - show.deficit()
  claim if result.banking == certain { lead > 0 }
  claim if show.is_last_turn() {
    result.rolling <= certain and 2 * result.banking == certain * (lead.sign() + 1)
  }

  match seat(show) {
    :opener => opener.chances(show)
    :closer => closer.chances(show)
  }
}

// The same, just after a move, for the better of banking and rolling any dice that are left.
pub fn best_chance(show: Game) -> Parts uses nothing {
  require show.gap() == 0
  claim if show.is_last_turn() and show.turn.unbanked >= show.deficit() { result > 0 }

  match seat(show) {
    :opener => opener.best_chance(show)
    :closer => closer.best_chance(show)
  }
}
