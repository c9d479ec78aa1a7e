// How a chance of winning is counted. It's always a whole number, so that it's exact.
import ./odds { max_dice, ways }

// A search of the last turn counts in points. Each way that the turn's dice can land gives 2 for a
// win and 1 for a tie, so a certain win has `max_points`.
pub type Points = Int
pub const max_points = 2 * ways(max_dice)

// An opener's chance depends on two turns' dice, so it needs a finer unit: each point is split into
// a part for each way that the opener's own dice can land. Outside the searches, every chance is in
// parts, whichever clown it's for.
pub type Parts = i128
pub const certain = in_parts(max_points)

pub fn in_parts(points: Points) -> Parts { i128(points) * ways(max_dice) }

// The chance of winning that each choice gives.
pub data Chances { rolling: Parts, banking: Parts }
