// Draws the two clowns on their wire. You walk from the left, and Bobo from the right.
import ./game { Clown, Game, wire_paces }

const paces_per_column = 3

// A clown's rows: two above the wire, the wire itself, and one below it. Each faces right, and a
// space leaves what's behind it.
table Pose  | head: Str | body: Str | wire: Str | below: Str {
  upright   | ` \o/  `  | `  |   `  | `      `  | `      `
  leaning   | `  \o_ `  | `  /   `  | `      `  | `      `
  teetering | `   \\o`  | ` _/\  `  | `      `  | `      `
  dangling  | `      `  | `      `  | ` \ /  `  | `  o-< `
}

const pose_columns = 6
const columns = wire_paces / paces_per_column + 2 * pose_columns

fn pose_for(lean: Size) -> Pose {
  if lean == 0 { :upright } else if lean < 6 { :leaning } else { :teetering }
}

fn mirrored(c: u8) -> u8 {
  match c {
    '/' => '\\'
    '\\' => '/'
    '<' => '>'
    else => c
  }
}

fn paint(edit row: List<u8>, clown: Clown, paces: Size, shape: Str) {
  for at, c in shape.bytes {
    if c == ' ' { continue }
    column = paces / paces_per_column + at
    match clown {
      :you => row[column] = c
      :bobo => row[columns - 1 - column] = mirrored(c)
    }
  }
}

fn draw(show: Game, performer_pose: Pose) -> Text {
  var rows = [' ', ' ', '-', ' '].map(c => List.filled(columns, u8(c)))
  for clown in Clown.all {
    paces = show.standing(clown).paces
    is_on = clown == show.turn.clown
    if is_on and not show.turn.shaken_by.is_empty() { paint(edit rows[2], clown, paces, "~~~~~") }

    pose = if is_on { performer_pose } else { Pose.upright }
    for at, shape in [pose.head, pose.body, pose.wire, pose.below] {
      paint(edit rows[at], clown, paces, shape)
    }
  }

  var lines = List<Text>()
  for at, row in rows {
    text = row.utf8() else panic("the poses are ASCII")
    if at == 2 {
      lines.push("You [{text}] Bobo")
    } else if not text.is_blank() {
      lines.push("     {text.trim_end()}")
    }
  }

  lines.join("\n")
}

pub fn standing(show: Game) -> Text { draw(show, pose_for(show.turn.lean)) }

// `show` is the game as it was just before the roll that made the clown fall.
pub fn falling(show: Game) -> Text { draw(show, :dangling) }
