// Runs the real main on a simulated machine, and picks out parts of what it prints. The other files
// in this folder use it to replay shows from their seeds.
import server/scenarios { run_command }
import ../main

pub fn with_tool(scene: fn()) { scenarios.run(main.main, autostart: false, scene) }

// Returns what a show prints. Commas separate the lines that are typed.
pub fn transcript(options: Str, typed: Str) -> Text {
  run_command(options, input: typed.replace(", ", "\n") + "\n").stdout
}

pub fn hints(printed: Str) -> List<Text> {
  printed.lines().filter_map(line => line.strip_prefix("The ringmaster whispers: "))
}

// The review's three lines on its "boldest" or "worst" gamble.
pub fn story(printed: Str, title: Str) -> List<Text> {
  lines = printed.lines()
  heading = lines.find_where(line => line.starts_with("Your ") and line.contains(title))
    else panic("there was no gamble")
  [lines[heading + 1], lines[heading + 2], lines[heading + 3]]
}

// The ringmaster's notes, which have a blank line before them, and another before the seed.
pub fn notes_in(printed: Str) -> Text {
  heading = "The ringmaster's notes: "
  (_, some(rest)) = printed.cut_text("\n\n{heading}") else panic("there are no notes")
  (notes, some(_)) = rest.cut_text("\n\nTo play with") else panic("the seed doesn't follow them")
  heading + notes
}

pub fn costs_in(printed: Str) -> List<Text> {
  printed.lines().filter_map(line => (try line.strip_prefix("  That cost ")).cut(' ').0)
}

pub fn bobos_words(printed: Str) -> List<Text> {
  printed.lines().filter_map(line => (try line.strip_prefix("Bobo: \"")).trim_suffix("\""))
}

pub fn bobos_banks(printed: Str) -> List<Int> {
  printed.lines().filter_map(line => (try line.cut_text("Bobo banks ").1).cut(' ').0.to_int())
}
