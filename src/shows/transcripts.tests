// Runs the real main on a simulated machine. The other files in this folder use it to replay shows
// from their seeds.
import server/scenarios { run_command }
import ../main

pub fn with_tool(scene: fn()) { scenarios.run(main.main, autostart: false, scene) }

// Returns what a show prints. Commas separate the lines that are typed.
pub fn transcript(options: Str, typed: Str) -> Text {
  run_command(options, input: typed.replace(", ", "\n") + "\n").stdout
}
