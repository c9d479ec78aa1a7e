// Replays the example in README.md.
import server/scenarios
import ./transcripts { transcript, with_tool }

const readme: [u8] = embed "../../README.md"

test "README.md's example runs as shown" with scenarios {
  options = "--seed 7 --first"
  page = readme.utf8_lossy()
  (_, some(rest)) = page.cut_text("Run `tmp/main {options}`") else panic("there is no example")
  (_, some(example)) = rest.cut_text("\n\n#").0.cut_text("\n\n") else panic("it has no lines")
  lines = example.lines().map(line => line.trim_prefix("    "))
  typed = lines.filter_map(line => line.strip_prefix("> "))
  shown = lines.filter(line => not line.starts_with("> "))
  with_tool(() => {
    expect transcript(options, typed.join(", ")).ends_with("quit (q).\n\n{shown.join("\n")}\n")
  })
}
