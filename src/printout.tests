// Picks out parts of what a show prints.

pub const whisper = "The ringmaster whispers: "
pub const notes_heading = "The ringmaster's notes: "

pub fn numbers(text: Str) -> List<Int> {
  var digits = ""
  for c in text.bytes {
    digits.push(if c.is_digit() { c } else { ' ' })
  }

  digits.words().filter_map(word => word.to_int())
}

pub fn bracketed(line: Str) -> List<Int> { numbers((line.cut('[').1 else "").cut(']').0) }

pub fn hints(printed: Str) -> List<Text> {
  printed.lines().filter_map(line => line.strip_prefix(whisper))
}

// The review's three lines on its "boldest" or "worst" gamble.
pub fn story(printed: Str, title: Str) -> List<Text> {
  lines = printed.lines()
  heading = lines.find_where(line => line.starts_with("Your ") and line.contains(title))
    else panic("there was no gamble")
  [lines[heading + 1], lines[heading + 2], lines[heading + 3]]
}

// The ringmaster's notes, which have a blank line before them, and another before the seed.
pub fn notes_in(printed: Str) -> Text {
  (_, some(rest)) = printed.cut_text("\n\n{notes_heading}") else panic("there are no notes")
  (notes, some(_)) = rest.cut_text("\n\nTo play with") else panic("the seed doesn't follow them")
  notes_heading + notes
}

pub fn costs_in(printed: Str) -> List<Text> {
  printed.lines().filter_map(line => (try line.strip_prefix("  That cost ")).cut(' ').0)
}

pub fn bobos_words(printed: Str) -> List<Text> {
  printed.lines().filter_map(line => (try line.strip_prefix("Bobo: \"")).trim_suffix("\""))
}

pub fn bobos_banks(printed: Str) -> List<Int> {
  printed.lines().filter_map(line => (try line.cut_text("Bobo banks ").1).cut(' ').0.to_int())
}
