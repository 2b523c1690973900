import ./typed

// Spaces and a lookalike, and characters that are wide, have no width, or join their neighbors.
const odd_texts: List<Text> = [
  " ",
  "\u{2800}",
  "a",
  "a ",
  "http://a.b/",
  "风",
  "\u{301}",
  "\u{1100}",
  "\u{915}\u{94d}",
  "❤\u{fe0f}",
  "👩\u{200d}",
  "🇲",
]

test "whatever a player types is shown whole, and never reaches either edge of the screen" (
  runs: [(u8, u8); 3],
  rest: Text,
) {
  start = runs.map(((kind, count)) => odd_texts[Int(kind) % odd_texts.size].repeat(count)).join("")
  line = "  1. \"{typed.clean(start + rest)}\""
  rows = lay_out(line).lines()
  expect rows.all(row => unicode.display_width(row) <= 78)
  expect rows[0].starts_with("  1.") and rows[1..].all(row => row.starts_with("      "))
  expect rows.join("").replace(" ", "") == line.replace(" ", "")
}
