// What a camp has to say to its members, and how that's laid out on a terminal.
import unicode
import unicode/wrapping

const width = 78

// Identifies one connection. A player who reconnects has a new one.
pub type Session = distinct Int

// If `is_last` is set, the connection ends once the letter has been sent. Chatter is someone else's
// talk, arrival or departure, which a reader who's far behind goes without.
pub data Letter { to: Session, text: Text, is_last: Bool = false, is_chatter: Bool = false }

// Wraps long lines, and ends every line as telnet expects.
pub fn lay_out(text: Str) -> Text {
  var output = ""
  for line in text.split('\n') {
    for row in wrap(line) { output.add("{row}\r\n") }
  }

  output
}

// The later rows of an indented line are indented further. Players' words are always in such a
// line, so a long answer can't run on into what looks like narration, or a second answer.
fn wrap(line: Str) -> List<Text> {
  if unicode.display_width(line) <= width { return [line] }
  indent = line.size - line.trim_start().size
  hanging = if indent == 0 { 0 } else { indent + 4 }
  columns = width - hanging
  var rows = wrapping
    .at_spaces(line, F64(columns), word => F64(unicode.display_width(word)))
    .flat_map(row => cut_to_fit(row, columns))
  for at, edit row in rows {
    row.insert(0, " ".repeat(if at == 0 { indent } else { hanging }))
  }

  rows
}

// Cuts up a word that's wider than a row, which a terminal would carry on at its left edge. It goes
// by Chars, since a single grapheme can be that wide too.
fn cut_to_fit(text: Str, columns: Int) -> List<Text> {
  if unicode.display_width(text) <= columns { return [text] }
  var rows = List<Text>(), row = ""
  for c in text.chars {
    if unicode.display_width("{row}{c}") > columns { rows.push(replace(edit row, "")) }
    row.push_char(c)
  }

  rows.push(row)
  rows
}

expect lay_out("\n  a  b") == "\r\n  a  b\r\n"
expect lay_out("{"a".repeat(77)} b") == "{"a".repeat(77)}\r\nb\r\n"
expect lay_out("  1. {"a".repeat(69)} 2. no") == "  1. {"a".repeat(69)}\r\n      2. no\r\n"
expect lay_out("a".repeat(79)) == "{"a".repeat(78)}\r\na\r\n"
