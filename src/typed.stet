// Makes what players type safe to show on each other's terminals, and ready to compare.
//
// A connection puts every line through `clean`, so no other code has to. To compare two lines,
// `strip_invisible` and then `fold` each. Names have no invisible characters, and need only
// `is_same_name`. To look for certain words, whatever marks are around them, use `folded_words`.
import unicode

pub const max_name_length = 20

// Drops control characters, and leaves single spaces between the words. A line with nothing to see
// is empty. A command loses its invisible characters too, but other lines keep them, for emoji.
pub fn clean(line: [u8]) -> Text {
  var safe = ""
  for c in line.utf8_lossy().chars {
    if c.is_space() { safe.push(' ') } else if not c.is_unsafe_to_print() { safe.push_char(c) }
  }

  first_seen = safe.char_list().first_where(c => not is_invisible(c)) else return ""
  if first_seen == '/' { strip_invisible(safe) } else { safe.words().list().join(" ") }
}

// A cleaned line without its invisible characters, or any extra spaces that those leave.
pub fn strip_invisible(line: Str) -> Text {
  var seen = ""
  for c in line.chars {
    if c == ' ' or not is_invisible(c) { seen.push_char(c) }
  }

  seen.words().list().join(" ")
}

// Unicode's own list leaves out the blanks of Braille, hieroglyphs, Khitan and music, and the marks
// that stand for notes and objects.
fn is_invisible(c: Char) -> Bool {
  unicode.is_default_ignorable(c)
    or c is ' ' | '\u{2800}' | '\u{13430}'..='\u{13442}' | '\u{16fe4}' | '\u{1d159}'
    or c is '\u{fff9}'..='\u{fffc}'
}

// Two texts fold alike if they differ only in case, or in how an accent or an apostrophe was typed.
// Phones type a curly apostrophe unasked. Turkish pairs I with ı and İ with i, and we can't know
// the language, so all four are one letter.
pub fn fold(text: Str) -> Text {
  folded = unicode.name_key(text.replace("’", "'"))
  if not folded.contains("ı") and not folded.contains("\u{307}") { return folded }

  // İ is folded to i and a dot above, and other accents can come between the two.
  var key = "", is_on_i = false
  for c in unicode.nfd(folded).replace("ı", "i").chars {
    if not is_accent(c) { is_on_i = c == 'i' }
    if not (is_on_i and c == '\u{307}') { key.push_char(c) }
  }

  unicode.nfc(key)
}

// A cleaned line's runs of letters and runs of digits, folded. Anything else that can be seen only
// parts them.
pub fn folded_words(line: Str) -> List<Text> {
  var spaced = "", was_digit = false
  for c in fold(strip_invisible(line)).chars {
    is_digit = unicode.is_digit(c)
    if is_digit != was_digit { spaced.push(' ') }
    spaced.push_char(if is_letter_or_digit(c) { c } else { ' ' })
    was_digit = is_digit
  }

  spaced.words().map(word => copy word)
}

// Whether a cleaned line can name a player or a camp.
pub fn is_name(text: Str) -> Bool {
  chars = text.char_list()
  chars.size <= max_name_length and chars.any(is_letter_or_digit) and chars.all(is_name_char)
}

pub fn is_same_name(a: Str, b: Str) -> Bool { fold(a) == fold(b) }

fn is_letter_or_digit(c: Char) -> Bool { unicode.is_letter(c) or unicode.is_digit(c) }

fn is_name_char(c: Char) -> Bool {
  if unicode.is_default_ignorable(c) { return false }
  is_letter_or_digit(c) or is_accent(c) or c is ' ' | '-' | '\'' | '’'
}

fn is_accent(c: Char) -> Bool { unicode.category(c) is :nonspacing_mark | :spacing_mark }

expect clean("  two \t words\r") == "two words"
expect clean("\u{1b}[2Jgone\u{202e}") == "[2Jgone"
expect ["Ann", "Мөнх-Эрдэнэ", "Mary O'Neil", "7", "a".repeat(20)].all(name => is_name(name))
expect not ["", "-", "Ann:", "/start", "An\u{3164}n", "a".repeat(21)].any(name => is_name(name))
expect is_same_name("БАТ", "бат")

test "a cleaned line is safe to print" (line: List<u8>) {
  expect not clean(line).char_list().any(c => c.is_unsafe_to_print())
}
