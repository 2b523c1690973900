// Unicode files these as letters, marks or symbols, but they're drawn as empty space.
const blanks = "\u{2800}\u{fffc}\u{13440}\u{13441}\u{13442}\u{16fe4}\u{1d159}"

// These signs go above or around Arabic, Syriac and Kaithi text. They're the only format characters
// that are drawn.
const drawn_formats =
  "\u{600}\u{601}\u{602}\u{603}\u{604}\u{605}\u{6dd}\u{70f}\u{890}\u{891}\u{8e2}\u{110bd}\u{110cd}"

test "a line is empty just if none of its characters can be seen" {
  (start, end) = each((0, 0x20000), (0xe0000, 0xe1000))
  for code in start..end {
    c = Char.of(u32(code)) else continue
    is_format = unicode.category(c) is :format and not drawn_formats.contains("{c}")
    is_unseen = is_format
      or c.is_space()
      or c.is_unsafe_to_print()
      or unicode.is_default_ignorable(c)
      or blanks.contains("{c}")
    line = "{c} \u{200b}{c}"
    expected: Str = if is_unseen { "" } else if c == '/' { "/ /" } else { line }
    expect (code, clean(line)) == (code, expected)
  }
}

// An emoji can have invisible parts, which have to stay.
expect ["❤\u{fe0f}", "👩\u{200d}🚀"].all(emoji => clean(emoji) == emoji)

type Key = letter | capital | space | hyphen | apostrophe | colon

fn type_name(keys: [Key], apostrophe: Str) -> Text {
  clean(
    keys
      .map(key => match key {
        :letter => "ө"
        :capital => "N"
        :space => " "
        :hyphen => "-"
        :apostrophe => apostrophe
        :colon => ":"
      })
      .join("")
  )
}

test "which apostrophe a name is typed with makes no difference" (keys: List<Key>) {
  (straight, curly) = (type_name(keys, "'"), type_name(keys, "’"))
  expect is_name(curly) == is_name(straight)
  expect is_same_name(curly, straight)
  expect is_same_name(curly, type_name(keys, "")) == not keys.has(:apostrophe)
}
