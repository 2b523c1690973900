import ./typed

test "a word is matched in any case, with or without its dots, and by nothing else" {
  word = Word { text: "brave.camel.417" }
  expect word.matches(
    each("brave.camel.417", "BRAVE.Camel.417", "brave camel 417", "bravecamel417")
  )
  expect not word.matches(each("", ".", "brave.camel", "brave.camel.41", "brave.camel.4170"))
}

test "no two ways of drawing a word can be typed alike" {
  pairs = adjectives.flat_map(adjective => nouns.map(noun => comparable(adjective + noun)))
  expect Set.of(pairs).size == 100 * 100
}

test "words seldom repeat, and can't pass for names" {
  words = List.filled_by(3000, _ => Word.draw().spell())

  // Of a million words, about four would be drawn twice, and of a hundred thousand, about 45.
  expect Set.of(words).size > 2990
  expect not words.any(word => typed.is_name(word))
}
