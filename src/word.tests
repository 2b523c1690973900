test "a word is matched in any case, with or without its dots, and by nothing else" {
  word = Word { text: "brave.camel.417" }
  expect word.matches(
    each("brave.camel.417", "BRAVE.Camel.417", "brave camel 417", "bravecamel417")
  )
  expect not word.matches(each("", ".", "brave.camel", "brave.camel.41", "brave.camel.4170"))
}

expect Word { text: "brave.camel.quiet.river.4170" }.matches("BRAVE CAMEL QUİET RİVER 4170")

test "no two ways of drawing a word can be typed alike" {
  pairs = adjectives.flat_map(adjective => nouns.map(noun => comparable(adjective + noun)))
  expect Set.of(pairs).size == 100 * 100
}

test "words seldom repeat, and can't pass for names" {
  words = List.filled_by(3000, _ => Word.draw().spell())

  // Of a million words, about four would be drawn twice, and of a hundred thousand, about 45.
  expect Set.of(words).size > 2990
  expect not words.any(word => typed.is_name(word))
}

// Draws the given lots in turn, and multiplies up how many ways they could have fallen.
shared type CountedLots { lots: List<Int>, drawn_count: Size = 0, way_count: Int = 1 }

CountedLots is Random {
  fn below(edit self, n: Int) -> Int {
    @way_count *= n
    @drawn_count += 1
    @lots[@drawn_count - 1] % n
  }

  forward bytes
}

// Each way is as likely as the next, so this bounds the chance of any guess.
test "there are 500 billion ways to draw a word, and another lot always makes another word" (
  lots: [u16; 8],
) {
  first = lots.map(lot => Int(lot))
  with Random = CountedLots { lots: first } {
    word = Word.draw()
    expect Random.way_count >= 500_000_000_000
    for at in 0..Random.drawn_count {
      var second = copy first
      second[at] += 1
      with Random = CountedLots { lots: second } { expect not word.matches(Word.draw().spell()) }
    }
  }
}

// So a word that's typed without its dots can only be taken apart in one way.
test "no part of a word is the beginning of another" {
  parts = each(adjectives, nouns)
  for part in parts {
    expect parts.count(other => comparable(other).starts_with(comparable(part))) == 1
  }
}
