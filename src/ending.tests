import ./errand { Cast, Handoff, Verdict }

const names: List<Text> = ["Ann", "Bat", "Cid"]

// A game for three. Each piece's position gives its cast and numbers its answers.
fn outcomes_of(verdicts: [Verdict]) -> List<Outcome> {
  pieces = ger.for_family(3)
  List.filled_by(pieces.size, at => Outcome {
    piece: pieces[at],
    handoff: verdicts.get(at).map(verdict => Handoff {
      cast: Cast { caller: at % 3, friend: (at + 1) % 3, wind: (at + 2) % 3 },
      question: "Tea?",
      true_answer: "truth {at}",
      false_answer: "lie {at}",
      verdict,
    }),
  })
}

test "each piece is told of once, and only believed lies speak" (verdicts: [Verdict; 15]) {
  outcomes = outcomes_of(verdicts)
  ours = shelter(outcomes)
  other = other_tent(outcomes, names)
  for at, verdict in verdicts {
    is_saved = verdict is :recognized | :unopposed
    expect ours.count(outcomes[at].piece.label) == if is_saved { 1 } else { 0 }
    expect other.count(outcomes[at].piece.label) == if is_saved { 0 } else { 1 }
    expect other.count("\"lie {at}\"") == if verdict == :fooled { 1 } else { 0 }
  }

  expect not other.contains("truth")
}

test "the lies take turns, in the voices that they borrowed" {
  outcomes = outcomes_of([:fooled, :recognized, :recognized, :fooled, :fooled, :unopposed, :fooled])
  expect other_tent(outcomes, names).contains("""
    Bat's voice says: "lie 0"
      Cid's voice answers: "lie 4"
      Bat's voice says, lower: "lie 3"
      Bat's voice goes on: "lie 6"
    """)
}

test "a family may save everything, or nothing" {
  everything = outcomes_of(List.filled(15, Verdict.recognized))
  expect shelter(everything).contains("The roof holds.")
  expect other_tent(everything, names).contains("with nothing to build")

  nothing = outcomes_of([])
  expect shelter(nothing).contains("You saved nothing.")
  expect other_tent(nothing, names).contains("nothing to say")
}

test "the morning ranks the players, and unmasks the wind" {
  expect morning(outcomes_of([:fooled, :recognized, :undecided, :fooled]), names).contains("""
    The family kept 1 of its 15 pieces.
    One by one, you own up.

      Cid: 4 points. Knew 0 voices. As the wind, took the iron stove and the white canvas.
      Bat: 1 point. Knew 1 voice. As the wind, took nothing.
      Ann: 0 points. Knew 0 voices. As the wind, took nothing.

    That is the end of an invented tale.
    """)
}
