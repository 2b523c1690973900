import ./errand { Cast, Verdict }
import ./samples { names, outcomes_of }

test "each piece is told of once, and only believed lies speak" (verdicts: [Verdict; 15]) {
  outcomes = outcomes_of(verdicts)
  ours = shelter(outcomes)
  other = other_tent(outcomes, names)
  for at, verdict in verdicts {
    is_saved = verdict is :recognized | :unopposed
    expect ours.count(outcomes[at].piece.label) == if is_saved { 1 } else { 0 }
    expect other.count(outcomes[at].piece.label) == if is_saved { 0 } else { 1 }
    expect other.count("\"lie {at}\"") == if verdict == :fooled { 1 } else { 0 }
  }

  expect not other.contains("truth")
}

// The pieces that were saved, and those that were lost.
fn split(verdicts: [Verdict]) -> (List<Piece>, List<Piece>) {
  var saved = List<Piece>(), lost = List<Piece>()
  for at, piece in ger.for_family(3) {
    if verdicts[at] is :recognized | :unopposed { saved.push(piece) } else { lost.push(piece) }
  }

  (saved, lost)
}

test "each tent's picture is of its own pieces" (verdicts: [Verdict; 15]) {
  outcomes = outcomes_of(verdicts)
  (saved, lost) = split(verdicts)
  if not saved.is_empty() {
    expect shelter(outcomes).contains("what you saved.\n\n{ger.draw(saved)}\n\nYou have the")
  }

  if not lost.is_empty() {
    picture = ger.draw(lost, has_dust: true)
    expect other_tent(outcomes, names).contains("a second ger.\n\n{picture}\n\nIt is made")
  }
}

test "the night has just the comforts that were saved" (verdicts: [Verdict; 15]) {
  (saved, _) = split(verdicts)
  night = shelter(outcomes_of(verdicts))
  if saved.is_empty() {
    expect night.ends_with("You saved nothing. You sit close together on the grass.")
    return
  }

  expected: List<Str> = [
    match saved.count(piece => piece.layer == :walls) {
      0 => "You have no walls."
      3 => "The walls close their circle."
      else => "The walls do not quite meet."
    },
    match saved.count(piece => piece.layer == :roof) {
      0 => "Your roof is the sky."
      3 => "The roof holds."
      else => "The roof leans, and stars show through it."
    },
    match saved.count(piece => piece.layer == :felt) {
      0 => "The cold comes straight in."
      3 => "The felt keeps the night out."
      else => "You take turns on the cold side."
    },
    if saved.has(:stove) { "Someone lights the stove." } else { "There is no fire." },
    if saved.has(:door) { "You shut the door." } else { "There is no door to shut." },
  ]

  expect night.lines().last() == expected.join(" ")
}

test "a lie that was believed twice is heard twice" {
  var outcomes = outcomes_of(List.filled(15, Verdict.fooled))
  for edit outcome in outcomes {
    if edit outcome.handoff is some(handoff) { handoff.false_answer = "yes" }
  }

  expect other_tent(outcomes, names).count(`"yes"`) == 15
}

test "the night doesn't say who lent the wind a voice" (verdicts: [Verdict; 15]) {
  var outcomes = outcomes_of(each(verdicts, [Verdict.fooled; 15]))
  for edit outcome in outcomes {
    if edit outcome.handoff is some(handoff) { handoff.cast = Cast { ..handoff.cast, wind: 3 } }
  }

  expect not other_tent(outcomes, names + ["Dee"]).contains("Dee")
}

test "the lies take turns, in the voices that they borrowed" {
  outcomes = outcomes_of([:fooled, :recognized, :recognized, :fooled, :fooled, :unopposed, :fooled])
  expect other_tent(outcomes, names).contains("""
    Bat's voice says: "lie 0"
      Cy's voice answers: "lie 4"
      Bat's voice says, lower: "lie 3"
      Bat's voice goes on: "lie 6"
    """)
}

test "a family may save everything, or nothing" {
  everything = outcomes_of(List.filled(15, Verdict.recognized))
  expect shelter(everything).contains("The roof holds.")
  expect other_tent(everything, names).contains("with nothing to build")

  nothing = outcomes_of([])
  expect shelter(nothing).contains("You saved nothing.")
  expect other_tent(nothing, names).contains("nothing to say")
}

test "the morning ranks the players, and unmasks the wind" {
  expect morning(outcomes_of([:fooled, :recognized, :undecided, :fooled]), names).contains("""
    The family kept 1 of its 15 pieces.
    One by one, you own up.

      Cy: 4 points. Knew 0 voices. As the wind, took 2 pieces. Gave back nothing. Kept the iron stove and the white canvas.
      Bat: 1 point. Knew 1 voice. As the wind, took nothing.
      Ann: 0 points. Knew 0 voices. As the wind, took nothing.

    The ger fell. The wind wins, and none of you does.
    That is the end of an invented tale.
    """)
}

test "the night names each layer that failed" {
  (lost, expected): (List<Size>, Str) = each(
    ([0, 1, 2, 3, 4, 5, 6, 9, 12], "The ger stands."),
    ([9, 10], "The ger falls, for want of its roof."),
    ([6, 7, 9, 13, 14], "The ger falls, for want of its felt and its walls."),
    ([6, 7, 9, 10, 13, 14], "The ger falls, for want of its felt, its roof and its walls."),
  )
  verdicts = List.filled_by(15, at => if lost.has(at) { Verdict.fooled } else { :recognized })
  expect fate(outcomes_of(verdicts)) == "\n{expected}"
}

test "a piece that's given back is ours, and its lie is still heard" (
  verdicts: [Verdict; 15],
  gifts: [Bool; 15],
) {
  var outcomes = outcomes_of(verdicts)
  for at, edit outcome in outcomes {
    outcome.is_given_back = gifts[at] and verdicts[at] == :fooled
  }

  (ours, other) = (shelter(outcomes), other_tent(outcomes, names))
  for at, verdict in verdicts {
    is_ours = verdict is :recognized | :unopposed or outcomes[at].is_given_back
    label = outcomes[at].piece.label
    expect (ours.count(label), other.count(label)) == if is_ours { (1, 0) } else { (0, 1) }
    expect other.count("\"lie {at}\"") == if verdict == :fooled { 1 } else { 0 }
  }
}

test "the lies are heard even if every piece was given back" {
  outcomes = outcomes_of(List.filled(15, Verdict.fooled))
    .map(outcome => Outcome { ..outcome, is_given_back: true })
  other = other_tent(outcomes, names)
  expect other.contains("with nothing to build") and other.count("\"lie ") == 15
  expect morning(outcomes, names).contains("Ann, Bat and Cy share the win.")
}

test "a piece that's given back costs its giver 2 points, and the morning says so" {
  var outcomes = outcomes_of([:fooled, :recognized, :undecided, :fooled])
  outcomes[3].is_given_back = true
  expect morning(outcomes, names).contains("""
    The family kept 2 of its 15 pieces.
    One by one, you own up.

      Cy: 2 points. Knew 0 voices. As the wind, took 2 pieces. Gave back the white canvas. Kept the iron stove.
      Bat: 1 point. Knew 1 voice. As the wind, took nothing.
      Ann: 0 points. Knew 0 voices. As the wind, took nothing.
    """)
}

test "what comes back at dusk is told the same, whoever gave it" (verdicts: [Verdict; 15]) {
  one = outcomes_of(verdicts)
    .map(outcome => Outcome { ..outcome, is_given_back: outcome.taker() is not none })
  var another = copy one
  for edit outcome in another {
    if edit outcome.handoff is some(handoff) { handoff.cast = Cast { ..handoff.cast, wind: 3 } }
  }

  expect gifts(one) == gifts(another) and shelter(one) == shelter(another)
  expect fate(one) == fate(another) and other_tent(one, names) == other_tent(another, names)
}
