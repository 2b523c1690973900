// The narration of the night after the storm. `names` always has the players' names, by seat.
import ./ger { Layer, Piece }
import ./reckoning { Lie, Score }
import ./round { Outcome }
import ./stake
import ./tale

// Tells everyone what dusk brought back, but not from whom.
pub fn gifts(outcomes: [Outcome]) -> Text {
  given = outcomes.filter(outcome => outcome.is_given_back).map(outcome => outcome.piece)
  if given.is_empty() { return "\nThe light goes. Nothing comes back." }
  "\nThe light goes. Lying in the grass, you find {list(given)}. Nobody asks how."
}

pub fn shelter(outcomes: [Outcome]) -> Text {
  // Whatever is drawn or listed here is exactly what was saved.
  claim before ger.draw(drawn, _) { drawn == reckoning.pieces_in(:ours, outcomes) }
  claim before list(listed) { listed == reckoning.pieces_in(:ours, outcomes) }

  saved = reckoning.pieces_in(:ours, outcomes)
  lost = reckoning.pieces_in(:other, outcomes)
  heading = "\n--- Night ---\nThe storm drops."
  if saved.is_empty() {
    return "{heading} You saved nothing. You sit close together on the grass."
  }

  """
    {heading} You put up what you saved.

    {ger.draw(saved)}

    You have {list(saved)}.

    {comforts(saved, lost).join(" ")}
    """
}

// What the night is like.
fn comforts(saved: [Piece], lost: [Piece]) -> List<Text> {
  var lines = List<Text>()
  for layer in Layer.all.reversed() {
    has_some = saved.any(piece => piece.layer == layer)
    lacks_some = lost.any(piece => piece.layer == layer)
    if comfort(layer, has_some, lacks_some) is some(line) { lines.push(line) }
  }

  lines.push(if saved.has(:stove) { "Someone lights the stove." } else { "There is no fire." })
  lines.push(if saved.has(:door) { "You shut the door." } else { "There is no door to shut." })
  lines
}

table comfort(layer: Layer, has_some: Bool, lacks_some: Bool) -> Str? {
  :walls            | false | _     => "You have no walls."
  :walls            | true  | true  => "The walls do not quite meet."
  :walls            | true  | false => "The walls close their circle."
  :roof             | false | _     => "Your roof is the sky."
  :roof             | true  | true  => "The roof leans, and stars show through it."
  :roof             | true  | false => "The roof holds."
  :felt             | false | _     => "The cold comes straight in."
  :felt             | true  | true  => "You take turns on the cold side."
  :felt             | true  | false => "The felt keeps the night out."
  :cover or :hearth | _     | _     => none
}

pub fn fate(outcomes: [Outcome]) -> Text {
  if stake.ger_stands(outcomes) { return "\nThe ger stands." }
  wants = stake.short_layers(outcomes).map(short => "its {short.layer.name}")
  "\nThe ger falls, for want of {tale.series(wants)}."
}

pub fn other_tent(outcomes: [Outcome], names: [Text]) -> Text {
  // Whatever is drawn, listed or heard here is exactly what was lost or believed.
  claim before ger.draw(drawn, _) { drawn == reckoning.pieces_in(:other, outcomes) }
  claim before list(listed) { listed == reckoning.pieces_in(:other, outcomes) }
  claim before conversation(heard) { heard == reckoning.believed_lies(outcomes) }

  // The lies are heard whether or not any piece is left there.
  claim reckoning.believed_lies(outcomes).is_empty() or conversation called

  lost = reckoning.pieces_in(:other, outcomes)
  lies = reckoning.believed_lies(outcomes)
  if lost.is_empty() {
    ring = "\nAcross the steppe there is a ring of flattened grass, just the size of a ger. The wind goes around and around it, with nothing to build."

    // A piece can be given back, but not the words that took it.
    return if lies.is_empty() { ring } else { "{ring}\n\n{murmur(lies, names)}" }
  }

  """

    Across the steppe stands a second ger.

    {ger.draw(lost, has_dust: true)}

    It is made of dust, and of {list(lost)}.

    {murmur(lies, names)}
    """
}

fn murmur(lies: [Lie], names: [Text]) -> Text {
  if lies.is_empty() {
    return "You believed nothing that it said, so it has nothing to say."
  }

  var text = "Inside, someone is talking quietly.\n", last_voice: Int? = none
  for at, lie in conversation(lies) {
    cue = if last_voice == lie.voice { "goes on" } else { cues[at % cues.size] }
    text.add("\n  {names[lie.voice]}'s voice {cue}: \"{lie.text}\"")
    last_voice = lie.voice
  }

  closing = if lies.size == 1 { "It waits for an answer." } else { "They sound happy there." }
  "{text}\n\n{closing} Nobody goes to look."
}

const cues: List<Text> = [
  "says", "answers", "says, lower", "agrees", "says, much later", "whispers",
]

// Orders the lies so that each is answered by another voice, while there is one.
fn conversation(lies: [Lie]) -> List<Lie> {
  claim is_permutation(result, lies)

  var unsaid = copy lies, said = List<Lie>()
  while not unsaid.is_empty() {
    invariant is_permutation(said + unsaid, lies)

    next = unsaid.find_where(lie => said.last()?.voice != lie.voice) else 0
    said.push(unsaid.remove(next))
  }

  said
}

pub fn morning(outcomes: [Outcome], names: [Text]) -> Text {
  claim before victory(named) {
    named == stake.winners(names.size, outcomes).map(seat => names[seat])
  }

  scores = List
    .filled_by(names.size, seat => (names[seat], reckoning.score(seat, outcomes)))
    .sorted_by(((_, score)) => -score.points())
  saved_count = reckoning.pieces_in(:ours, outcomes).size
  """

    --- Morning ---
    There is only grass. The family kept {saved_count} of its {outcomes.size} pieces.
    One by one, you own up.

    {scores.map(((name, score)) => confession(name, score)).join("\n")}

    {victory(stake.winners(names.size, outcomes).map(seat => names[seat]))}
    That is the end of an invented tale.
    """
}

fn confession(name: Str, score: Score) -> Text {
  guesses = "Knew {score.guesses.with_noun("voice", "voices")}."
  taken_count = score.pieces_given.size + score.pieces_kept.size
  taken: Text = if taken_count == 0 {
    "nothing."
  } else {
    (given, kept) = (list(score.pieces_given), list(score.pieces_kept))
    "{taken_count.with_noun("piece", "pieces")}. Gave back {given}. Kept {kept}."
  }

  "  {name}: {score.points().with_noun("point", "points")}. {guesses} As the wind, took {taken}"
}

fn victory(winners: [Text]) -> Text {
  match winners {
    [] => "The ger fell. The wind wins, and none of you does."
    [winner] => "The ger stood. {winner} wins."
    else => "The ger stood. {tale.series(winners)} share the win."
  }
}

fn list(pieces: [Piece]) -> Text {
  if pieces.is_empty() { "nothing" } else { tale.series(pieces.map(piece => copy piece.label)) }
}
