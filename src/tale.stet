// The narration of the storm. `names` always has the players' names, by seat.
import ./dusk { Hand }
import ./errand { Prompt }
import ./ger { Layer, Piece }
import ./reckoning { guess_points, impersonation_points }
import ./round { Outcome }
import ./stake { Tally }

pub const rules = """
  Each round you hold a piece of the ger, and call a question to a friend. Two answers come back. One is theirs. The other is by a player who is secretly lending the wind a voice. Hand your piece toward one of them.

    Know your friend's voice, and the piece is saved. You score {guess_points}.
    Be believed as the wind, and the piece is lost. You score {impersonation_points}.

  The ger stands only if, at nightfall, you have more than half of the felt, more than half of the roof and more than half of the walls. If it stands, the highest score wins, and ties share the win. If it falls, the wind wins, and none of you does. If giving back what you took could still save it, you get one chance, at dusk.
  """

pub const opening = """

  By noon the west has gone brown. By one you cannot see your own hands. The ger has to come down before the wind takes it whole.

  {rules}
  """

pub fn searching(time_left: Duration) -> Text {
  """

    It takes three to go on. You call into the dust.
    If nobody comes back, the wind will take the rest. {countdown(time_left)}
    """
}

table scene(layer: Layer) -> Str {
  :hearth => "First, what is inside. Someone opens the door, and the day comes in."
  :cover  => "The ropes and the canvas. The knots are full of grit."
  :felt   => "The felt. It comes away warm."
  :roof   => "The roof. There is no more inside."
  :walls  => "The walls. There seem to be more hands than before."
}

pub fn round_heading(layer: Layer) -> Text {
  "\n--- Round {Int(layer) + 1} of {Layer.all.size} ---\n{scene(layer)}"
}

fn countdown(time_left: Duration) -> Text { "[{(time_left + 500ms).seconds()}s]" }

pub fn reminder(time_left: Duration) -> Text { "The wind is rising. Hurry. {countdown(time_left)}" }

pub fn waiting(awaited: [Text], time_left: Duration) -> Text {
  clock = countdown(time_left)
  if awaited.is_empty() { "Waiting. {clock}" } else { "Waiting for {series(awaited)}. {clock}" }
}

pub fn strayed(is_just_now: Bool) -> Text {
  lead: Str = if is_just_now { "Your time ran out, and you" } else { "You" }
  "\n{lead} have strayed in the dust.\nPress Enter to find the others."
}

pub fn ask(prompt: Prompt, names: [Text], time_left: Duration) -> Text {
  clock = countdown(time_left)
  match prompt {
    :call(piece, friend, suggestion) => """

      You are holding {piece.label}.
      Call a question to {names[friend]}, or press Enter to call this one. {clock}
        "{suggestion}"
      """
    :answer(caller, question) => """

      {names[caller]} calls to you:
        "{question}"
      Answer as yourself. One more question will follow. {clock}
      """
    :impersonate(caller, friend, question) => """

      Now you are the wind. {names[caller]} calls to {names[friend]}:
        "{question}"
      Answer as {names[friend]} would. {clock}
      """
    :hand_over(piece, friend, question, first, second) => """

      You called to {names[friend]}:
        "{question}"
      Two answers come back in {names[friend]}'s voice.
        1. "{first}"
        2. "{second}"
      Hand {piece.label} toward 1 or 2. {clock}
      """
  }
}

// Tells everyone how a round went, but not who lent the wind a voice.
pub fn results(outcomes: [Outcome], names: [Text]) -> Text {
  "\nThe dust thins for a moment.\n\n{outcomes.map(outcome => result(outcome, names)).join("\n\n")}"
}

pub fn progress(tally: Tally) -> Text {
  saved = tally.saved.with_noun("piece", "pieces")
  "\nYou saved {saved} of the {tally.layer.name}. The ger needs {tally.needed} to stand."
}

fn result(outcome: Outcome, names: [Text]) -> Text {
  piece = outcome.piece.label
  handoff = outcome.handoff else return "Nobody was holding {piece}. LOST."
  caller = names[handoff.cast.caller]
  friend = names[handoff.cast.friend]

  var text = "  {caller} called: \"{handoff.question}\"\n"
  if handoff.true_answer is some(truth) { text.add("  {friend} said: \"{truth}\"\n") }
  if handoff.false_answer is some(lie) { text.add("  The wind said: \"{lie}\"\n") }
  if errand.answers_agree(handoff.true_answer, handoff.false_answer) {
    text.add("The voices agreed.\n")
  }

  text + match handoff.verdict {
    :recognized => "{caller} handed {piece} to {friend}. SAVED."
    :fooled => "{caller} handed {piece} to the wind. LOST."
    :undecided => "{caller} stood too long, and the wind took {piece}. LOST."
    :unopposed => "The wind found no words, and {friend} took {piece}. SAVED."
    :unanswered => "{friend} never answered, and the wind took {piece}. LOST."
  }
}

// What everyone is shown at dusk.
pub fn shortfall(short_layers: [Tally], listed: [Piece]) -> Text {
  lacks = short_layers.map(short => {
    verb = if short.layer == :walls { "lack" } else { "lacks" }
    "The {short.layer.name} {verb} {short.needed - short.saved}."
  })

  rows =
    List.filled_by(listed.size, at => "  {at + 1}. {listed[at].label} ({listed[at].layer.name})")
  """

    --- Dusk ---
    The wind sinks, and you can hear each other. The ger will not hold.
    {lacks.join(" ")}

    These were lost to a lie. Whoever took one can give it back, and lose the {impersonation_points} points that it earned.
    {rows.join("\n")}
    """
}

// What one player is asked at dusk.
pub fn ask_to_give(hand: Hand, listed: [Piece], time_left: Duration) -> Text {
  taken: Text = if hand.taken.is_empty() { "none of these" } else { numbered(hand.taken, listed) }
  """

    For your ears only: you have {hand.points.with_noun("point", "points")}, and you took {taken}.
    {chosen(hand, listed)}
    {dusk_commands} You can talk, too. {countdown(time_left)}
    """
}

pub fn watch_dusk(time_left: Duration) -> Text {
  "\nThe choice is theirs, but you can talk. {countdown(time_left)}"
}

pub const dusk_commands = "Type /give with the numbers of pieces to give back, or /keep."

pub fn chosen(hand: Hand, listed: [Piece]) -> Text {
  match hand.given {
    none => "You have not chosen. Until you do, you keep everything."
    some([]) => "You have chosen to keep everything."
    some(given) => "You have chosen to give back {numbered(given, listed)}."
  }
}

fn numbered(pieces: [Piece], listed: [Piece]) -> Text {
  pieces
    .map(piece => "{(listed.find(piece) else panic("not listed")) + 1} ({piece.label})")
    .join(", ")
}

pub fn series(items: [Text]) -> Text {
  require not items.is_empty()

  last = items.size - 1
  if last == 0 { items[0] } else { "{items[..last].join(", ")} and {items[last]}" }
}
