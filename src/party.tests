// A camp's players, for tests. They know only what they were sent, and keep their own tally.
import clock { FakeRandom }
import ./camp { Arrival, Camp }
import ./errand { Seat }
import ./game { Timing }
import ./ger { Layer, Piece }
import ./post { Letter, Session }

// Each player calls, answers as themselves, answers as the wind, and hands over their piece.
pub const replies_per_round = 4

pub data Player {
  name: Text,
  spelling: Text = "",  // The name as they typed it on their latest connection.
  session: Session? = none,
  word: Text = "",         // The last that they were shown.
  has_seat: Bool = false,  // Whether they were in camp when the latest game began.
  place: Int = 0,          // Lower for those who had come in earlier, when it began.
  heard: List<Text> = [],
  prompt: Text = "",  // The last thing asked of them, until they reply or are told they've strayed.
  deadline: MonotonicTime? = none,  // When that prompt said that their time would run out.
  is_astray: Bool = false,  // From when they're told that their time ran out, until they're back.
  gifts: List<Piece>? = none,  // Their last choice at the latest game's dusk.
}

// What the players know of one piece, from the prompts that they got and the lines that they typed.
pub data Call {
  piece: Piece,
  caller: Seat,
  friend: Seat,
  question: Text,
  truth: Text? = none,
  lie: Text? = none,
  wind: Seat? = none,
  is_echo: Bool = false,  // Whether the wind wrote the friend's own words, in another way.
  was_truth_quicker: Bool = false,
  was_truth_shown_first: Bool = false,
  picked: Text? = none,
  is_given_back: Bool = false,
}

fn Call.was_recognized(self) -> Bool { @picked is not none and (@picked == @truth or @is_echo) }

fn Call.was_fooled(self) -> Bool { @picked is not none and @picked == @lie and not @is_echo }

fn Call.is_saved(self) -> Bool {
  @was_recognized() or (@truth is not none and @lie is none) or @is_given_back
}

pub data Party {
  camp: Camp = Camp(Timing { turn: 60s, pause: 8s }),
  now: MonotonicTime,
  players: List<Player> = [],
  calls: List<Call> = [],   // Those of the latest game.
  is_stormy: Bool = false,  // From the start of a game until nightfall.
  is_dusk: Bool = false,
  serial: Int = 0,
}

// A camp whose game hasn't started.
pub fn Party.gathered(size: Size) -> Party {
  var party = Party { now: Clock.monotonic() }
  for _ in 0..size { party.add_player() }
  party
}

// A game at its first prompt.
pub fn Party.new(size: Size) -> Party {
  var party = Party.gathered(size)
  party.say(0, "/start")
  party.pass_time(8s)
  party
}

// A game that has just come to dusk. Every caller believed the wind in the last three rounds.
pub fn Party.at_dusk(size: Size) -> Party {
  var party = Party(size)
  for number in 0..5 {
    for _ in 0..replies_per_round {
      for seat in 0..size {
        is_truth_first = party.players[seat].prompt.contains(`1. "true`)
        party.reply(seat, picks_first: is_truth_first == (number < 2))
      }
    }

    party.pass_time(8s)
  }

  expect party.is_dusk
  party
}

// One who's added during a game only watches.
pub fn Party.add_player(edit self) {
  @players.push(Player { name: "P{@players.size}" })
  @connect(@players.size - 1)
}

pub fn is_notice(text: Str) -> Bool {
  text.ends_with("comes in out of the wind.") or text.ends_with("is gone into the dust.")
}

// Each letter is checked against what the players knew before it came, and then adds to that.
fn Party.deliver(edit self, post: [Letter]) {
  for letter in post {
    @check_envelope(letter)
    if letter.is_last { continue }
    seat = @players.find_where(each => each.session == letter.to) else panic("no such player")
    @check_text(seat, letter.text)
    @record(seat, letter.text)
  }
}

fn Party.record(edit self, seat: Seat, text: Str) {
  edit player = @players[seat]
  player.heard.push(text)
  if text.contains("Your word") { player.word = between(text, "Your word: ", "\n") }
  if text.contains("Your time ran out") { player.is_astray = true }
  if text.contains("strayed") { player.prompt = "" }
  if is_round_prompt(text) {
    player.prompt = text
    player.deadline = @now + countdown_in(text)
  }

  if text.contains("By noon") { @record_start() }
  if text.contains("Call a question") { @record_call(seat, text) }
  if text.cut_text("--- Dusk").1 is some(shown) { @record_dusk(seat, shown) }
  if text.contains("The light goes") { @record_gifts() }
  if text.contains("--- Night") { @is_stormy = false }
}

fn is_round_prompt(text: Str) -> Bool {
  text.contains("s]")
    and not text.starts_with("In camp:")
    and not ["--- Dusk", "Hurry", "It takes three"].any(phrase => text.contains(phrase))
}

fn countdown_in(text: Str) -> Duration {
  Duration.from_seconds(between(text, "[", "s]").to_int() else panic("no countdown"))
}

fn Party.record_start(edit self) {
  for edit player in @players {
    player.has_seat = player.session is not none
    if player.session is some(session) { player.place = Int(session) }
    player.gifts = none
  }

  @calls.clear()
  @is_stormy = true
}

// A prompt may be shown more than once.
fn Party.record_call(edit self, caller: Seat, prompt: Str) {
  call = @call_in(prompt, caller)
  if not @calls.any(known => known.piece == call.piece) { @calls.push(call) }
}

// The prompt's suggestion stands as the question until the caller asks.
fn Party.call_in(self, prompt: Str, caller: Seat) -> Call {
  label = between(prompt, "You are holding ", ".")
  piece = Piece.all.first_where(each => each.label == label) else panic("no such piece")
  friend = @seat_of(between(prompt, "Call a question to ", ","))
  Call { piece, caller, friend, question: between(prompt, `"`, `"`) }
}

// What's shown at dusk is only a prompt for a player who's present and has yet to choose.
fn Party.record_dusk(edit self, seat: Seat, text: Str) {
  @is_dusk = true
  edit player = @players[seat]
  if not player.has_seat { return }
  player.deadline = @now + countdown_in(text)
  if player.gifts is none and not player.is_astray { player.prompt = text }
}

fn Party.record_gifts(edit self) {
  @is_dusk = false
  @calls = @calls.map(call => Call { ..call, is_given_back: @is_given(call.piece) })
}

fn Party.is_given(self, piece: Piece) -> Bool {
  @players.any(player => player.gifts?.has(piece) == true)
}

fn Party.check_envelope(self, letter: Letter) {
  Letter { to, text, is_last, is_chatter } = letter

  // Others' talk, arrivals and departures can be missed, and nothing else.
  expect is_chatter == (text.starts_with("  <") or is_notice(text))

  // Nobody is sent another's word, and nor is a connection that has been replaced.
  expect @players.all(each => each.session == to or each.word == "" or not text.contains(each.word))

  // Only a connection that has been replaced is ever sent away.
  if is_last { expect @players.all(each => each.session != to) }
}

fn Party.check_text(self, seat: Seat, text: Str) {
  player = @players[seat]
  if is_round_prompt(text) { expect not player.is_astray }
  if text.contains("Your time ran out") {
    expect player.prompt != "" and player.deadline is some(end) and end <= @now
  } else if text.contains("strayed") {
    expect player.is_astray
  }

  if text.contains("Call a question") { @check_call(seat, text) }
  if text.contains("The dust thins") { @check_results(text) }
  if text.contains("to stand.") { @check_progress(text) }
  if text.cut_text("--- Dusk").1 is some(shown) { @check_dusk(seat, shown) }
  if text.contains("The light goes") { @check_gifts(text) }
  if text.contains("Nobody else is told") {
    expect text == "\nYou have {@points(seat).with_noun("point", "points")}. Nobody else is told."
  }
}

// Nobody calls to themselves, and no two players hold the same piece.
fn Party.check_call(self, caller: Seat, prompt: Str) {
  call = @call_in(prompt, caller)
  expect call.friend != caller
  expect @calls.all(known => known.piece != call.piece or known.caller == caller)
}

// The results tell of each call in the round just played, and nothing more about it.
fn Party.check_results(self, results: Str) {
  layer = @calls.last()?.piece.layer else panic("no round was played")
  calls = @calls.filter(call => call.piece.layer == layer)
  passages = results.split_text("\n\n").filter(passage => passage.contains(" called: "))
  expect passages.map(passage => copy passage).sorted()
    == calls.map(call => @result_of(call)).sorted()
}

fn Party.check_progress(self, progress: Str) {
  layer = @calls.last()?.piece.layer else panic("no round was played")
  expect progress.contains(
    "You saved {@saved_count(layer).with_noun("piece", "pieces")} of the {layer.name}."
  )
  expect progress.contains("The ger needs {@family_size() / 2 + 1} to stand.")
}

// Everyone is shown the list and what's lacking, and a player their own score, pieces and choice.
fn Party.check_dusk(self, seat: Seat, text: Str) {
  listed = @listed()
  rows = text.lines().filter(line => line.starts_with("  "))
  expect rows.size == listed.size
  for at, call in listed {
    expect rows[at].starts_with("  {at + 1}. {call.piece.label}")
  }

  expect text.count(" lack") == @short_layers().size
  for layer in @short_layers() {
    lack = between(text, "The {layer.name} lack", ".").cut(' ').1
    expect lack == "{@family_size() / 2 + 1 - @saved_count(layer)}"
  }

  expect text.contains("For your ears") == @players[seat].has_seat
  if not @players[seat].has_seat { return }
  taken = between(text, "you have {@points(seat).with_noun("point", "points")}, and you took", "\n")
  choice = between(text, "\nYou have ", "\n")
  player = @players[seat]
  expect choice.contains("not chosen") == (player.gifts is none)
  for at, call in listed {
    entry = " {at + 1} ({call.piece.label})"
    expect taken.contains(entry) == (call.wind == seat)
    expect choice.contains(entry) == (player.gifts?.has(call.piece) == true)
  }
}

// Everyone is told of just the pieces that their takers last chose to give.
fn Party.check_gifts(self, text: Str) {
  for call in @calls {
    expect text.count(call.piece.label) == if @is_given(call.piece) { 1 } else { 0 }
  }

  expect not @players.any(player => text.contains(player.name))
}

// The pieces that dusk should list, with who took each.
pub fn Party.listed(self) -> List<Call> {
  @calls
    .filter(call => call.was_fooled() and @short_layers().has(call.piece.layer))
    .sorted_by(call => Int(call.piece))
}

// Gives these pieces at dusk, or keeps everything if there are none.
pub fn Party.choose(edit self, seat: Seat, pieces: [Piece]) {
  numbers = pieces.map(piece => {
    at = @listed().find_where(call => call.piece == piece) else panic("not listed")
    " {at + 1}"
  })

  @players[seat].gifts = copy pieces
  @players[seat].is_astray = false
  @say(seat, if pieces.is_empty() { "/keep" } else { "/give{numbers.join("")}" })
}

pub fn Party.taken_by(self, seat: Seat) -> List<Piece> {
  @listed().filter(call => call.wind == seat).map(call => call.piece)
}

fn Party.family_size(self) -> Size { @players.count(player => player.has_seat) }

fn Party.saved_count(self, layer: Layer) -> Size {
  @calls.count(call => call.piece.layer == layer and call.is_saved())
}

fn Party.short_layers(self) -> List<Layer> {
  [Layer.felt, :roof, :walls].filter(layer => 2 * @saved_count(layer) <= @family_size())
}

fn Party.result_of(self, call: Call) -> Text {
  (caller, friend) = (@players[call.caller].name, @players[call.friend].name)
  piece = call.piece.label
  var text = "  {caller} called: \"{call.question}\"\n"
  if call.truth is some(truth) { text.add("  {friend} said: \"{truth}\"\n") }
  if call.lie is some(lie) { text.add("  The wind said: \"{lie}\"\n") }
  if call.truth is not none and call.is_echo { text.add("The voices agreed.\n") }
  text + match (call.truth, call.lie, call.picked) {
    (none, _, _) => "{friend} never answered, and the wind took {piece}. LOST."
    (_, none, _) => "The wind found no words, and {friend} took {piece}. SAVED."
    (_, _, none) => "{caller} stood too long, and the wind took {piece}. LOST."
    _ if call.was_fooled() => "{caller} handed {piece} to the wind. LOST."
    else => "{caller} handed {piece} to {friend}. SAVED."
  }
}

fn Party.seat_of(self, name: Str) -> Seat {
  @players.find_where(player => player.name == name) else panic("nobody is called {name}")
}

fn Party.points(self, seat: Seat) -> Int {
  guesses = @calls.count(call => call.caller == seat and call.was_recognized())
  guesses
    + 2 * @calls.count(call => call.wind == seat and call.was_fooled() and not call.is_given_back)
}

fn between(text: Str, start: Str, end: Str) -> Text {
  rest = text.cut_text(start).1 else panic("`{start}` isn't in {text}")
  rest.cut_text(end).0
}

// The next connection. Two copies of a party draw the same new word for it.
pub fn Party.arrival(self, name: Str, given_word: Str) -> Arrival {
  with Random = FakeRandom { seed: u64(@serial) } {
    Arrival { session: Session(@serial), name, given_word, new_word: @camp.draw_word() }
  }
}

// The player gives their word, if they've been shown one.
pub fn Party.connect(edit self, seat: Seat, spelling: Str? = none) {
  arrival = @arrival(spelling else @players[seat].name, @players[seat].word)
  @players[seat].spelling = arrival.name
  @serial += 1
  @players[seat].session = arrival.session
  @players[seat].is_astray = false
  var post = List<Letter>()
  @camp.join(edit post, arrival, @now) catch _ { panic("refused") }
  @deliver(post)
}

pub fn Party.disconnect(edit self, seat: Seat) {
  session = @players[seat].session.take() else panic("not connected")
  @players[seat].prompt = ""
  var post = List<Letter>()
  @camp.leave(edit post, session, @now)
  @deliver(post)
}

pub fn Party.reconnect(edit self, seat: Seat) {
  @disconnect(seat)
  @connect(seat)
}

pub fn Party.say(edit self, seat: Seat, line: Str) {
  if not @is_dusk or @players[seat].gifts is not none { @players[seat].prompt = "" }
  if not (@is_stormy and line.starts_with("/")) { @players[seat].is_astray = false }
  var post = List<Letter>()
  @camp.hear(edit post, @players[seat].session else panic("not connected"), line, @now)
  @deliver(post)
}

pub fn Party.pass_time(edit self, time: Duration) {
  @now += time
  var post = List<Letter>()
  if @camp.needs_tick(@now) { @camp.tick(edit post, @now) }
  @deliver(post)

  // Nobody is waited for past the time that they were given.
  for player in @players {
    if player.prompt != "" { expect player.deadline is some(end) and @now < end }
  }
}

// Checks a player's prompt against what the others were told and typed, and replies to it. At dusk,
// the first choice is to give everything back.
pub fn Party.reply(edit self, seat: Seat, picks_first: Bool) {
  if @is_dusk and @players[seat].has_seat {
    return @choose(seat, @taken_by(seat).filter(_ => picks_first))
  }

  Player { name, prompt, .. } = copy @players[seat]
  quoted = prompt.split('"').list()
  question = quoted.get(1) else return @say(seat, "")
  at = @calls.find_where(call => call.question == question) else panic("nobody asked {question}")
  edit call = @calls[at]
  (caller, friend) = (@players[call.caller].name, @players[call.friend].name)

  var line = ""
  if prompt.contains("Call a question") {
    line = "q{at}"
    call.question = line
  } else if prompt.contains("Answer as yourself") {
    expect seat == call.friend and call.truth is none and prompt.contains("{caller} calls to you:")
    line = "true {name} {question}"
    call.truth = line
    call.was_truth_quicker = call.lie is none
  } else if prompt.contains("you are the wind") {
    expect seat != call.caller and seat != call.friend and call.lie is none
    expect prompt.contains("{caller} calls to {friend}:")
    expect prompt.contains("Answer as {friend} would.")
    call.is_echo = at % 4 == 3
    line = if call.is_echo { "TRUE {friend} {question}!" } else { "false {name} {question}" }
    call.lie = line
    call.wind = seat
  } else {
    [_, _, _, first, _, second, _] = quoted else panic("not an offer: {prompt}")
    expect seat == call.caller and call.picked is none
    expect prompt.contains("You called to {friend}:") and prompt.contains("in {friend}'s voice")
    expect prompt.contains("Hand {call.piece.label} toward")
    expect (call.truth == first and call.lie == second)
      or (call.lie == first and call.truth == second)
    line = if picks_first { "1" } else { "2" }
    call.was_truth_shown_first = call.truth == first
    call.picked = if picks_first { first } else { second }
  }

  @say(seat, line)
}

// Tries /who without changing the party, and checks it against what the players have been asked.
pub fn Party.check_who(self, seat: Seat) {
  session = @players[seat].session else return
  var asked = copy @camp, post = List<Letter>()
  asked.hear(edit post, session, "/who", @now)
  [Letter { to, text, .. }] = post else panic("/who sent {post.size} letters")
  expect to == session

  // At night any line finds a player who's astray, and that's all that asking can change.
  expect asked == @camp or (@players[seat].is_astray and not @is_stormy)
  expect asked.game?.stage == @camp.game?.stage and asked.game?.deadline == @camp.game?.deadline

  // Outside the answers, the roll call has those who are connected, in the order that they came.
  (roll_call, wait) = text.cut('\n')
  is_answering = @players.any(player => player.prompt.contains("Answer as"))
  connected =
    @players.filter_map(player => player.session.map(each => (Int(each), player.spelling)))
  expect is_answering
    or roll_call == "In camp: {connected.sorted().map(((_, name)) => name).join(", ")}."

  expect (wait is not none) == @camp.is_in_game()
  line = wait else return
  is_secret = @is_dusk or is_answering
  names = @players
    .filter(player => player.prompt != "" and (player.session == session or not is_secret))
    .sorted_by(player => player.place)
    .map(player => player.name)
  seconds = between(line, "[", "s]").to_int() else panic("no countdown")
  expect line == match names {
    [] => "Waiting. [{seconds}s]"
    [name] => "Waiting for {name}. [{seconds}s]"
    [.., last] => "Waiting for {names[..names.size - 1].join(", ")} and {last}. [{seconds}s]"
  }

  // If nobody does anything, the game moves on within half a second of that time.
  end = @now + Duration.from_seconds(seconds)
  asked.tick(edit post, end - 501ms)
  expect asked.game?.stage == @camp.game?.stage
  asked.tick(edit post, end + 499ms)
  expect asked.game?.stage != @camp.game?.stage
}

pub fn Player.passage(self, phrase: Str) -> Text? {
  @heard.first_where(text => text.contains(phrase))
}

// The first player has to have been connected all along.
pub fn Party.check_ending(self) {
  witness = @players[0]
  ours = witness.passage("--- Night") else panic("no shelter")
  other = witness.passage("Across the steppe") else panic("no other tent")
  morning = witness.passage("--- Morning") else panic("no morning")
  for piece in ger.for_family(@players.size) {
    is_saved = @calls.any(call => call.piece == piece and call.is_saved())
    expect (ours.count(piece.label), other.count(piece.label))
      == if is_saved { (1, 0) } else { (0, 1) }
  }

  voices = other.lines()
    .filter(line => line.contains("'s voice"))
    .map(line => (between(line, "  ", "'s voice"), between(line, `"`, `"`)))
  believed = @calls
    .filter(call => call.was_fooled())
    .map(call => (@players[call.friend].name, call.lie else panic("no lie")))
  expect voices.sorted() == believed.sorted()
  for seat, player in @players {
    expect morning.contains("{player.name}: {@points(seat)} point")
  }

  fate = witness.heard.last_where(text => text.starts_with("\nThe ger ")) else panic("no fate")
  expect Layer.all.filter(layer => fate.contains(layer.name)) == @short_layers()
  stands = @short_layers().is_empty()
  expect fate.contains("stands") == stands and morning.contains("The wind wins") == not stands
  victory = between(morning, "\nThe ger ", "\n")
  best = List.filled_by(@players.size, seat => @points(seat)).max()
  for seat, player in @players {
    expect victory.contains(player.name) == (stands and @points(seat) == best)
  }

  // Dusk comes just if the pieces that lies took could have made up for what was lacking.
  var before = copy self, at_best = copy self
  for edit call in before.calls { call.is_given_back = false }
  for edit call in at_best.calls { call.is_given_back = call.was_fooled() }
  has_dusk = not before.short_layers().is_empty() and at_best.short_layers().is_empty()
  expect (witness.passage("--- Dusk") is not none) == has_dusk
  expect (witness.passage("The light goes") is not none) == has_dusk

  // The last three rounds' results say how near the ger is to standing.
  expect witness.heard.count(text => text.contains("to stand."))
    == witness.heard.count(text => ["3", "4", "5"].any(number => text.contains("Round {number}")))

  // Each round's results come with the player's own score, which `deliver` checked.
  expect witness.heard.count(text => text.contains("Nobody else is told"))
    == witness.heard.count(text => text.contains("--- Round"))
}
