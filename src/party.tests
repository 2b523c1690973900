// A camp's players, for tests. They know only what they were sent, and keep their own tally.
import ./camp { Camp }
import ./errand { Seat }
import ./game { Timing }
import ./ger
import ./post { Letter, Session }

pub data Player {
  name: Text,
  session: Session? = none,
  heard: List<Text> = [],
  prompt: Text = "",  // The last thing asked of them, until they reply or are told they've strayed.
  points: Int = 0,
}

pub data Party {
  camp: Camp = Camp(Timing { turn: 60s, pause: 8s }),
  now: MonotonicTime,
  players: List<Player> = [],
  believed: List<Text> = [],
  serial: Int = 0,
}

pub fn Party.new(size: Size) -> Party {
  var party = Party { now: Clock.monotonic() }
  for seat in 0..size {
    party.players.push(Player { name: "P{seat}" })
    party.connect(seat)
  }

  party.say(0, "/start")
  party.pass_time(8s)
  party
}

fn Party.deliver(edit self, post: [Letter]) {
  for letter in post {
    edit player =
      @players.first_where(each => each.session == letter.to) else panic("no such player")
    player.heard.push(letter.text)
    if letter.text.contains("s]") and not letter.text.contains("Hurry") {
      player.prompt = letter.text
    }

    if letter.text.contains("strayed") { player.prompt = "" }
  }
}

pub fn Party.connect(edit self, seat: Seat) {
  @serial += 1
  @players[seat].session = Session(@serial)
  var post = List<Letter>()
  @camp.join(edit post, Session(@serial), @players[seat].name, @now) catch _ { panic("refused") }
  @deliver(post)
}

pub fn Party.disconnect(edit self, seat: Seat) {
  session = @players[seat].session.take() else panic("not connected")
  @players[seat].prompt = ""
  var post = List<Letter>()
  @camp.leave(edit post, session, @now)
  @deliver(post)
}

pub fn Party.say(edit self, seat: Seat, line: Str) {
  @players[seat].prompt = ""
  var post = List<Letter>()
  @camp.hear(edit post, @players[seat].session else panic("not connected"), line, @now)
  @deliver(post)
}

pub fn Party.pass_time(edit self, time: Duration) {
  @now += time
  var post = List<Letter>()
  if @camp.needs_tick(@now) { @camp.tick(edit post, @now) }
  @deliver(post)
}

// Each answer says what it is, who wrote it and which question it's for.
pub fn Party.reply(edit self, seat: Seat, picks_first: Bool) {
  @serial += 1
  Player { name, prompt, .. } = copy @players[seat]
  line: Text = match prompt.split('"').list() {
    [_, _, _] if prompt.contains("Call a question") => "q{@serial}"
    [_, question, _] if prompt.contains("as yourself") => "true {name} {question}"
    [_, question, _] => "false {name} {question}"
    [lead, question, _, first, _, second, _] => {
      friend = lead.cut_text("You called to ").1?.cut(':').0 else panic("no friend")
      truth = "true {friend} {question}"
      expect first == truth or second == truth
      lie = if first == truth { second } else { first }
      wind = @players.find_where(each => lie == "false {each.name} {question}") else panic("{lie}")
      expect wind != seat and @players[wind].name != friend
      if picks_first == (first == truth) {
        @players[seat].points += 1
      } else {
        @players[wind].points += 2
        @believed.push(lie)
      }

      if picks_first { "1" } else { "2" }
    }
    else => ""
  }

  @say(seat, line)
}

fn Player.passage(self, phrase: Str) -> Text? { @heard.first_where(text => text.contains(phrase)) }

pub fn Party.check_ending(self) {
  witness = @players[0]
  ours = witness.passage("--- Night") else panic("no shelter")
  other = witness.passage("Across the steppe") else panic("no other tent")
  morning = witness.passage("--- Morning") else panic("no morning")
  for piece in ger.for_family(@players.size) {
    expect ours.count(piece.label) + other.count(piece.label) == 1
  }

  voices = other.lines()
    .filter(line => line.contains("'s voice"))
    .filter_map(line => line.split('"').get(1))
  expect voices.sorted().join("\n") == @believed.sorted().join("\n")
  for player in @players {
    expect morning.contains("{player.name}: {player.points} point")
  }
}
