// Whole games, checked by what their players are told.
import clock { FakeRandom }
import random
import unicode
import ./party { Party }

type FamilySize = Int where 3 <= it <= 8

// `trouble` is how often players drop or fall silent. P0 stays connected, to hear the ending.
test "however people come and go, the ending agrees with their own tally" (
  size: FamilySize,
  seed: u32,
  trouble: u8,
) {
  var party = Party(size), rng = random.new(seed)
  started = party.now
  while party.camp.is_in_game() {
    seat = rng.below(size)
    has_trouble = rng.below(2000) < trouble
    if party.players[seat].session is none {
      if rng.below(4) == 0 { party.connect(seat) }
    } else if has_trouble and seat != 0 and rng.chance(0.5) {
      party.disconnect(seat)
    } else if has_trouble {
      party.pass_time(45s)
    } else {
      party.reply(seat, rng.chance(0.5))
    }

    // A round or dusk is only ever held up by someone connected who has been asked something.
    if party.camp.game?.stage is some(:playing(_) | :dusk(_)) {
      expect party.players.any(player => player.prompt != "")
    } else {
      party.pass_time(4s)
    }

    party.check_who(seat)
    expect party.now - started < 1h
  }

  party.check_ending()
}

// One step in game after game, with drops, silences, commands and replaced connections.
fn Party.act_at_random(edit self, edit rng: random.Rng) {
  seat = rng.below(@players.size)
  player = copy @players[seat]
  match rng.below(10) {
    0..=3 => @pass_time(if rng.chance(0.5) { 8s } else { 60s })
    _ if player.session is none => @connect(seat)
    4 => if player.is_astray or rng.chance(0.3) { @connect(seat) } else { @disconnect(seat) }
    5 | 6 if player.prompt == "" => @say(seat, if rng.chance(0.5) { "/start" } else { "/who" })
    else => @reply(seat, rng.chance(0.5))
  }
}

// The party also checks that nobody who's astray is asked anything.
test "without its word, a name gets in just if it has no seat, and its player is gone or astray" (
  size: FamilySize,
  seed: u32,
) {
  var party = Party.gathered(size), rng = random.new(seed)
  for _ in 0..150 {
    party.act_at_random(edit rng)
    for at, each in party.players {
      holds_seat = party.camp.is_in_game() and each.has_seat
      is_free = not holds_seat and (each.session is none or each.is_astray)
      for given_word in ["", party.players[(at + 1) % size].word] {
        welcome = party.welcome_for(each.name, given_word)
        expect (welcome is not none) == is_free
        if welcome is some(text) { expect not text.contains(each.word) }
      }
    }
  }
}

// What someone would be sent on getting in, or none if they'd be refused.
fn Party.welcome_for(self, name: Str, given_word: Str) -> Text? {
  var tried = copy @camp, post = List<Letter>()
  arrival = @arrival(name, given_word)
  tried.join(edit post, arrival, @now) catch _ {
    expect post.is_empty() and tried == @camp
    return none
  }

  post.filter(letter => letter.to == arrival.session).map(letter => letter.text).join("\n")
}

test "whoever is in camp or holds a seat can always come back with their word, and loses nothing" (
  size: FamilySize,
  seed: u32,
) {
  var party = Party.gathered(size), rng = random.new(seed)
  for _ in 0..150 {
    party.act_at_random(edit rng)
    seat = rng.below(size)
    before = copy party.players[seat]
    if before.session is none and not (party.camp.is_in_game() and before.has_seat) { continue }

    expect party.welcome_for(before.name, before.word) is not none
    var tried = copy party
    tried.connect(seat)
    after = tried.players[seat]
    expect after.word == before.word
    expect tried.camp.sessions().sorted_by(session => Int(session))
      == tried.players.filter_map(player => player.session).sorted_by(session => Int(session))

    // For one who was present, it's as if they had only asked to see their prompt again.
    if before.session is not none and not before.is_astray {
      expect tried.camp.game == party.camp.game
      expect after.deadline == before.deadline
      expect after.heard.last()?.contains("s]") == (before.prompt != "" or party.is_dusk)
    }
  }
}

test "a word that's taken is drawn again, even if its player is cut off" {
  var party = Party(3)
  party.disconnect(2)

  // This repeats the draw that gave a player their word.
  party.serial = each(0, 2)
  drawn = party.arrival("P3", "").new_word.spell()
  expect party.players.all(player => player.word != drawn)
}

test "a game that everyone ignores ends by itself" {
  var party = Party(each(3, 8))
  for _ in 0..150 { party.pass_time(1s) }
  expect not party.camp.is_in_game()
  party.check_ending()
}

test "nobody is sent anything that shows who answered first" {
  size = each(3, 8)
  var party = Party(size)
  for seat in 0..size { party.reply(seat, true) }

  var forward = copy party, backward = copy party
  for seat in 0..size {
    for _ in 0..2 {
      forward.reply(seat, true)
      backward.reply(size - 1 - seat, true)
    }

    is_last = seat == size - 1
    expect forward.players.all(player => player.prompt.contains("Two answers") == is_last)
  }

  expect forward.players.map(player => player.heard) == backward.players.map(player => player.heard)
}

// P0 takes as long as they can over every line, so the others wait through each whole phase.
test "in every phase of every round, a slow player is reminded once, and has their full time" {
  var party = Party(3)
  for number in 0..5 {
    for phase, line_count in [1, 2, 1] {
      for _ in 0..line_count {
        party.reply(1, true)
        party.reply(2, true)
      }

      before = 3 * number + phase
      party.pass_time(60s * line_count - 16s)
      expect party.reminder_counts() == [before, 0, 0]
      for _ in 0..15 {
        party.pass_time(1s)
        expect party.reminder_counts() == [before + 1, 0, 0]
      }

      var silent = copy party
      silent.pass_time(1s)
      expect silent.players[0].passage("Your time ran out") is not none
      for _ in 0..line_count { party.reply(0, true) }
    }

    party.pass_time(8s)
  }

  if party.is_dusk {
    for seat in 0..3 { party.reply(seat, true) }
  }

  expect party.players[0].passage("--- Night") is not none
  expect party.players[0].passage("Your time ran out") is none
}

fn Party.reminder_counts(self) -> List<Size> {
  @players.map(player => player.heard.count(text => text.contains("Hurry")))
}

// A line can be on its way from a connection when that one's seat is taken.
test "a connection whose seat was taken can neither play for it nor give it up" {
  var party = Party(3), post = List<Letter>()
  for seat in 1..3 { party.reply(seat, true) }
  party.pass_time(60s)
  replaced = party.players[0].session else panic("not connected")
  party.camp.join(edit post, party.arrival("P0", party.players[0].word), party.now)

  before = copy party.camp
  post.clear()
  party.camp.hear(edit post, replaced, each("an answer", "/who"), party.now)
  party.camp.leave(edit post, replaced, party.now)
  expect post.is_empty() and party.camp == before
}

// Tries a line from each player who hasn't been asked anything, without changing the party.
fn expect_talk(party: Party, is_heard: Bool) {
  for speaker, player in party.players {
    if player.prompt != "" { continue }
    var tried = copy party
    tried.say(speaker, "psst")
    for seat, listener in tried.players {
      expected: Text? = if is_heard and seat != speaker { "  <{player.name}> psst" } else { none }
      expect listener.passage("psst") == expected
    }
  }
}

// P3 watches. If P2 falls silent, the game has to search for a third player.
test "players can talk before a game, at dusk and once night falls, and at no other time" {
  active_count = each(2, 3)
  var party = Party.gathered(3)
  expect_talk(party, is_heard: true)
  party.say(0, "/start")
  party.add_player()
  while party.players[0].passage("--- Night") is none {
    expect_talk(party, is_heard: party.is_dusk)
    if party.players[..active_count].find_where(player => player.prompt != "") is some(seat) {
      party.reply(seat, true)
    } else {
      party.pass_time(4s)
    }
  }

  expect (party.players[0].passage("It takes three to go on") is not none) == (active_count == 2)
  for _ in 0..3 {
    expect_talk(party, is_heard: true)
    party.pass_time(8s)
  }

  expect not party.camp.is_in_game()
}

const not_choices: List<Text> = ["/help", "/give", "/give 1 99", "", "give 1", "keep", "please"]

// The party checks the list, each player's own pieces and choice, and what's said to come back.
test "whatever players do at dusk, their last choices count, and it ends when it should" (
  size: FamilySize,
  seed: u32,
) {
  var party = Party.at_dusk(size), rng = random.new(seed)
  deadline = party.now + 120s
  while party.is_dusk {
    expect party.now < deadline and party.players.any(player => player.prompt != "")
    seat = rng.below(size)
    party.check_who(seat)
    match rng.below(8) {
      _ if party.players[seat].session is none => party.connect(seat)
      0 => party.pass_time(20s)
      1 if seat != 0 => party.disconnect(seat)
      2 => party.connect(seat)
      3 => party.say(seat, rng.choice(not_choices) else panic("no line"))
      else => party.choose(seat, party.taken_by(seat).filter(_ => rng.chance(0.8)))
    }
  }

  for player in party.players {
    is_late = player.session is not none and player.gifts is none
    expect (player.passage("Your time ran out") is not none) == is_late
    expect not is_late or party.now >= deadline
  }

  for _ in 0..2 { party.pass_time(8s) }
  party.check_ending()
}

test "at dusk, only a player who hasn't chosen is reminded, once, and has two turns" {
  var party = Party.at_dusk(3)
  for seat in 1..3 { party.reply(seat, each(true, false)) }
  party.pass_time(104s)
  expect party.reminder_counts() == [0, 0, 0]
  for _ in 0..15 {
    party.pass_time(1s)
    expect party.reminder_counts() == [1, 0, 0] and party.is_dusk
  }

  party.pass_time(1s)
  expect party.players[0].passage("Your time ran out") is not none and not party.is_dusk
}

// P3 watches.
test "at dusk, everyone's talk is heard, but not a choice that lacks its command" {
  (line, is_heard) = each(("please", true), ("1", false), ("give 1 2", false), ("Keep", false))
  var party = Party.at_dusk(3)
  party.add_player()
  party.reply(1, true)
  before = copy party
  speaker = each(0, 1, 3)
  party.say(speaker, line)
  expect party.camp == before.camp
  for seat, player in party.players {
    expected: List<Text> = match (seat == speaker, is_heard) {
      (false, true) => ["  <P{speaker}> {line}"]
      (true, false) => ["Nobody heard that. {tale.dusk_commands}"]
      else => []
    }

    expect player.heard == before.players[seat].heard + expected
  }
}

const unseen: List<Text> = ["\u{200b}", "\u{feff}", "\u{ad}", "\u{fe0f}", "\u{2800}", "\u{3164}"]

const choice_words: List<Text> = [
  "give", "GIVE", "GİVE", "keep", "Keep", "1", "2", "007", "３", "٢",
]

const other_words: List<Text> = ["I", "it", "gives", "givekeep", "kee", "an", "gîve", "өг", "给"]

const marks: List<Text> = [
  " ",
  ".",
  ", ",
  "!",
  "#",
  `\`,
  "-",
  "_",
  "’",
  " / ",
  "。",
  "…",
  "🐫",
  "+",
]

fn pick(edit rng: random.Rng, texts: [Text]) -> Text { rng.choice(texts) else panic("no texts") }

// Puts invisible characters anywhere in a line, and cleans it as a connection does.
fn pasted(edit rng: random.Rng, line: Str) -> Text {
  var parts = line.char_list().map(c => "{c}")
  for _ in 0..rng.below(4) {
    parts.insert(rng.below(parts.size + 1), pick(edit rng, unseen))
  }

  typed.clean(parts.join(""))
}

// Joins words with any marks, which may be left out between a letter and a digit.
fn punctuated(edit rng: random.Rng, words: [Text]) -> Text {
  var line = if rng.chance(0.5) { pick(edit rng, marks).replace("/", "(") } else { "" }
  for at, each in words {
    line.add(each)
    may_touch = words.get(at + 1).map(next => is_number(next) != is_number(each)) else true
    for _ in 0..rng.below(2) + (if may_touch { 0 } else { 1 }) { line.add(pick(edit rng, marks)) }
  }

  line
}

fn is_number(text: Str) -> Bool { text.char_list().all(c => unicode.is_digit(c)) }

// P3 watches.
test "at dusk, a line is kept from the others just if it has nothing but the words of a choice" (
  seed: u32,
) {
  var party = Party.at_dusk(3), rng = random.new(seed)
  party.add_player()
  for _ in 0..50 {
    var words = List.filled_by(rng.below(3), _ => pick(edit rng, choice_words))
    has_other_word = rng.chance(0.3)
    is_talk = words.is_empty() or has_other_word
    if has_other_word { words.push(pick(edit rng, other_words)) }
    if words.is_empty() or rng.chance(0.3) { words.push("And") }
    rng.shuffle(edit words)
    line = pasted(edit rng, punctuated(edit rng, words))

    speaker = rng.below(4)
    var tried = copy party
    tried.say(speaker, line)
    expect tried.camp == party.camp
    for seat, player in tried.players {
      expected: List<Text> = match (seat == speaker, is_talk) {
        (false, true) => ["  <P{speaker}> {line}"]
        (true, false) => ["Nobody heard that. {tale.dusk_commands}"]
        else => []
      }

      expect player.heard[party.players[seat].heard.size..] == expected
    }
  }
}

const commands_to_try: List<Text> = [
  "/start", "/who", "/HELP", "/give 1", "/give 1 2", "/keep", "/",
]

test "at any time, a command does the same with invisible characters as without" (seed: u32) {
  var rng = random.new(seed)
  var party = if rng.chance(0.5) { Party.gathered(3) } else { Party.at_dusk(3) }
  for _ in 0..30 {
    session = rng.choice(party.camp.sessions()) else Session(0)
    command = pick(edit rng, commands_to_try)
    line = pasted(edit rng, command)
    expect (line, party.after_line(session, line)) == (line, party.after_line(session, command))
    party.act_at_random(edit rng)
  }
}

fn Party.after_line(self, session: Session, line: Str) -> (List<Letter>, Camp) {
  var tried = copy @camp, post = List<Letter>()
  with Random = FakeRandom { seed: 1 } { tried.hear(edit post, session, line, @now) }
  (post, tried)
}

// A player who's away when a game starts watches it, and one who comes back changes places.
test "at any moment of game after game, /who gives the right names and time" (
  size: FamilySize,
  seed: u32,
) {
  var party = Party.gathered(size), rng = random.new(seed)
  for _ in 0..150 {
    party.act_at_random(edit rng)
    party.pass_time(Duration.from_ms(rng.below(1000)))
    party.check_who(rng.below(size))
  }
}

test "a /who that comes between the deadline and the next tick gives 0s, and buys no time" {
  var party = Party(3)
  party.reply(0, true)
  party.now += each(60s, 60.1s, 65s)
  var ticked = copy party
  ticked.pass_time(0s)
  party.say(0, "/who")
  expect party.players[0].passage("Waiting")?.ends_with("for P1 and P2. [0s]") == true
  expect party.camp == ticked.camp
}
