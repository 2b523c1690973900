// Tests that nothing a player is sent, or can ask for, is a clue to which answer is real, or to
// what another player took or chose at dusk.
import random
import ./errand { Seat }
import ./party { Call, Party, is_notice, replies_per_round }
import ./post { Letter }

// Plays all five rounds, with the players replying in any order.
fn played_calls(size: Size, edit rng: random.Rng) -> List<Call> {
  var party = Party(size)
  while party.players[0].passage("--- Night") is none {
    seat = rng.below(size)
    if party.players[seat].prompt != "" { party.reply(seat, rng.chance(0.5)) }
    if party.players.all(player => player.prompt == "") { party.pass_time(8s) }
  }

  party.calls
}

// All that a caller might go by, in guessing where the real answer will be.
fn clues(calls: [Call], at: Size) -> List<Text> {
  call = calls[at]
  var found: List<Text> = [
    "nothing",
    "round {call.piece.layer}",
    "piece {call.piece}",
    "caller {call.caller}",
    "friend {call.friend}",
    "wind {call.wind else panic("no wind")}",
    "the friend was quicker: {call.was_truth_quicker}",
  ]

  if calls[..at].last_where(earlier => earlier.caller == call.caller) is some(own) {
    found.push("my last was first: {own.was_truth_shown_first}")
  }

  if calls[..at].last() is some(other) {
    found.push("the one before was first: {other.was_truth_shown_first}")
  }

  found
}

test "in whole games, the real answer is first about half of the time, whatever else is so" {
  size = each(3, 8)
  var rng = random.new(1), shown = Map<Text, List<Bool>>()
  for _ in 0..100 {
    calls = played_calls(size, edit rng)
    expect calls.size == 5 * size
    for at, call in calls {
      for clue in clues(calls, at) {
        shown.get_or_insert(clue, []).push(call.was_truth_shown_first)
      }
    }
  }

  // A fair coin is five standard deviations out less than once in a million tries.
  telling = shown.keys().filter(clue => {
    lead = shown[clue].sum(is_first => if is_first { 1 } else { -1 })
    lead * lead > 25 * shown[clue].size
  })

  expect telling == []
}

// Something that a player can ask for or bring about, in the hope of a clue.
type Probe =
  | say(Text)
  | come_back
  | change_connection(Seat)
  | send_away(Seat)
  | claim_name(Seat)
  | bring_friend
  | wait(Duration)

// These all leave the phase open, as long as `holdout` has yet to reply.
fn probes(party: Party, seat: Seat, holdout: Seat) -> List<Probe> {
  // The commands are read from /help, so that a new one is tried too.
  var helped = copy party
  helped.say(seat, "/help")
  help = helped.players[seat].passage("/who") else panic("no help")
  var all =
    help.lines().filter(line => line.starts_with("/")).map(line => Probe.say(line.cut(' ').0))
  expect all.has(:say("/who"))

  all.append([:say("/other"), :bring_friend, :wait(59s)])
  if party.players[holdout].prompt.contains("[120s]") { all.push(:wait(119s)) }
  if seat != holdout { all.append([:say(""), :say("1"), :say("psst"), :come_back]) }
  if seat != holdout { all.append([:say("/give 1"), :say("/give 2")]) }
  if seat == holdout and party.is_dusk { all.retain(probe => probe != :say("/keep")) }
  for other in 0..party.players.size {
    all.append([:claim_name(other), :change_connection(other)])
    if other != seat and other != holdout { all.push(:send_away(other)) }
  }

  all
}

// All that a player has been told, once they've tried a probe.
fn told_after(party: Party, seat: Seat, probe: Probe) -> List<Text> {
  var tried = copy party
  match probe {
    :say(line) => tried.say(seat, line)
    :come_back => tried.reconnect(seat)
    :change_connection(other) => tried.connect(other)
    :send_away(other) if party.players[other].session is none => tried.connect(other)
    :send_away(other) => tried.reconnect(other)
    :bring_friend => tried.add_player()
    :wait(time) => tried.pass_time(time)
    :claim_name(other) => {
      var post = List<Letter>()
      arrival = party.arrival(party.players[other].name, party.players[seat].word)
      tried.camp.join(edit post, arrival, party.now) catch refusal { return ["{refusal}"] }
      return post.filter(letter => letter.to == arrival.session).map(letter => letter.text)
    }
  }

  tried.players[seat].heard
}

// If `may_name_others` is set, the names in the last line of /who may differ, but nothing else.
fn expect_same_to(
  seat: Seat,
  one: Party,
  another: Party,
  holdout: Seat,
  may_name_others: Bool = false,
) {
  for probe in probes(one, seat, holdout) {
    var told = [told_after(one, seat, probe), told_after(another, seat, probe)]
    if may_name_others and probe == :say("/who") {
      for edit heard in told {
        heard.push(without_names(heard.pop() else panic("no response")))
      }
    }

    expect (probe, told[0]) == (probe, told[1])
  }
}

fn without_names(who: Str) -> Text {
  (roll_call, wait) = who.cut_text("Waiting for ")
  "{roll_call}{wait?.cut('.').1 else panic("nobody is named in {who}")}"
}

fn Party.reply_to_all(edit self, seats: [Seat]) {
  for seat in seats { @reply(seat, true) }
}

type Setting = calling | answering | answering_while_astray | handing_over

// A game that has just come to this point of a round, with one more player watching.
fn party_at(setting: Setting, size: Size, rounds_played: Size) -> Party {
  var party = Party(size)
  seats = List.filled_by(size, seat => seat)
  party.add_player()
  for _ in 0..rounds_played {
    for _ in 0..replies_per_round { party.reply_to_all(seats) }
    party.pass_time(8s)
  }

  match setting {
    :calling => {}
    :answering => party.reply_to_all(seats)
    :answering_while_astray => {
      party.reply_to_all(seats[1..])
      party.pass_time(60s)
    }
    :handing_over => for _ in 0..replies_per_round - 1 { party.reply_to_all(seats) }
  }

  party
}

// P0 is as far on in both worlds, and the last player holds the phase open. Those between them have
// typed nothing in one world, and in the other, any number of lines.
test "nothing that a player can try shows who else has replied, but /who outside the answers" {
  size = each(3, 4)
  holdout = size - 1
  setting = each(Setting.all)
  var quiet = party_at(setting, size, rounds_played: each(0, 4))
  for _ in 0..each(0..=2) { quiet.reply(0, true) }

  var busy = copy quiet
  for seat in 1..holdout {
    for _ in 0..each(0..=2) { busy.reply(seat, each(true, false)) }
  }

  watcher = size
  for seat in [0, holdout, watcher] {
    expect_same_to(seat, quiet, busy, holdout, may_name_others: setting is :calling | :handing_over)
  }
}

// A player leaves, comes back or changes connections, and may spell their name another way.
fn Party.come_or_go(edit self, seat: Seat, edit rng: random.Rng) {
  if @players[seat].session is not none and rng.chance(0.6) { return @disconnect(seat) }
  @connect(seat, if rng.chance(0.5) { "P{seat}" } else { "p{seat}" })
}

// A game for five whose answers have just begun, after some coming and going. P0 has stayed, and P5
// and P6 watch.
fn unsettled_party(edit rng: random.Rng) -> Party {
  var party = party_at(:calling, 5, rounds_played: 0)
  party.add_player()
  for _ in 0..rng.below(8) { party.come_or_go(1 + rng.below(5), edit rng) }
  for seat in reverse 0..5 {
    if party.players[seat].prompt != "" { party.reply(seat, true) }
  }

  party
}

// P0 holds the answers open. Watchers, and the one who's looking, come and go in both worlds.
test "during the answers, nothing that anyone can try shows that a player left or came back" (
  seed: u32,
) {
  var rng = random.new(seed)
  var quiet = unsettled_party(edit rng)
  seat = rng.below(7)
  if quiet.players[seat].session is none { quiet.connect(seat) }

  var busy = copy quiet
  for _ in 0..1 + rng.below(6) {
    mover = 1 + rng.below(6)
    if mover == seat { continue }
    var same_rng = copy rng
    if mover >= 5 { quiet.come_or_go(mover, edit same_rng) }
    busy.come_or_go(mover, edit rng)
  }

  quiet.serial = busy.serial  // So that a probe draws the same new word in both.
  expect_same_to(seat, quiet, busy, holdout: 0)
}

test "when the answers end, everyone is first told who else is gone or back, in the order of /start" (
  seed: u32,
) {
  var rng = random.new(seed)
  var party = unsettled_party(edit rng)
  before = copy party.players
  for _ in 0..rng.below(8) { party.come_or_go(1 + rng.below(4), edit rng) }
  for edit player in party.players { player.heard.clear() }

  // They end when time runs out, or when the last player who's awaited leaves.
  if rng.chance(0.5) {
    party.pass_time(120s)
  } else {
    for seat in 1..5 {
      while party.players[seat].prompt != "" { party.reply(seat, true) }
      party.players[seat].heard.clear()
    }

    party.disconnect(0)
  }

  for seat, player in party.players {
    if player.session is none { continue }
    var news = List<Text>()
    for at, other in party.players[..5] {
      match (before[at].session, other.session) {
        (some(_), none) => news.push("{before[at].spelling} is gone into the dust.")
        (none, some(_)) if at != seat => news.push("{other.spelling} comes in out of the wind.")
        else => {}
      }
    }

    expect player.heard.first_items(news.size) == news
    expect player.heard.count(text => is_notice(text)) == news.size
  }
}

// Draws the same lots every time, except that each toss of a coin can be turned over.
shared type RepeatedLots { rng: random.Rng = random.new(1), turns_coins: Bool }

RepeatedLots is Random {
  fn below(edit self, n: Int) -> Int {
    drawn = @rng.below(n)
    if n == 2 and @turns_coins { 1 - drawn } else { drawn }
  }

  forward bytes
}

// A game at the handing over. Every friend said "this" and every wind "that", or the other way
// around.
fn party_handing_over(size: Size, is_this_real: Bool) -> Party {
  with Random = RepeatedLots { turns_coins: is_this_real } {
    var party = party_at(:answering, size, rounds_played: 0)
    for seat in 0..size {
      party.say(seat, if is_this_real { "this" } else { "that" })
      party.say(seat, if is_this_real { "that" } else { "this" })
    }

    party
  }
}

test "until the handing over ends, nothing that a player can try depends on which answer is real" {
  size = each(3, 4)
  var one = party_handing_over(size, is_this_real: true)
  var another = party_handing_over(size, is_this_real: false)
  for _ in 0..each(0, 1) {
    one.say(0, "1")
    another.say(0, "1")
  }

  for seat in 0..=size { expect_same_to(seat, one, another, holdout: size - 1) }
}

// P0 holds dusk open. The last player has typed nothing in one world.
test "nothing that a player can ask for or bring about at dusk depends on another's choice" {
  size = each(3, 4)
  var quiet = Party.at_dusk(size)
  quiet.add_player()
  chooser = size - 1
  if each(true, false) { quiet.reply(1, true) }

  var busy = copy quiet
  match each(0..4) {
    0 => busy.choose(chooser, [])
    1 => busy.choose(chooser, busy.taken_by(chooser))
    2 => busy.say(chooser, "/give 99")
    else => busy.say(chooser, "give 1")
  }

  for seat in [0, 1, size] { expect_same_to(seat, quiet, busy, holdout: 0) }
}

test "until morning, the others are told only which pieces came back, however they were given" {
  var forward = Party.at_dusk(4)
  forward.add_player()
  var backward = copy forward
  for seat in 1..4 {
    forward.choose(seat, forward.taken_by(seat))
    backward.choose(4 - seat, [])
    backward.choose(4 - seat, backward.taken_by(4 - seat).reversed())
  }

  forward.choose(0, [])
  backward.choose(0, [])
  forward.pass_time(8s)
  backward.pass_time(8s)
  for seat in [0, 4] {
    expect forward.players[seat].heard == backward.players[seat].heard
  }
}
