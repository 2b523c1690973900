// Whole games, checked by what their players are told.
import random
import ./party { Party }

type FamilySize = Int where 3 <= it <= 8

// `trouble` is how often players drop or fall silent. P0 stays connected, to hear the ending.
test "however people come and go, the ending agrees with their own tally" (
  size: FamilySize,
  seed: u32,
  trouble: u8,
) {
  var party = Party(size), rng = random.new(seed)
  started = party.now
  while party.camp.game is not none {
    seat = rng.below(size)
    has_trouble = rng.below(2000) < trouble
    if party.players[seat].session is none {
      if rng.below(4) == 0 { party.connect(seat) }
    } else if has_trouble and seat != 0 and rng.chance(0.5) {
      party.disconnect(seat)
    } else if has_trouble {
      party.pass_time(45s)
    } else {
      party.reply(seat, rng.chance(0.5))
    }

    // A round is only ever held up by someone connected who has been asked something.
    if party.camp.game?.stage is some(:playing(_)) {
      expect party.players.any(player => player.prompt != "")
    } else {
      party.pass_time(4s)
    }

    expect party.now - started < 1h
  }

  party.check_ending()
}

test "a game that everyone ignores ends by itself" {
  var party = Party(each(3, 8))
  for _ in 0..150 { party.pass_time(1s) }
  expect party.camp.game is none
  party.check_ending()
}

test "nobody is sent anything that shows who answered first" {
  size = each(3, 8)
  var party = Party(size)
  for seat in 0..size { party.reply(seat, true) }

  var forward = copy party, backward = copy party
  for seat in 0..size {
    for _ in 0..2 {
      forward.reply(seat, true)
      backward.reply(size - 1 - seat, true)
    }

    is_last = seat == size - 1
    expect forward.players.all(player => player.prompt.contains("Two answers") == is_last)
  }

  expect forward.players.map(player => player.heard) == backward.players.map(player => player.heard)
}

// Tries a line from each player who hasn't been asked anything, without changing the party.
fn expect_talk(party: Party, is_heard: Bool) {
  for speaker, player in party.players {
    if player.prompt != "" { continue }
    var tried = copy party
    tried.say(speaker, "psst")
    for seat, listener in tried.players {
      expected: Text? = if is_heard and seat != speaker { "  <{player.name}> psst" } else { none }
      expect listener.passage("psst") == expected
    }
  }
}

// P3 watches. If P2 falls silent, the game has to search for a third player.
test "players can talk before a game and once night falls, and at no time in between" {
  active_count = each(2, 3)
  var party = Party.gathered(3)
  expect_talk(party, is_heard: true)
  party.say(0, "/start")
  party.add_player()
  while party.players[0].passage("--- Night") is none {
    expect_talk(party, is_heard: false)
    if party.players[..active_count].find_where(player => player.prompt != "") is some(seat) {
      party.reply(seat, true)
    } else {
      party.pass_time(4s)
    }
  }

  expect (party.players[0].passage("It takes three to go on") is not none) == (active_count == 2)
  for _ in 0..3 {
    expect_talk(party, is_heard: true)
    party.pass_time(8s)
  }

  expect party.camp.game is none
}
