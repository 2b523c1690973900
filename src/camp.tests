// Whole games, checked by what their players are told.
import random
import ./party { Party }

type FamilySize = Int where 3 <= it <= 8

// `trouble` is how often players drop or fall silent. P0 stays connected, to hear the ending.
test "however people come and go, the ending agrees with their own tally" (
  size: FamilySize,
  seed: u32,
  trouble: u8,
) {
  var party = Party(size), rng = random.new(seed)
  started = party.now
  while party.camp.game is not none {
    seat = rng.below(size)
    has_trouble = rng.below(2000) < trouble
    if party.players[seat].session is none {
      if rng.below(4) == 0 { party.connect(seat) }
    } else if has_trouble and seat != 0 and rng.chance(0.5) {
      party.disconnect(seat)
    } else if has_trouble {
      party.pass_time(45s)
    } else {
      party.reply(seat, rng.chance(0.5))
    }

    // A round is only ever held up by someone connected who has been asked something.
    if party.camp.game?.stage is some(:playing(_)) {
      expect party.players.any(player => player.prompt != "")
    } else {
      party.pass_time(4s)
    }

    expect party.now - started < 1h
  }

  party.check_ending()
}

test "a game that everyone ignores ends by itself" {
  var party = Party(each(3, 8))
  for _ in 0..150 { party.pass_time(1s) }
  expect party.camp.game is none
  party.check_ending()
}

test "nobody is sent anything that shows who answered first" {
  size = each(3, 8)
  var party = Party(size)
  for seat in 0..size { party.reply(seat, true) }

  var forward = copy party, backward = copy party
  for seat in 0..size {
    for _ in 0..2 {
      forward.reply(seat, true)
      backward.reply(size - 1 - seat, true)
    }

    is_last = seat == size - 1
    expect forward.players.all(player => player.prompt.contains("Two answers") == is_last)
  }

  expect forward.players.map(player => player.heard) == backward.players.map(player => player.heard)
}
