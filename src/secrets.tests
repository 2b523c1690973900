// Tests that nothing a player is sent, or can ask for, is a clue to which answer is real.
import random
import ./party { Call, Party }

// Plays all five rounds, with the players replying in any order.
fn played_calls(size: Size, edit rng: random.Rng) -> List<Call> {
  var party = Party(size)
  while party.players[0].passage("--- Night") is none {
    seat = rng.below(size)
    if party.players[seat].prompt != "" { party.reply(seat, rng.chance(0.5)) }
    if party.players.all(player => player.prompt == "") { party.pass_time(8s) }
  }

  party.calls
}

// All that a caller might go by, in guessing where the real answer will be.
fn clues(calls: [Call], at: Size) -> List<Text> {
  call = calls[at]
  var found: List<Text> = [
    "nothing",
    "round {call.piece.layer}",
    "piece {call.piece}",
    "caller {call.caller}",
    "friend {call.friend}",
    "wind {call.wind else panic("no wind")}",
    "the friend was quicker: {call.was_truth_quicker}",
  ]

  if calls[..at].last_where(earlier => earlier.caller == call.caller) is some(own) {
    found.push("my last was first: {own.was_truth_shown_first}")
  }

  if calls[..at].last() is some(other) {
    found.push("the one before was first: {other.was_truth_shown_first}")
  }

  found
}

test "in whole games, the real answer is first about half of the time, whatever else is so" {
  size = each(3, 8)
  var rng = random.new(1), shown = Map<Text, List<Bool>>()
  for _ in 0..100 {
    calls = played_calls(size, edit rng)
    expect calls.size == 5 * size
    for at, call in calls {
      for clue in clues(calls, at) {
        shown.get_or_insert(clue, []).push(call.was_truth_shown_first)
      }
    }
  }

  // A fair coin is five standard deviations out less than once in a million tries.
  telling = shown.keys().filter(clue => {
    lead = shown[clue].sum(is_first => if is_first { 1 } else { -1 })
    lead * lead > 25 * shown[clue].size
  })

  expect telling == []
}
