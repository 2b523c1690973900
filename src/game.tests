const timing = Timing { turn: 60s, pause: 8s }

fn new_game(size: Size, now: MonotonicTime) -> Game {
  Game(List.filled_by(size, seat => "p{seat}"), timing, now)
}

// A game whose first round was dealt at `now`.
fn dealt_game(size: Size, now: MonotonicTime) -> Game {
  var game = new_game(size, now)
  _ = game.advance(now)
  game
}

// "1" is a fair reply to every prompt.
fn Game.reply_to_all(edit self) {
  for seat in @seats() {
    while @waits_for(seat) { expect @reply(seat, "1") }
  }
}

fn Game.play_round(edit self, now: MonotonicTime) {
  while @stage is :playing(_) {
    @reply_to_all()
    expect @is_due(now) and @advance(now).is_empty()
  }
}

expect Set.of(questions.all).size >= ger.for_family(max_players).size

test "five rounds take down the whole ger" {
  now = Clock.monotonic()
  var game = dealt_game(each(3..=8), now)
  for _ in 0..5 {
    expect game.stage is :playing(_) and not game.is_due(now)
    game.play_round(now)
    expect not game.is_due(now + 7s) and game.is_due(now + 8s)
    _ = game.advance(now)
  }

  expect game.stage is :sheltering
  expect game.outcomes.map(outcome => outcome.piece) == game.pieces
  expect game.outcomes.all(outcome => outcome.handoff?.verdict is some(:recognized | :fooled))
}

test "a player who has gone isn't waited for, or dealt in again" {
  now = Clock.monotonic()
  var game = dealt_game(4, now)
  game.set_presence(2, :gone)
  game.play_round(now)
  _ = game.advance(now)
  game.play_round(now)
  expect game.outcomes[4..].filter_map(outcome => outcome.handoff?.cast.caller).sorted()
    == [0, 1, 3]
  expect game.outcomes[7] == Outcome { piece: :stovepipe }
}

test "a silent player costs the others one deadline" {
  now = Clock.monotonic()
  var game = dealt_game(3, now)
  expect game.reply(0, "") and game.reply(2, "")
  expect not game.is_due(now + 59s) and game.is_due(now + 60s)
  expect game.advance(now + 60s) == [1]
  expect game.deadline == now + 180s and game.prompt(1) is none
  game.play_round(now + 60s)
}

test "two players wait a turn for a third, and then the wind takes the rest" {
  now = Clock.monotonic()
  var game = dealt_game(3, now)
  game.play_round(now)
  game.set_presence(0, :gone)
  _ = game.advance(now)
  expect game.stage is :searching and not game.is_due(now + 59s) and game.is_due(now + 60s)

  var rejoined = copy game
  rejoined.set_presence(0, :here)
  expect rejoined.is_due(now)
  _ = rejoined.advance(now)
  expect rejoined.stage is :playing(_)

  _ = game.advance(now + 60s)
  expect game.stage is :sheltering and game.outcomes.size == 15
  expect game.outcomes[3..].all(outcome => outcome.tent() == :other)
}
