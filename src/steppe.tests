import random

fn new_steppe() -> Steppe { Steppe { timing: Timing { turn: 60s, pause: 8s } } }

test "a disbanded camp's players are let go, and leave nothing behind" {
  var state = new_steppe(), tx = Tx.for_test()
  ann = state.join(edit tx, "gobi", "Ann", "")
  state.disband(edit tx, "gobi")
  expect state.take_mail(ann).is_last

  // Her connection ends only after a new camp has taken the name.
  bat = state.join(edit tx, "gobi", "Bat", "")
  state.leave(edit tx, "gobi", ann)
  expect state.camps.at("gobi").sessions() == [bat]
  state.leave(edit tx, "gobi", bat)
  expect state.camps.is_empty() and state.outboxes.is_empty()
}

// Players come and go, start games and let time pass. A second camp is told all of the same, and is
// never forgotten, so it shows whether there's anyone or any game to keep.
test "a camp is kept for just as long as it has a player or a game under way" (seed: u32) {
  var state = new_steppe(), tx = Tx.for_test(), rng = random.new(seed)
  var twin = Camp(state.timing), ignored = List<Letter>()
  for step in 0..100 {
    session = rng.choice(twin.sessions()) else Session(0)
    match rng.below(8) {
      0..=2 if twin.sessions().size < 4 => {
        name = "p{step}"
        joined = state.join(edit tx, "gobi", name, "")
        arrival = Arrival { session: joined, name, given_word: "", new_word: twin.draw_word() }
        twin.join(edit ignored, arrival, Clock.monotonic())
      }
      3 | 4 => {
        state.hear(edit tx, "gobi", session, "/start")
        twin.hear(edit ignored, session, "/start", Clock.monotonic())
      }
      5 => for leaver in twin.sessions().first_items(1 + rng.below(4)) {
        state.leave(edit tx, "gobi", leaver)
        twin.leave(edit ignored, leaver, Clock.monotonic())
      }
      else => {
        _ = tasks.sleep(60s)
        state.tick(edit tx, "gobi")
        twin.tick(edit ignored, Clock.monotonic())
      }
    }

    expect state.camps.has("gobi") == (not twin.is_empty() or twin.is_in_game())
  }
}

// The line can be on its way from a connection when that one is replaced.
test "a /quit from a replaced connection doesn't end the game" {
  var state = new_steppe(), tx = Tx.for_test()
  sessions = ["Ann", "Bat", "Cid"].map(name => state.join(edit tx, "gobi", name, ""))
  state.hear(edit tx, "gobi", sessions[0], "/start")
  welcome = state.take_mail(sessions[0]).text
  word = welcome.cut_text("Your word: ").1?.lines()[0] else panic("no word")
  ann = state.join(edit tx, "gobi", "Ann", word)
  for session in [sessions[1], sessions[2], ann].first_items(each(2, 3)) {
    state.leave(edit tx, "gobi", session)
  }

  state.quit(edit tx, "gobi", sessions[0])
  expect state.camps.has("gobi")
}
