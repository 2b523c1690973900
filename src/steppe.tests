import clock { FakeRandom }
import random

fn new_steppe() -> Steppe { Steppe { timing: Timing { turn: 60s, pause: 8s } } }

test "a disbanded camp's players are let go, and leave nothing behind" {
  var state = new_steppe(), tx = Tx.for_test()
  ann = state.join(edit tx, "gobi", "Ann", "")
  state.disband(edit tx, "gobi")
  expect state.mail(ann).is_last

  // Her connection ends only after a new camp has taken the name.
  bat = state.join(edit tx, "gobi", "Bat", "")
  state.leave(edit tx, "gobi", ann)
  expect state.camps.at("gobi").sessions() == [bat]
  state.leave(edit tx, "gobi", bat)
  expect state.camps.is_empty() and state.outboxes.is_empty()
}

// Players come and go, start games and let time pass. A second camp is told all of the same, and is
// never forgotten, so it shows whether there's anyone or any game to keep.
test "a camp is kept for just as long as it has a player or a game under way" (seed: u32) {
  var state = new_steppe(), tx = Tx.for_test(), rng = random.new(seed)
  var twin = Camp(state.timing), ignored = List<Letter>()
  for step in 0..100 {
    session = rng.choice(twin.sessions()) else Session(0)
    match rng.below(8) {
      0..=2 if twin.sessions().size < 4 => {
        name = "p{step}"
        joined = state.join(edit tx, "gobi", name, "")
        arrival = Arrival { session: joined, name, given_word: "", new_word: twin.draw_word() }
        twin.join(edit ignored, arrival, Clock.monotonic())
      }
      3 | 4 => {
        state.hear(edit tx, "gobi", session, "/start")
        twin.hear(edit ignored, session, "/start", Clock.monotonic())
      }
      5 => for leaver in twin.sessions().first_items(1 + rng.below(4)) {
        state.leave(edit tx, "gobi", leaver)
        twin.leave(edit ignored, leaver, Clock.monotonic())
      }
      else => {
        _ = tasks.sleep(60s)
        state.tick(edit tx, "gobi")
        twin.tick(edit ignored, Clock.monotonic())
      }
    }

    expect state.camps.has("gobi") == (not twin.is_empty() or twin.is_in_game())
  }
}

// The line can be on its way from a connection when that one is replaced.
test "a /quit from a replaced connection doesn't end the game" {
  var state = new_steppe(), tx = Tx.for_test()
  sessions = ["Ann", "Bat", "Cy"].map(name => state.join(edit tx, "gobi", name, ""))
  state.hear(edit tx, "gobi", sessions[0], "/start")
  welcome = state.read_all(sessions[0])
  word = welcome.cut_text("Your word: ").1?.lines()[0] else panic("no word")
  ann = state.join(edit tx, "gobi", "Ann", word)
  for session in [sessions[1], sessions[2], ann].first_items(each(2, 3)) {
    state.leave(edit tx, "gobi", session)
  }

  state.quit(edit tx, "gobi", sessions[0])
  expect state.camps.has("gobi")
}

// What may happen around Ann. Only the first three are others' talk, arrivals and departures.
type Event = talk | arrival | departure | help | start | tick

// Ann, Bat and Cy come in first, so their sessions are 1 to 3, and Eve's is always the latest.
fn Steppe.undergo(edit self, event: Event, seed: Int) {
  var tx = Tx.for_test()
  with Random = FakeRandom { seed: u64(seed) } {
    match event {
      :talk => @hear(edit tx, "gobi", Session(@session_count), "word ".repeat(99))
      :arrival => _ = @join(edit tx, "gobi", "Eve", "")
      :departure => @quit(edit tx, "gobi", Session(@session_count))
      :help => @hear(edit tx, "gobi", Session(1), "/help")
      :start => @hear(edit tx, "gobi", Session(2), "/start")
      :tick => @tick(edit tx, "gobi")
    }
  }

  for other in [2, 3] { _ = @read_all(Session(other)) }
}

fn Steppe.read_all(edit self, session: Session) -> Text {
  mail = @mail(session)
  expect not mail.is_last
  @mark_sent(session, mail.unsent.size)
  mail.unsent.utf8_lossy()
}

// In a second steppe, Ann reads everything at once, which shows what there was to be sent.
test "a slow reader misses just the chatter that comes while she's 64 KB behind, and is told so" (
  seed: u32,
) {
  var slow = new_steppe(), tx = Tx.for_test(), rng = random.new(seed)
  for name in ["Ann", "Bat", "Cy"] { _ = slow.join(edit tx, "gobi", name, "") }
  ann = Session(1)
  _ = slow.read_all(ann)

  var quick = copy slow, unread = "", was_told = false
  for step in 0..12 {
    events: List<Event> = match rng.below(8) {
      0..=2 => [Event.arrival] + List.filled(rng.below(130), Event.talk) + [Event.departure]
      3 => List.filled(rng.below(10), Event.help)
      4 => [:start]
      5 | 6 => [:tick]
      else => []
    }

    if events == [:tick] { _ = tasks.sleep(60s) }
    for event in events {
      slow.undergo(event, step)
      quick.undergo(event, step)
      due = quick.read_all(ann)
      if event is :help | :start | :tick or unread.size < 65_536 {
        unread.add(due)
      } else if due != "" and not replace(edit was_told, true) {
        unread.add("Some of it was lost in the wind.\r\n")
      }
    }

    if events.is_empty() or step == 11 {
      expect slow.read_all(ann) == replace(edit unread, "")
      was_told = false
    }
  }
}

test "a reader who's less than 64 KB behind again hears talk, and is told of the next loss too" {
  var state = new_steppe(), tx = Tx.for_test()
  ann = state.join(edit tx, "gobi", "Ann", "")
  eve = state.join(edit tx, "gobi", "Eve", "")
  flood = List.filled(200, "word ".repeat(99))
  for line in flood { state.hear(edit tx, "gobi", eve, line) }
  state.mark_sent(ann, state.mail(ann).unsent.size - 60 * 1024)
  state.hear(edit tx, "gobi", eve, "hello")
  for line in flood { state.hear(edit tx, "gobi", eve, line) }

  rest = state.read_all(ann)
  stretches = rest.split_text("Some of it was lost in the wind.\r\n").list()
  expect stretches.size == 3 and stretches[1].starts_with("  <Eve> hello\r\n")
}
