// Players who drop, stray or quit during a game.
import tasks
import server/scenarios { close, wait, write_bytes }
import ../main { with_server }
import ./clients { all_send, come_back, join, receive, refused, send, word_of }
import ./games { begin_game, play_round, trio }

// Cy's connection dies without a word as a game begins, so the game runs out for want of a third.
fn lose_cy_until(passage: Str) {
  begin_game(trio)
  _ = all_send(["Ann", "Bat"], _ => "Tea?")
  wait(60s)
  _ = all_send(["Ann", "Bat"], _ => "mine\nnot mine")
  while not receive("Ann").contains(passage) { wait(1s) }
}

// Everyone knows their friend in round one, and is then cut off during round two's calling.
// Returns their words.
fn cut_everyone_off() -> List<Text> {
  begin_game(trio)
  _ = play_round(trio)
  wait(10s)
  expect receive("Ann").contains("Round 2 of 5")
  words = trio.map(name => word_of(name))
  for name in trio { close(name) }
  words
}

test "the round goes on the moment that the last player awaited drops" with scenarios {
  with_server(() => {
    begin_game(trio)
    _ = all_send(["Ann", "Bat"], _ => "Tea?")
    close("Cy")
    expect receive("Ann").contains("Cy is gone into the dust. Cy calls to you:")
    for heard in all_send(["Ann", "Bat"], _ => "mine\nnot mine") {
      expect heard.contains("The wind found no words, and Bat took")
      expect heard.contains("Cy never answered") and heard.contains("Cy stood too long")
    }

    wait(10s)
    expect receive("Ann").contains("It takes three to go on.")
    wait(80s)
    expect receive("Ann").contains("The family kept 1 of its 15 pieces.")
  })
}

test "a line that comes too late isn't taken as the next reply" with scenarios {
  with_server(() => {
    begin_game(trio)
    _ = all_send(["Ann", "Bat"], _ => "Tea?")
    wait(60s)
    expect receive("Ann").contains("Cy calls to you:")
    expect receive("Cy").contains("Your time ran out")
    expect send("Cy", "/who") == "In camp: Ann, Bat, Cy. Waiting. [119s]"
    expect send("Cy", "my late question").contains("Bat calls to you: \"Tea?\" Answer as yourself")
  })
}

test "a player whose connection died in one game can come back before the next" with scenarios {
  with_server(() => {
    lose_cy_until("--- Morning")
    expect join("CY")
      .ends_with("In camp: Ann, Bat, CY. Type to talk, /start when everyone is here, or /help.")
    expect write_bytes("Cy", "", 1s).is_closed()
  })
}

test "a player whose connection died in one game isn't waited for in the next" with scenarios {
  with_server(() => {
    lose_cy_until("--- Morning")
    _ = join("Dee")
    _ = receive("Cy")
    _ = send("Ann", "/start")
    told = receive("Cy")
    wait(10s)
    heard = all_send(["Ann", "Bat", "Dee"], _ => "Tea?")
    expect heard.all(text => text.contains("calls to you"))
    expect told.ends_with("You have strayed in the dust. Press Enter to find the others.")
  })
}

test "a seat is kept only until the game is over" with scenarios {
  with_server(() => {
    lose_cy_until("--- Morning")
    close("Cy")
    for i in 0..6 { expect join("newcomer {i}").contains("Type to talk") }
    expect join("CY").contains("That camp is full.")
  })
}

test "a player who strayed, and talks at night, can't be put out of their seat" with scenarios {
  with_server(() => {
    lose_cy_until("--- Night")
    _ = send("Cy", "I'm back")
    expect receive("Ann") == "<Cy> I'm back"
    expect join("CY").contains("already has that name")
  })
}

test "a game ends when its last player quits" with scenarios {
  with_server(() => {
    begin_game(trio)
    quitters = trio[each(0, 2)..]
    for name in trio.filter(name => not quitters.has(name)) { close(name) }
    wait(1s)
    _ = simulate(only: [], () => tasks.map(quitters, name => send(name, "/quit")))
    expect join("Ann")
      .ends_with("In camp: Ann. Type to talk, /start when everyone is here, or /help.")
  })
}

test "friends who are all cut off together can come back to their game" with scenarios {
  with_server(() => {
    words = cut_everyone_off()
    wait(65s)
    for at, name in trio {
      expect send(name, "{name}\ngobi\n{words[at]}").contains("You find the others again.")
    }

    expect receive("Ann").contains("Round 3 of 5")
    wait(4m)
    night = receive("Ann")
    expect night.contains("The family kept 3 of its 15 pieces.")
    expect trio.all(name => night.contains("{name}: 1 point."))
  })
}

test "a game that nobody comes back to runs out, and its camp is forgotten" with scenarios {
  with_server(() => {
    _ = cut_everyone_off()
    wait(85s)
    expect come_back("Ann", "") == refused
    wait(10s)
    expect join("Ann")
      .ends_with("In camp: Ann. Type to talk, /start when everyone is here, or /help.")
  })
}

test "a game goes on if the last to leave was cut off, though the others quit" with scenarios {
  with_server(() => {
    begin_game(trio)
    word = word_of("Ann")
    for name in ["Ann", "Bat"] { _ = send(name, "/quit") }
    close("Cy")
    wait(1s)
    expect come_back("Ann", word).contains("You find the others again.")
  })
}

test "a watcher's /quit doesn't end the game of players who are all cut off" with scenarios {
  with_server(() => {
    words = cut_everyone_off()
    expect join("Dee").contains("You can watch")
    expect write_bytes("Dee", "/quit\n", 1s).is_closed()
    wait(60s)
    for at, name in trio {
      expect send(name, "{name}\ngobi\n{words[at]}").contains("You find the others again.")
    }

    wait(5s)
    expect receive("Ann").contains("Round 3 of 5")
  })
}
