// What /who says of the wait.
import tasks
import server/scenarios { checkpoint, close, wait, write_bytes }
import ../main { with_server }
import ./clients { all_send, come_back, exchange, join, receive, send, wait_until, word_of }
import ./games { begin_game, begin_timed_game, lose_the_roof, quartet, trio }

const all_in_camp = "In camp: Ann, Bat, Cy, Dee."

// All four are offered their answers, and all but Dee hand over. Returns when the offer came.
fn wait_for_dee() -> Int {
  begin_game(quartet)
  _ = all_send(quartet, _ => "Tea?")
  offered = checkpoint().at
  expect all_send(quartet, _ => "truth\nlie").all(told => told.contains("Two answers"))
  for name in quartet[..3] { expect send(name, "1") == "You wait in the dust." }
  offered
}

test "/help says that /who tells of the wait" with scenarios {
  with_server(() => {
    _ = join("Ann")
    expect send("Ann", "/help").contains("who we are waiting for, and for how long")
  })
}

test "/who tells of the wait only from /start until morning" with scenarios {
  with_server(() => {
    for name in quartet { _ = join(name) }
    expect send("Dee", "/who") == all_in_camp
    started = checkpoint().at
    _ = send("Dee", "/start")
    wait_until(started, 4s)
    expect send("Dee", "/who") == "{all_in_camp} Waiting. [6s]"

    while not receive("Dee").contains("--- Morning") { wait(10s) }
    expect send("Dee", "/who") == all_in_camp
  })
}

test "/who names those who have yet to call, and the time that's left" with scenarios {
  with_server(() => {
    began = begin_timed_game(quartet)
    wait_until(began, 15s)
    expect write_bytes("Ann", "/who\r\n", 200ms).bytes().utf8_lossy()
      == "{all_in_camp}\r\nWaiting for Ann, Bat, Cy and Dee. [45s]\r\n"
  })
}

test "players can ask /who together, and it's no reply, and nobody else hears" with scenarios {
  with_server(() => {
    began = begin_timed_game(quartet)
    for name in ["Cy", "Ann"] { expect send(name, "Tea?") == "You wait in the dust." }
    wait_until(began, 20s)
    for told in tasks.map(["Ann", "Bat"], name => send(name, "/who")) {
      expect told == "{all_in_camp} Waiting for Bat and Dee. [40s]"
    }

    for name in quartet { expect receive(name) == "" }
    expect send("Bat", "Salt?") == "You wait in the dust."
    _ = send("Dee", "Tea?")
    expect receive("Cy").contains(`Bat calls to you: "Salt?"`)
  })
}

test "/who doesn't name a player who's cut off, and names them in their old place once they're back"
    with scenarios {
  with_server(() => {
    began = begin_timed_game(quartet)
    word = word_of("Bat")
    _ = send("Ann", "Tea?")
    close("Bat")
    expect receive("Ann") == "Bat is gone into the dust."
    wait_until(began, 10s)
    expect send("Ann", "/who") == "In camp: Ann, Cy, Dee. Waiting for Cy and Dee. [50s]"

    expect not come_back("Bat", word).contains("Waiting")
    expect receive("Ann") == "Bat comes in out of the wind."
    wait_until(began, 30s)
    expect send("Ann", "/who") == "In camp: Ann, Cy, Dee, Bat. Waiting for Bat, Cy and Dee. [30s]"
  })
}

test "the results come when /who said that they would" with scenarios {
  with_server(() => {
    offered = wait_for_dee()
    wait_until(offered, 50s)
    expect send("Cy", "/who") == "{all_in_camp} Waiting for Dee. [10s]"
    wait_until(offered, 59.5s)
    expect receive("Cy") == ""
    wait_until(offered, 60.2s)
    expect receive("Cy").starts_with("The dust thins")
  })
}

test "/who names nobody in a pause, and never a watcher or a player who's astray" with scenarios {
  with_server(() => {
    offered = wait_for_dee()
    wait_until(offered, 61s)
    expect join("Eve").contains("You can watch")
    wait_until(offered, 63s)
    roll_call = "In camp: Ann, Bat, Cy, Dee, Eve."
    expect send("Eve", "/who") == "{roll_call} Waiting. [7s]"

    wait_until(offered, 70.2s)
    for told in tasks.map(["Dee", "Eve"], name => send(name, "/who")) {
      expect told.contains("Round 2 of 5")
      expect told.ends_with("{roll_call} Waiting for Ann, Bat and Cy. [60s]")
    }

    expect send("Dee", "").starts_with("You find the others again.")
  })
}

test "during the answers, /who names nobody but its asker" with scenarios {
  with_server(() => {
    begin_game(quartet)
    asked = checkpoint().at
    _ = all_send(quartet, _ => "Tea?")
    _ = send("Bat", "truth\nlie")
    _ = send("Cy", "truth")
    wait_until(asked, 20s)
    expect tasks.map(quartet[..3], name => send(name, "/who")) == [
      "{all_in_camp} Waiting for Ann. [100s]",
      "{all_in_camp} Waiting. [100s]",
      "{all_in_camp} Waiting for Cy. [100s]",
    ]
  })
}

test "at dusk, /who names nobody but its asker" with scenarios {
  with_server(() => {
    lose_the_roof()
    began = checkpoint().at + 10_000
    wait_until(began, 1s)
    for name in trio { expect receive(name).contains("--- Dusk ---") }
    _ = send("Bat", "/keep")
    wait_until(began, 20s)
    expect tasks.map(["Ann", "Bat"], name => send(name, "/who")) == [
      "In camp: Ann, Bat, Cy. Waiting for Ann. [100s]",
      "In camp: Ann, Bat, Cy. Waiting. [100s]",
    ]
  })
}

test "/who names a full camp with the longest names, however often it's asked" with scenarios {
  with_server(() => {
    names = List.filled_by(8, i => "{"風".repeat(19)}{i}")
    begin_game(names)
    told = exchange(names[0], "/who\n".repeat(1000))
    expect told.count("Waiting for {names[..7].join(", ")} and {names[7]}. [59s]") == 1000
    for name in names[1..] { expect receive(name) == "" }
  })
}
