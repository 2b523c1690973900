// These tests run the real main on a simulated network and clock.
import tasks
import server/scenarios { checkpoint, close, send_sigterm, write_bytes }

fn with_server(scenario: fn()) {
  scenarios.run(main, settings: ["--listen", "127.0.0.1:8090"], scenario)
}

// Writes on the named connection, and returns what arrives at once, with its lines joined.
fn exchange(connection: Str, bytes: [u8]) -> Text {
  write_bytes(connection, bytes, 200ms).bytes().utf8_lossy().words().list().join(" ")
}

fn send(connection: Str, line: Str) -> Text { exchange(connection, "{line}\r\n") }

fn receive(connection: Str) -> Text { exchange(connection, "") }

// Each player's connection has the player's name.
fn join(name: Str, camp: Str = "gobi") -> Text { send(name, "{name}\n{camp}") }

test "the greeting says that the tale is invented" with scenarios {
  with_server(() => {
    greeting = receive("Ann")
    expect greeting.contains("This is an invented tale.")
    expect greeting.contains("no part of Mongolian belief or folklore.")
    expect greeting.ends_with("What is your name?")
  })
}

test "friends in a camp hear each other, and other camps don't" with scenarios {
  with_server(() => {
    expect join("Ann").contains("In camp: Ann.")
    expect join("Bat", "GOBI").contains("In camp: Ann, Bat.")
    expect join("Cid", "altai").contains("In camp: Cid.")
    expect send("Bat", "hello\u{1b} there") == ""
    expect receive("Ann") == "Bat comes in out of the wind. <Bat> hello there"
    expect receive("Cid") == ""

    close("Bat")
    expect receive("Ann") == "Bat is gone into the dust."
    expect write_bytes("Ann", "/quit\n", 1s).is_closed()
    expect join("Dee").contains("In camp: Dee.")
  })
}

test "a bad name or a long line can be typed again" with scenarios {
  with_server(() => {
    expect send("Ann", "<Ann>").ends_with("Use 1 to 20 letters or digits.")
    expect send("Ann", "a".repeat(501)).contains("too long")
    expect join("Ann").contains("In camp: Ann.")
    _ = join("Bat")
    expect send("Bat", "a".repeat(501)).contains("too long")
    expect send("Bat", "b".repeat(500)) == ""
    expect receive("Ann") == "Bat comes in out of the wind. <Bat> {"b".repeat(500)}"
  })
}

test "of players who arrive together, one gets a name and eight get in" with scenarios {
  with_server(() => {
    simulate(only: [], () => {
      twins = tasks.map(["ann", "ANN"], name => join(name, "altai"))
      expect twins.count(reply => reply.contains("already has that name")) == 1

      crowd = tasks.map_index(9, i => join("p{i}"))
      expect crowd.count(reply => reply.contains("In camp:")) == 8
      expect crowd.count(reply => reply.contains("That camp is full.")) == 1
    })
  })
}

test "a player who stops reading is let go, and the rest carry on" with scenarios {
  with_server(() => {
    _ = join("Ann")
    _ = join("Bat")
    for _ in 0..8 { _ = exchange("Bat", "{"a".repeat(499)}\n".repeat(100)) }
    expect send("Bat", "/who").contains("In camp: Ann, Bat.")

    backlog = write_bytes("Ann", "", 1s)
    expect backlog.bytes().ends_with("You fell too far behind.\r\n") and backlog.is_closed()
    expect receive("Bat") == "Ann is gone into the dust."
  })
}

test "a shutdown says goodbye, and doesn't wait for players" with scenarios {
  with_server(() => {
    _ = join("Ann")
    since = checkpoint()
    send_sigterm()
    expect since.exit_codes() == [0]
    expect checkpoint().at - since.at < 1000
    expect receive("Ann") == "The server is shutting down."
  })
}
