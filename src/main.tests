// These tests run the real main on a simulated network and clock.
import tasks
import server/scenarios { checkpoint, close, send_sigterm, wait, write_bytes }
import ./scenes/clients {
  all_send, come_back, exchange, join, open_with, read_until_closed, receive, send, wait_until,
  word_in, word_of,
}
import ./scenes/games {
  begin_game, begin_timed_game, come_to_dusk, has_scores, lose_the_roof, quartet, trio,
}

pub fn with_server(scenario: fn()) {
  scenarios.run(main, settings: ["--listen", "127.0.0.1:8090"], scenario)
}

test "a player who keeps asking and stops reading is let go, and the rest carry on" with scenarios {
  with_server(() => {
    ann = open_with("Ann\ngobi\n")
    _ = join("Bat")
    _ = exchange("Bat", long_talk(each(0, 1000)))
    ann.add("/help\n".repeat(400).bytes)
    wait(10s)
    expect send("Bat", "/who").contains("In camp: Ann, Bat.")

    // She's let go once she has read her last words, or has had a minute to.
    if each(true, false) {
      expect read_until_closed(ann).ends_with("You fell too far behind.")
    } else {
      wait(60s)
    }

    expect receive("Bat") == "Ann is gone into the dust."
  })
}

test "a shutdown says goodbye, and doesn't wait for players" with scenarios {
  with_server(() => {
    _ = join("Ann")
    since = checkpoint()
    send_sigterm()
    expect since.exit_codes() == [0]
    expect checkpoint().at - since.at < 1000
    expect receive("Ann") == "The server is shutting down."
  })
}

test "--turn and --pause set the times" with scenarios {
  scenarios.run(
    main,
    settings: ["--listen", "127.0.0.1:8090", "--turn", "20s", "--pause", "3s"],
    () => {
      for name in trio { _ = join(name) }
      expect not send("Ann", "/start").contains("Call a question")
      wait(3s)
      expect receive("Ann").contains("[20s]")
      wait(20s)
      expect receive("Ann").contains("Your time ran out")
    },
  )
}

test "a silent connection has five minutes outside a camp, and two hours inside one"
    with scenarios {
  with_server(() => {
    (lines, limit): (Str, Duration) = each(("Ann\n", 5m), ("Ann\ngobi\n", 2h))
    _ = exchange("Ann", lines)
    wait(limit - 5s)
    expect receive("Ann") == ""
    wait(10s)
    last_words = write_bytes("Ann", "", 1s)
    expect last_words.bytes().contains("silent too long") and last_words.is_closed()
  })
}

test "a connection that died partway through a line is still told that it was replaced"
    with scenarios {
  with_server(() => {
    word = word_in(join("Ann"))
    _ = exchange("Ann", "a".repeat(each(1, 500, 600, 100_000)))
    _ = come_back("Ann", word)
    last_words = write_bytes("Ann", "", 1s)
    expect last_words.bytes().contains("on another connection") and last_words.is_closed()
  })
}

test "a line that's too long is refused once and dropped whole, however it's split" with scenarios {
  with_server(() => {
    for name in ["Ann", "Bat"] { _ = join(name) }
    lines = "{"a".repeat(1300)}\r\nhello\r\n"
    at = each(0, 1, 500, 502, 600, 1000, 1300, 1301, 1302, 1304)
    expect (exchange("Bat", lines[..at]) + exchange("Bat", lines[at..])).count("too long") == 1
    expect receive("Ann") == "Bat comes in out of the wind. <Bat> hello"
  })
}

test "/who names those who have yet to call, and the time that's left" with scenarios {
  with_server(() => {
    began = begin_timed_game(quartet)
    wait_until(began, 15s)
    expect write_bytes("Ann", "/who\r\n", 200ms).bytes().utf8_lossy()
      == "{all_in_camp}\r\nWaiting for Ann, Bat, Cy and Dee. [45s]\r\n"
  })
}

test "players can ask /who together, and it's no reply, and nobody else hears" with scenarios {
  with_server(() => {
    began = begin_timed_game(quartet)
    for name in ["Cy", "Ann"] { expect send(name, "Tea?") == "You wait in the dust." }
    wait_until(began, 20s)
    for told in tasks.map(["Ann", "Bat"], name => send(name, "/who")) {
      expect told == "{all_in_camp} Waiting for Bat and Dee. [40s]"
    }

    for name in quartet { expect receive(name) == "" }
    expect send("Bat", "Salt?") == "You wait in the dust."
    _ = send("Dee", "Tea?")
    expect receive("Cy").contains(`Bat calls to you: "Salt?"`)
  })
}

test "/who doesn't name a player who's cut off, and names them in their old place once they're back"
    with scenarios {
  with_server(() => {
    began = begin_timed_game(quartet)
    word = word_of("Bat")
    _ = send("Ann", "Tea?")
    close("Bat")
    expect receive("Ann") == "Bat is gone into the dust."
    wait_until(began, 10s)
    expect send("Ann", "/who") == "In camp: Ann, Cy, Dee. Waiting for Cy and Dee. [50s]"

    expect not come_back("Bat", word).contains("Waiting")
    expect receive("Ann") == "Bat comes in out of the wind."
    wait_until(began, 30s)
    expect send("Ann", "/who") == "In camp: Ann, Cy, Dee, Bat. Waiting for Bat, Cy and Dee. [30s]"
  })
}

const all_in_camp = "In camp: Ann, Bat, Cy, Dee."

// All four are offered their answers, and all but Dee hand over. Returns when the offer came.
fn wait_for_dee() -> Int {
  begin_game(quartet)
  _ = all_send(quartet, _ => "Tea?")
  offered = checkpoint().at
  expect all_send(quartet, _ => "truth\nlie").all(told => told.contains("Two answers"))
  for name in quartet[..3] { expect send(name, "1") == "You wait in the dust." }
  offered
}

test "the results come when /who said that they would" with scenarios {
  with_server(() => {
    offered = wait_for_dee()
    wait_until(offered, 50s)
    expect send("Cy", "/who") == "{all_in_camp} Waiting for Dee. [10s]"
    wait_until(offered, 59.5s)
    expect receive("Cy") == ""
    wait_until(offered, 60.2s)
    expect receive("Cy").starts_with("The dust thins")
  })
}

test "/who names nobody in a pause, and never a watcher or a player who's astray" with scenarios {
  with_server(() => {
    offered = wait_for_dee()
    wait_until(offered, 61s)
    expect join("Eve").contains("You can watch")
    wait_until(offered, 63s)
    roll_call = "In camp: Ann, Bat, Cy, Dee, Eve."
    expect send("Eve", "/who") == "{roll_call} Waiting. [7s]"

    wait_until(offered, 70.2s)
    for told in tasks.map(["Dee", "Eve"], name => send(name, "/who")) {
      expect told.contains("Round 2 of 5")
      expect told.ends_with("{roll_call} Waiting for Ann, Bat and Cy. [60s]")
    }

    expect send("Dee", "").starts_with("You find the others again.")
  })
}

test "/who tells of the wait only from /start until morning" with scenarios {
  with_server(() => {
    for name in quartet { _ = join(name) }
    expect send("Dee", "/who") == all_in_camp
    started = checkpoint().at
    _ = send("Dee", "/start")
    wait_until(started, 4s)
    expect send("Dee", "/who") == "{all_in_camp} Waiting. [6s]"

    while not receive("Dee").contains("--- Morning") { wait(10s) }
    expect send("Dee", "/who") == all_in_camp
  })
}

test "during the answers, /who names nobody but its asker" with scenarios {
  with_server(() => {
    begin_game(quartet)
    asked = checkpoint().at
    _ = all_send(quartet, _ => "Tea?")
    _ = send("Bat", "truth\nlie")
    _ = send("Cy", "truth")
    wait_until(asked, 20s)
    expect tasks.map(quartet[..3], name => send(name, "/who")) == [
      "{all_in_camp} Waiting for Ann. [100s]",
      "{all_in_camp} Waiting. [100s]",
      "{all_in_camp} Waiting for Cy. [100s]",
    ]
  })
}

test "at dusk, /who names nobody but its asker" with scenarios {
  with_server(() => {
    lose_the_roof()
    began = checkpoint().at + 10_000
    wait_until(began, 1s)
    for name in trio { expect receive(name).contains("--- Dusk ---") }
    _ = send("Bat", "/keep")
    wait_until(began, 20s)
    expect tasks.map(["Ann", "Bat"], name => send(name, "/who")) == [
      "In camp: Ann, Bat, Cy. Waiting for Ann. [100s]",
      "In camp: Ann, Bat, Cy. Waiting. [100s]",
    ]
  })
}

test "/help says that /who tells of the wait" with scenarios {
  with_server(() => {
    _ = join("Ann")
    expect send("Ann", "/help").contains("who we are waiting for, and for how long")
  })
}

test "/who names a full camp with the longest names, however often it's asked" with scenarios {
  with_server(() => {
    names = List.filled_by(8, i => "{"風".repeat(19)}{i}")
    begin_game(names)
    told = exchange(names[0], "/who\n".repeat(1000))
    expect told.count("Waiting for {names[..7].join(", ")} and {names[7]}. [59s]") == 1000
    for name in names[1..] { expect receive(name) == "" }
  })
}

test "an invisible character anywhere in /quit makes no difference, at any prompt" with scenarios {
  with_server(() => {
    _ = join("Ann")
    _ = exchange("Bat", each("", "Bat\n", "Ann\ngobi\n", "Bat\ngobi\n"))
    at = each(0..=5)
    expect write_bytes("Bat", "{"/quit"[..at]}\u{feff}{"/quit"[at..]}\n", 1s).is_closed()
  })
}

const lost_notice = "Some of it was lost in the wind."

fn long_talk(line_count: Size) -> Text { "{"word ".repeat(99)}\n".repeat(line_count) }

test "a watcher's flood at dusk cuts nobody off, and costs nobody their choice" with scenarios {
  with_server(() => {
    (bat_gives, _) = come_to_dusk()
    _ = join("Eve")
    _ = exchange("Eve", long_talk(1000))
    for name in trio { expect receive(name).count(lost_notice) == 1 }

    _ = exchange("Eve", long_talk(1000))
    lines = Map.of_pairs([("Ann", "/keep"), ("Bat", bat_gives), ("Cy", "/keep")])
    replies = all_send(trio, name => lines[name])
    wait(20s)
    for at, name in trio {
      heard = "{replies[at]} {receive(name)}"
      expect heard.count(lost_notice) == 1 and heard.contains("You have chosen to")
      expect heard.contains("The ger stands.") and heard.contains("Across the steppe")
      expect has_scores(heard, ann: 4, bat: 4, cy: 7) and heard.contains("Cy wins.")
    }
  })
}

// Each visit is announced in 100 bytes or more.
fn visit_often(count: Size) {
  name = "風".repeat(20)
  for _ in 0..count {
    expect write_bytes("stranger", "{name}\ngobi\n/quit\n", 1s).is_closed()
  }
}

test "a stranger's comings and goings don't cut off a player who has stopped reading"
    with scenarios {
  with_server(() => {
    _ = join("Ann")
    visit_often(2200)
    expect receive("Ann").count(lost_notice) == 1
    expect send("Ann", "/who") == "In camp: Ann."
  })
}

// The floods fill a part of the network's 64 KB, nearly all of it, or the outbox as well.
test "whatever the flood, and however long a player doesn't read, they stay and miss no prompt"
    with scenarios {
  with_server(() => {
    for name in trio + ["Eve"] { _ = join(name) }
    _ = exchange("Eve", long_talk(each(50, 117, 200, 1000)))
    close("Eve")
    _ = send("Bat", "/start")
    wait(each(10s, 1h))
    heard = send("Ann", "/who")
    expect heard.count("Call a question to Bat") == 1 and heard.contains("In camp: Ann, Bat, Cy.")
  })
}

test "a player whose mail is held up by a flood can still choose, and is answered" with scenarios {
  with_server(() => {
    (bat_gives, _) = come_to_dusk()
    bat = open_with("Bat\ngobi\n{word_of("Bat")}\n")
    _ = join("Eve")
    _ = exchange("Eve", long_talk(1000))
    for name in ["Ann", "Cy"] { _ = send(name, "/keep") }
    bat.add("{bat_gives}\n{"a".repeat(501)}\n/quit\n".bytes)
    wait(5s)
    expect receive("Ann").contains("The ger stands.")
    heard = read_until_closed(bat).cut_text(lost_notice).1 else panic("nothing was lost")
    expect heard.starts_with(" You have chosen to give back") and heard.contains("The ger stands.")
    expect heard.ends_with("Say it shorter. You walk out into the dust.")
  })
}

test "a player whose mail is held up is still let go after two silent hours" with scenarios {
  with_server(() => {
    for name in ["Ann", "Bat"] { _ = join(name) }
    _ = exchange("Bat", long_talk(1000))
    wait(2h - 1m)
    expect send("Bat", "/who") == "In camp: Ann, Bat."
    wait(3m)
    expect receive("Bat") == "Ann is gone into the dust."
  })
}

test "a friend's leaving during the answers is told only when they end" with scenarios {
  with_server(() => {
    begin_game(trio)
    _ = all_send(trio, _ => "Tea?")
    _ = send("Bat", "Tea.")
    close("Bat")
    for name in ["Ann", "Cy"] { expect receive(name) == "" }
    expect send("Ann", "/who").starts_with("In camp: Ann, Bat, Cy.")
    expect join("Eve").contains("In camp: Ann, Bat, Cy, Eve.")
    for name in ["Ann", "Cy"] { expect receive(name) == "Eve comes in out of the wind." }

    _ = send("Ann", "truth\nlie")
    _ = send("Cy", "truth")
    expect send("Cy", "a long lie").contains("Bat is gone into the dust.")
    expect receive("Eve") == "Bat is gone into the dust."
    offer = receive("Ann")
    expect offer.starts_with("Bat is gone into the dust. You called to Bat:")
    expect offer.contains(`"Tea."`) and offer.contains(`"a long lie"`)
    expect send("Ann", "/who").starts_with("In camp: Ann, Cy, Eve.")
  })
}

test "a friend who leaves and comes back during the answers is never mentioned" with scenarios {
  with_server(() => {
    begin_game(trio)
    word = word_of("Bat")
    _ = all_send(trio, _ => "Tea?")
    close("Bat")
    name = each("Bat", "BAT")
    expect come_back(name, word).contains("Answer as yourself.")
    for other in ["Ann", "Cy"] { expect receive(other) == "" }
    expect send("Ann", "/who").starts_with("In camp: Ann, Bat, Cy.")

    for heard in all_send(["Ann", "{name} again", "Cy"], _ => "truth\nlie") {
      expect heard.contains("Two answers")
      expect not heard.contains("is gone") and not heard.contains("comes in")
    }

    close("{name} again")
    for other in ["Ann", "Cy"] { expect receive(other) == "{name} is gone into the dust." }
  })
}

test "a player who was gone when the answers began, and comes back, is only on their own roll call"
    with scenarios {
  with_server(() => {
    begin_game(quartet)
    word = word_of("Bat")
    close("Bat")
    _ = all_send(["Ann", "Cy", "Dee"], _ => "Tea?")
    expect come_back("Bat", word).contains("In camp: Ann, Cy, Dee, Bat.")
    expect send("Bat again", "/who").starts_with("In camp: Ann, Cy, Dee, Bat.")
    expect receive("Ann") == ""
    expect send("Ann", "/who").starts_with("In camp: Ann, Cy, Dee.")
  })
}

test "once the answers end, a player who left and came back has moved down the roll call"
    with scenarios {
  with_server(() => {
    begin_game(trio)
    word = word_of("Bat")
    _ = all_send(trio, _ => "Tea?")
    close("Bat")
    _ = come_back("Bat", word)
    offered = checkpoint().at
    _ = all_send(["Ann", "Bat again", "Cy"], _ => "truth\nlie")
    wait_until(offered, 5s)
    expect send("Ann", "/who") == "In camp: Ann, Cy, Bat. Waiting for Ann, Bat and Cy. [55s]"
  })
}

test "a turn of no time, or a negative pause, is refused" with scenarios {
  scenarios.run(main, autostart: false, () => {
    (option, complaint) = each(
      ("--turn 0s", "--turn has to be more than 0s"),
      ("--pause=-1s", "--pause has to be a length of time"),
    )
    ended = scenarios.run_command("--listen 127.0.0.1:8090 {option}")
    expect ended.exit_code == 2 and ended.stdout == "" and ended.stderr.contains(complaint)
  })
}
