// Long lines, silence, floods and slow readers.
import server/scenarios { close, wait, write_bytes }
import ../main { with_server }
import ./clients {
  all_send, come_back, exchange, join, open_with, read_until_closed, receive, send, word_in,
  word_of,
}
import ./games { come_to_dusk, has_scores, trio }

const lost_notice = "Some of it was lost in the wind."

fn long_talk(line_count: Size) -> Text { "{"word ".repeat(99)}\n".repeat(line_count) }

// Each visit is announced in 100 bytes or more.
fn visit_often(count: Size) {
  name = "風".repeat(20)
  for _ in 0..count {
    expect write_bytes("stranger", "{name}\ngobi\n/quit\n", 1s).is_closed()
  }
}

test "a line that's too long is refused once and dropped whole, however it's split" with scenarios {
  with_server(() => {
    for name in ["Ann", "Bat"] { _ = join(name) }
    lines = "{"a".repeat(1300)}\r\nhello\r\n"
    at = each(0, 1, 500, 502, 600, 1000, 1300, 1301, 1302, 1304)
    expect (exchange("Bat", lines[..at]) + exchange("Bat", lines[at..])).count("too long") == 1
    expect receive("Ann") == "Bat comes in out of the wind. <Bat> hello"
  })
}

test "a connection that died partway through a line is still told that it was replaced"
    with scenarios {
  with_server(() => {
    word = word_in(join("Ann"))
    _ = exchange("Ann", "a".repeat(each(1, 500, 600, 100_000)))
    _ = come_back("Ann", word)
    last_words = write_bytes("Ann", "", 1s)
    expect last_words.bytes().contains("on another connection") and last_words.is_closed()
  })
}

test "an invisible character anywhere in /quit makes no difference, at any prompt" with scenarios {
  with_server(() => {
    _ = join("Ann")
    _ = exchange("Bat", each("", "Bat\n", "Ann\ngobi\n", "Bat\ngobi\n"))
    at = each(0..=5)
    expect write_bytes("Bat", "{"/quit"[..at]}\u{feff}{"/quit"[at..]}\n", 1s).is_closed()
  })
}

test "a silent connection has five minutes outside a camp, and two hours inside one"
    with scenarios {
  with_server(() => {
    (lines, limit): (Str, Duration) = each(("Ann\n", 5m), ("Ann\ngobi\n", 2h))
    _ = exchange("Ann", lines)
    wait(limit - 5s)
    expect receive("Ann") == ""
    wait(10s)
    last_words = write_bytes("Ann", "", 1s)
    expect last_words.bytes().contains("silent too long") and last_words.is_closed()
  })
}

test "a player who keeps asking and stops reading is let go, and the rest carry on" with scenarios {
  with_server(() => {
    ann = open_with("Ann\ngobi\n")
    _ = join("Bat")
    _ = exchange("Bat", long_talk(each(0, 1000)))
    ann.add("/help\n".repeat(400).bytes)
    wait(10s)
    expect send("Bat", "/who").contains("In camp: Ann, Bat.")

    // She's let go once she has read her last words, or has had a minute to.
    if each(true, false) {
      expect read_until_closed(ann).ends_with("You fell too far behind.")
    } else {
      wait(60s)
    }

    expect receive("Bat") == "Ann is gone into the dust."
  })
}

test "a watcher's flood at dusk cuts nobody off, and costs nobody their choice" with scenarios {
  with_server(() => {
    (bat_gives, _) = come_to_dusk()
    _ = join("Eve")
    _ = exchange("Eve", long_talk(1000))
    for name in trio { expect receive(name).count(lost_notice) == 1 }

    _ = exchange("Eve", long_talk(1000))
    lines = Map.of_pairs([("Ann", "/keep"), ("Bat", bat_gives), ("Cy", "/keep")])
    replies = all_send(trio, name => lines[name])
    wait(20s)
    for at, name in trio {
      heard = "{replies[at]} {receive(name)}"
      expect heard.count(lost_notice) == 1 and heard.contains("You have chosen to")
      expect heard.contains("The ger stands.") and heard.contains("Across the steppe")
      expect has_scores(heard, ann: 4, bat: 4, cy: 7) and heard.contains("Cy wins.")
    }
  })
}

test "a stranger's comings and goings don't cut off a player who has stopped reading"
    with scenarios {
  with_server(() => {
    _ = join("Ann")
    visit_often(2200)
    expect receive("Ann").count(lost_notice) == 1
    expect send("Ann", "/who") == "In camp: Ann."
  })
}

// The floods fill a part of the network's 64 KB, nearly all of it, or the outbox as well.
test "whatever the flood, and however long a player doesn't read, they stay and miss no prompt"
    with scenarios {
  with_server(() => {
    for name in trio + ["Eve"] { _ = join(name) }
    _ = exchange("Eve", long_talk(each(50, 117, 200, 1000)))
    close("Eve")
    _ = send("Bat", "/start")
    wait(each(10s, 1h))
    heard = send("Ann", "/who")
    expect heard.count("Call a question to Bat") == 1 and heard.contains("In camp: Ann, Bat, Cy.")
  })
}

test "a player whose mail is held up by a flood can still choose, and is answered" with scenarios {
  with_server(() => {
    (bat_gives, _) = come_to_dusk()
    bat = open_with("Bat\ngobi\n{word_of("Bat")}\n")
    _ = join("Eve")
    _ = exchange("Eve", long_talk(1000))
    for name in ["Ann", "Cy"] { _ = send(name, "/keep") }
    bat.add("{bat_gives}\n{"a".repeat(501)}\n/quit\n".bytes)
    wait(5s)
    expect receive("Ann").contains("The ger stands.")
    heard = read_until_closed(bat).cut_text(lost_notice).1 else panic("nothing was lost")
    expect heard.starts_with(" You have chosen to give back") and heard.contains("The ger stands.")
    expect heard.ends_with("Say it shorter. You walk out into the dust.")
  })
}

test "a player whose mail is held up is still let go after two silent hours" with scenarios {
  with_server(() => {
    for name in ["Ann", "Bat"] { _ = join(name) }
    _ = exchange("Bat", long_talk(1000))
    wait(2h - 1m)
    expect send("Bat", "/who") == "In camp: Ann, Bat."
    wait(3m)
    expect receive("Bat") == "Ann is gone into the dust."
  })
}
