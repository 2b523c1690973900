// Dusk, and whether the ger stands.
import server/scenarios { close, wait }
import ../main { with_server }
import ./clients { all_send, come_back, join, receive, send, word_of }
import ./games {
  begin_game, come_to_dusk, give_command, has_scores, lose_the_roof, play_round, quartet, trio,
  until_morning,
}

const slip_notice =
  "Nobody heard that. Type /give with the numbers of pieces to give back, or /keep."

test "a ger that stands has no dusk, and a tie shares the win" with scenarios {
  with_server(() => {
    not_now = "/give and /keep are only for dusk."
    _ = join("Dee")
    expect send("Dee", "/give 1") == not_now
    close("Dee")
    begin_game(trio)
    for _ in 0..5 {
      expect send("Cy", "/give 1").ends_with(not_now)
      _ = play_round(trio)
      expect send("Cy", "/give 1") == not_now
      wait(10s)
    }

    expect send("Cy", "/give 1").ends_with("The ger stands. {not_now}")
    heard = until_morning("Ann")
    expect not heard.contains("Dusk") and has_scores(heard, ann: 5, bat: 5, cy: 5)
    expect heard.contains("Ann, Bat and Cy share the win.")
  })
}

test "there's no dusk if the pieces were lost by not handing them over" with scenarios {
  with_server(() => {
    begin_game(trio)
    for number in 1..=5 {
      _ = play_round(trio, silent: trio[..if number == 3 { 2 } else { 0 }])
      if number == 3 {
        wait(60s)
        for name in trio[..2] { expect send(name, "").contains("You find the others again.") }
      }

      wait(10s)
    }

    heard = until_morning("Ann")
    expect not heard.contains("Dusk") and heard.contains("The ger falls, for want of its felt.")
    expect heard.contains("The wind wins")
  })
}

test "half of the walls isn't enough" with scenarios {
  with_server(() => {
    begin_game(quartet)
    for number in 1..=5 {
      _ = play_round(quartet, fooled: quartet[..if number == 5 { 2 } else { 0 }])
      wait(10s)
    }

    shown = receive("Ann")
    expect shown.contains("The walls lack 1.") and shown.count("(walls)") == 2
  })
}

test "dusk comes for two, and doesn't wait for a player who was cut off" with scenarios {
  with_server(() => {
    lose_the_roof()
    close("Cy")
    wait(10s)
    expect send("Ann", "/keep").contains("--- Dusk ---")
    expect send("Bat", "/keep").ends_with("The ger falls, for want of its roof.")
  })
}

test "one gift saves the ger, and dusk waits even for a player who took nothing" with scenarios {
  with_server(() => {
    (_, cy_gives) = come_to_dusk()
    expect send("Cy", cy_gives).starts_with("You have chosen to give back")
    expect send("Bat", "/keep") == "You have chosen to keep everything."
    wait(30s)
    expect trio.all(name => receive(name) == "")

    night = send("Ann", "/keep")
    expect night.contains("Lying in the grass, you find the") and night.ends_with("The ger stands.")
    expect not night.contains("Cy") and not night.contains("Bat")
    rest = until_morning("Ann")
    expect rest.contains("lie by Bat") and rest.contains("lie by Cy")
    expect rest.contains("kept 14 of its 15") and rest.contains("Bat wins.")
    expect has_scores(rest, ann: 4, bat: 6, cy: 5)
    expect rest.contains(
      "Bat: 6 points. Knew 4 voices. As the wind, took 1 piece. Gave back nothing."
    )
    expect rest.contains("Cy: 5 points. Knew 5 voices. As the wind, took 1 piece. Gave back the")
  })
}

test "a gift can be taken back before dusk ends, and then the wind wins" with scenarios {
  with_server(() => {
    (_, cy_gives) = come_to_dusk()
    _ = send("Cy", cy_gives)
    for name in ["Cy", "Ann", "Bat"] { _ = send(name, "/keep") }
    heard = until_morning("Ann")
    expect heard.contains("Nothing comes back.") and heard.contains("falls, for want of its roof.")
    expect heard.contains("kept 13 of its 15") and has_scores(heard, ann: 4, bat: 6, cy: 7)
    expect heard.contains("The wind wins, and none of you does.")
  })
}

test "gifts made at the same time all come back, and their lies are still heard" with scenarios {
  with_server(() => {
    (bat_gives, cy_gives) = come_to_dusk()
    lines = Map.of_pairs([("Ann", "/keep"), ("Bat", bat_gives), ("Cy", cy_gives)])
    replies = simulate(only: [], () => all_send(trio, name => lines[name]))
    expect replies.all(reply => reply.count("The ger stands.") == 1)
    heard = until_morning("Ann")
    expect heard.contains("with nothing to build") and not heard.contains("a second ger")
    expect heard.contains("lie by Bat") and heard.contains("lie by Cy")
    expect heard.contains("kept 15 of its 15") and has_scores(heard, ann: 4, bat: 4, cy: 5)
    expect heard.contains("Cy wins.")
  })
}

test "a choice stands if its player drops, and talk doesn't end dusk" with scenarios {
  with_server(() => {
    (bat_gives, _) = come_to_dusk()
    word = word_of("Bat")
    chosen = send("Bat", bat_gives)
    close("Bat")
    wait(30s)
    expect send("Ann", "/help").ends_with("[89s]")
    welcome = come_back("Bat", word)
    expect welcome.count("(roof)") == 2 and welcome.contains(chosen) and welcome.ends_with("[89s]")
    close("Bat again")
    _ = send("Ann", "/keep")
    _ = send("Cy", "I will, in a moment")
    wait(85s)
    expect receive("Cy") == "The wind is rising. Hurry. [15s]"
    expect receive("Ann") == "<Cy> I will, in a moment"
    wait(5s)
    night = receive("Cy")
    expect night.contains("The ger stands.") and night.contains("Your time ran out")
    heard = until_morning("Ann")
    expect has_scores(heard, ann: 4, bat: 4, cy: 7) and heard.contains("Cy wins.")
  })
}

// Cy lets his time run out in the last round, which costs only his own piece.
test "at dusk, an astray player isn't waited for, until a choice or a plain line finds them"
    with scenarios {
  with_server(() => {
    begin_game(trio)
    for number in 1..=4 {
      _ = play_round(trio, fooled: trio[..if number == 4 { 2 } else { 0 }])
      wait(10s)
    }

    _ = play_round(trio, silent: ["Cy"])
    wait(71s)
    shown = receive("Cy")
    expect shown.ends_with("Press Enter to find the others.")
    expect send("Cy", "/help").count("(roof)") == 2
    _ = send("Ann", "/keep")

    line = each(give_command(shown, points: 6), "late reply", "/give 3")
    _ = send("Cy", line)
    expect receive("Ann") == ""
    if line == "/give 3" {
      expect send("Bat", "/keep").contains("The ger falls")
      return
    }

    _ = send("Cy", "hello")
    expect receive("Ann") == "<Cy> hello"
    expect send("Bat", "/keep").contains("The ger stands.") == (line != "late reply")
    expect receive("Ann").contains("--- Night") == (line != "late reply")
  })
}

test "at dusk, a bad /give changes nothing, a slip isn't heard, and a watcher only talks"
    with scenarios {
  with_server(() => {
    (bat_gives, _) = come_to_dusk()
    chosen = send("Bat", bat_gives)
    for line in ["/give", "/give 1 2", "/give 3", "/give roof"] {
      expect send("Bat", line).starts_with("That changes nothing.")
    }

    expect chosen.starts_with("You have chosen to give back")
      and send("Bat", "/help").contains(chosen)
    for line in ["1", "give 1", "Keep"] { expect send("Bat", line).contains("Type /give") }
    for name in ["Ann", "Cy"] { expect receive(name) == "" }
    expect send("Bat", "I took nothing") == ""
    for name in ["Ann", "Cy"] { expect receive(name) == "<Bat> I took nothing" }

    welcome = join("Dee")
    expect welcome.count("(roof)") == 2 and not welcome.contains("you took")
    expect send("Dee", each("/keep", "/give 1")).starts_with("You are only watching")
    _ = send("Dee", "give it back")
    expect receive("Ann") == "Dee comes in out of the wind. <Dee> give it back"
  })
}

test "at dusk, a mistyped choice gets the reminder, and anything else is talk" with scenarios {
  with_server(() => {
    _ = come_to_dusk()
    slips = ["give 1.", "Keep.", "1.", "give1", `\give 1`, "give #1", "GIVE!", "give 1 and keep 2"]
    for line in slips { expect (line, send("Bat", line)) == (line, slip_notice) }
    for name in ["Ann", "Cy"] { expect receive(name) == "" }
    expect send("Bat", "/who").contains("Waiting for Bat.")

    for line in ["I give 1", "keep it", "and", "?!"] {
      expect send("Bat", line) == ""
      for name in ["Ann", "Cy"] { expect receive(name) == "<Bat> {line}" }
    }

    _ = all_send(trio, _ => "/keep")
    _ = send("Bat", "give 1.")
    expect receive("Ann") == "<Bat> give 1."
  })
}

test "a command that's pasted after an invisible character is still a command" with scenarios {
  with_server(() => {
    (bat_gives, _) = come_to_dusk()
    expect send("Bat", "\u{200b}{bat_gives}").starts_with("You have chosen to give back")
    for name in ["Ann", "Cy"] { expect receive(name) == "" }
    for name in ["Ann", "Cy"] { _ = send(name, "/keep") }
    heard = until_morning("Ann")
    expect heard.contains("The ger stands.") and heard.contains("Cy wins.")
    expect has_scores(heard, ann: 4, bat: 4, cy: 7)

    _ = send("Ann", "/start")
    wait(10s)
    expect send("Ann", "\u{200b}/who")
      .contains("In camp: Ann, Bat, Cy. Waiting for Ann, Bat and Cy.")
    _ = all_send(trio, name => "question by {name}")
    expect send("Bat", "/help").contains(`Ann calls to you: "question by Ann"`)
  })
}

test "at dusk, a line that's nearly a command gets the list of commands, and does nothing else"
    with scenarios {
  with_server(() => {
    _ = come_to_dusk()
    commands = "The commands are /start, /who, /help, /give, /keep and /quit."
    for line in ["/GİVE 1", "/GİVE 2", "/who now", "/quit now", "/"] {
      expect (line, send("Bat", line)) == (line, commands)
    }

    for name in ["Ann", "Cy"] { expect receive(name) == "" }
    expect send("Bat", "/who").contains("Waiting for Bat.")
  })
}
