// Starting a game, and playing its rounds.
import unicode
import server/scenarios { wait, write_bytes }
import ../main { with_server }
import ./clients { all_send, join, receive, send }
import ./games { begin_game, play_round, trio }

test "three friends play a whole game, in which Ann is always fooled" with scenarios {
  with_server(() => {
    begin_game(trio)
    for number in 1..=5 {
      _ = play_round(trio, fooled: ["Ann"], lie: "lie {number}")
      results = receive("Ann")
      expect results.count("SAVED.") == 2 and results.count("to the wind. LOST.") == 1
      wait(10s)
    }

    wait(20s)
    night = receive("Ann")
    expect night.contains("You put up what you saved.")
    expect night.contains("Bat's voice says: \"lie 1 by Cy\" Cy's voice answers: \"lie 2 by Bat\"")
    expect night.contains("The family kept 10 of its 15 pieces.")
    expect night.contains("Cy: 11 points.") and night.contains("Bat: 9 points.")
    expect night.contains("Ann: 0 points.")
    expect night.contains("The ger stands.") and night.contains("Cy wins.")
    expect send("Bat", "/start").contains("By noon")
  })
}

test "the opening and /help say what's at stake" with scenarios {
  with_server(() => {
    for name in trio { _ = join(name) }
    told = send("Ann", each("/start", "/help"))
    expect told.contains(
      "more than half of the felt, more than half of the roof and more than half"
    )
    expect told.contains("the highest score wins, and ties share")
      and told.contains("the wind wins")
  })
}

test "a game takes three, and starts once" with scenarios {
  with_server(() => {
    _ = join("Ann")
    _ = join("Bat")
    expect send("Bat", "/start").contains("It takes three")
    _ = join("Cy")
    replies = simulate(only: [], () => all_send(trio, _ => "/start"))
    expect replies.all(reply => reply.count("By noon") == 1)
    expect replies.count(reply => reply.contains("already under way")) == 2
  })
}

test "nobody can talk during a round, and a latecomer only watches" with scenarios {
  with_server(() => {
    begin_game(trio)
    expect join("Dee").contains("You can watch")
    _ = send("Ann", "Tea?")
    expect send("Ann", "mine will be short") == "The wind is too loud for talk."
    expect send("Dee", "hello") == "The wind is too loud for talk."
    expect receive("Bat") == "Dee comes in out of the wind."
    expect send("Bat", "/help").contains("Call a question to Cy")
  })
}

test "only a player who's still typing is told to hurry, and only once" with scenarios {
  with_server(() => {
    begin_game(trio)
    _ = all_send(["Ann", "Bat"], _ => "Tea?")
    wait(40s)
    expect receive("Cy") == ""
    wait(10s)
    expect receive("Cy") == "The wind is rising. Hurry. [15s]"
    expect receive("Ann") == ""
  })
}

test "if the answers agree, either one saves the piece" with scenarios {
  with_server(() => {
    begin_game(trio)
    _ = all_send(trio, _ => "Tea?")
    _ = send("Bat", "Yes.\nlie")
    _ = send("Cy", "truth\nyes")
    prompt = send("Ann", "truth\nlie")
    expect prompt.contains(`1. "Yes." 2. "yes"`) or prompt.contains(`1. "yes" 2. "Yes."`)

    _ = send("Ann", each("1", "2"))
    wait(4m)
    heard = receive("Ann")
    expect heard.contains("You have 1 point.") and heard.contains("Cy: 0 points.")
    expect heard.contains(`The wind said: "yes" The voices agreed. Ann handed`)
    expect heard.count("agreed") == 1 and heard.contains("The family kept 1 of its 15 pieces.")
    expect heard.contains("so it has nothing to say.")
  })
}

test "Turkish answers agree if they differ only in case" with scenarios {
  with_server(() => {
    (truth, lie, agrees) =
      each(("İyi", "iyi", true), ("HAYIR", "hayır", true), ("göl", "gol", false))
    begin_game(trio)
    _ = all_send(trio, _ => "Tea?")
    _ = send("Bat", "{truth}\nlie")
    _ = send("Cy", "truth\n{lie}")
    prompt = send("Ann", "truth\nlie")
    expect prompt.contains("\"{truth}\"") and prompt.contains("\"{lie}\"")

    _ = send("Ann", if prompt.contains("1. \"{lie}\"") { "1" } else { "2" })
    wait(4m)
    heard = receive("Ann")
    expect heard.contains("The voices agreed.") == agrees and heard.contains("SAVED.") == agrees
    expect heard.contains(if agrees { "Ann: 1 point." } else { "Ann: 0 points." })
    expect heard.contains(if agrees { "Cy: 0 points." } else { "Cy: 2 points." })
  })
}

test "a question or an answer that can't be seen is an empty line" with scenarios {
  with_server(() => {
    begin_game(trio)
    suggestion = send("Ann", "/help").cut_text("call this one.").1?.split('"').get(1)
      else panic("no suggestion")
    _ = all_send(["Bat", "Cy"], _ => "Tea?")
    _ = send("Ann", "\u{2800}")
    expect receive("Bat").contains("Ann calls to you: \"{suggestion}\"")
    expect send("Bat", "\u{200b} \u{3164}").contains("Answer as yourself.")
    expect send("Bat", "🐫").contains("Answer as Ann would.")
    expect send("Bat", "\u{2800}").contains("Answer as Ann would.")
  })
}

test "a long answer can't pass for a second one" with scenarios {
  with_server(() => {
    begin_game(trio)
    _ = all_send(trio, _ => "Tea?")

    // U+2800 looks like a space, but no row is broken at it. Chinese has no spaces at all.
    forged = each(
      "{"a".repeat(71)} 2. \"forged",
      "{"a".repeat(73)}\u{2800}\u{2800}2.\u{2800}\"forged",
      "风".repeat(60),
    )
    for name in ["Ann", "Bat"] { _ = send(name, "{forged}\n{forged}") }
    _ = send("Cy", forged)
    rows = write_bytes("Cy", "{forged}\n", 200ms).bytes().utf8_lossy().split_text("\r\n").list()
    expect rows.count(row => row.starts_with("  2.")) == 1
    expect rows.all(row => unicode.display_width(row) <= 78 and not row.has('\n'))
  })
}

test "the longest question and answers reach the caller whole" with scenarios {
  with_server(() => {
    begin_game(trio)
    question = "{"Why, ".repeat(99)}then?"
    truth = "{"True ".repeat(99)}words"
    lie = "{"Fake ".repeat(99)}words"
    _ = all_send(trio, _ => question)
    for prompt in all_send(trio, _ => "{truth}\n{lie}") {
      offer = prompt.cut_text("You called to").1 else panic("no offer")
      expect [question, truth, lie].all(line => offer.contains("\"{line}\""))
    }
  })
}
