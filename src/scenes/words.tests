// Private words, and coming back by them.
import tasks
import server/scenarios { close, wait, write_bytes }
import ../main { with_server }
import ./clients { all_send, come_back, exchange, join, receive, refused, send, word_in, word_of }
import ./games { begin_game, trio }

test "a word is shown on arrival and by /help, and stays the same" with scenarios {
  with_server(() => {
    welcomes = trio.map(name => join(name))
    expect welcomes.all(text => text.contains("If you are cut off, it gets you back in."))
    words = welcomes.map(text => word_in(text))
    expect Set.of(words).size == 3 and trio.map(name => word_of(name)) == words

    _ = send("Ann", "/start")
    while not receive("Ann").contains("--- Morning") { wait(10s) }
    expect trio.map(name => word_of(name)) == words
  })
}

test "between games, a gone player's name is free, and comes with a new word" with scenarios {
  with_server(() => {
    _ = join("Ann")
    word = word_in(join("Bat"))
    close("Bat")
    expect word_in(join("BAT")) != word
    expect come_back("Bat", word) == refused
  })
}

test "a player who's asked for their word can quit" with scenarios {
  with_server(() => {
    _ = join("Ann")
    _ = join("ANN")
    expect write_bytes("ANN", "/quit\n", 1s).is_closed()
    expect receive("Ann") == ""
  })
}

test "if a name comes free while its word is being asked for, any line gets in, unheard"
    with scenarios {
  with_server(() => {
    _ = join("Ann")
    word = word_in(join("Bat"))
    _ = receive("Ann")
    expect join("BAT").ends_with("what is your word?")
    _ = send("Bat", "/quit")
    welcome = send("BAT", "oops")
    expect word_in(welcome) != word and welcome.contains("In camp: Ann, BAT.")
    expect receive("Ann") == "Bat is gone into the dust. BAT comes in out of the wind."
  })
}

test "a player who was cut off comes back to their seat, which was kept for them" with scenarios {
  with_server(() => {
    begin_game(trio)
    word = word_of("Cy")
    close("Cy")
    for i in 0..5 { expect join("watcher {i}").contains("You can watch") }
    expect join("Dee").contains("That camp is full.")
    expect come_back("cy", word).contains("You find the others again. You are holding")
    expect all_send(["Ann", "Bat", "cy again"], _ => "Tea?")
      .all(heard => heard.contains("calls to you"))
  })
}

test "a seat can be taken from a silent connection, but only with its word" with scenarios {
  with_server(() => {
    begin_game(trio)
    word = word_of("Cy")
    _ = all_send(["Ann", "Bat"], _ => "Tea?")
    expect come_back("CY", "") == refused
    wait(60s)
    expect come_back("CY", "") == refused
    expect come_back("CY", word).contains("You find the others again. Bat calls to you:")

    last_words = write_bytes("Cy", "", 1s)
    expect last_words.bytes().contains("on another connection") and last_words.is_closed()
    expect not receive("Ann").contains("is gone")
    expect send("CY again", "yes").contains("Now you are the wind.")
  })
}

test "a caller can't take their wind's seat by giving the wind's name" with scenarios {
  with_server(() => {
    begin_game(trio)
    (anns_word, cys_word) = (word_of("Ann"), word_of("Cy"))
    _ = all_send(trio, _ => "Tea?")
    close("Cy")
    for name in ["Ann", "Bat"] { expect receive(name) == "" }

    expect not send("Ann again", "Cy\ngobi").contains("Tea?")
    expect send("Ann again", each(anns_word, "", cys_word + "0", "a".repeat(501))) == refused
    for name in ["Ann", "Bat"] { expect receive(name) == "" }

    welcome = send("Ann again", "cy\ngobi\n{cys_word.upper_ascii()}")
    expect welcome.contains("You find the others again. Bat calls to you:")
    expect word_in(welcome) == cys_word
  })
}

test "a stranger's wrong words neither find a word nor lock its player out" with scenarios {
  with_server(() => {
    begin_game(trio)
    word = word_of("Bat")
    close("Bat")
    guesses = List.filled_by(10_000, i => "Bat\ngobi\nbrave.camel.quiet.river.{i}\n")
    for batch in guesses.chunks(1000) {
      expect exchange("stranger", batch.join("")).count(refused) == 1000
    }

    welcome = come_back("Bat", word.upper_ascii().replace(".", " "))
    expect welcome.contains("You find the others again.") and word_of("Bat again") == word
    expect word.split('.').count() == 5
  })
}

test "a player whose connection dies unnoticed is back at once, where they left off"
    with scenarios {
  with_server(() => {
    begin_game(trio)
    word = word_of("Bat")
    _ = all_send(trio, _ => "Tea?")
    _ = send("Bat", "Bat's own")
    _ = all_send(["Ann", "Cy"], _ => "mine\nnot mine")
    wait(30s)
    expect send("Bat", "/help").ends_with("Answer as Ann would. [89s]")

    welcome = come_back("Bat", word)
    expect welcome.ends_with("Answer as Ann would. [88s]") and not welcome.contains("as yourself")
    last_words = write_bytes("Bat", "", 1s)
    expect last_words.bytes().contains("on another connection") and last_words.is_closed()
    expect receive("Ann") == ""
    expect word_of("Bat again") == word

    _ = send("Bat again", "not mine")
    expect receive("Ann").contains("\"Bat's own\"")
  })
}

test "a player can come back to a full camp, while their old connection is open" with scenarios {
  with_server(() => {
    words = List.filled_by(8, i => word_in(join("p{i}")))
    expect word_in(come_back("p3", words[3])) == words[3]
    expect send("p3 again", "/who") == "In camp: p0, p1, p2, p4, p5, p6, p7, p3."
    expect write_bytes("p3", "", 1s).is_closed()
  })
}

test "of connections that come back together with the same word, one keeps the seat"
    with scenarios {
  with_server(() => {
    begin_game(trio)
    word = word_of("Bat")
    replies = simulate(only: [], () => {
      tasks.map_index(3, i => write_bytes("Bat {i}", "Bat\ngobi\n{word}\n", 1s))
    })

    expect replies.count(reply => reply.is_closed()) == 2
    heard = send("Ann", "/who")
    expect heard.ends_with("In camp: Ann, Cy, Bat. Waiting for Ann, Bat and Cy. [59s]")
    expect not heard.contains("is gone")
  })
}
