// Giving a name and a camp, and getting in.
import tasks
import server/scenarios { close, write_bytes }
import ../main { with_server }
import ./clients { join, receive, send }

test "the greeting says that the tale is invented" with scenarios {
  with_server(() => {
    greeting = receive("Ann")
    expect greeting.contains("This is an invented tale.")
    expect greeting.contains("no part of Mongolian belief or folklore.")
    expect greeting.ends_with("What is your name?")
  })
}

test "a camp's name isn't called a word" with scenarios {
  with_server(() => {
    expect send("Ann", "Ann").ends_with("Which camp? Friends who name the same camp play together.")
  })
}

test "friends in a camp hear each other, and other camps don't" with scenarios {
  with_server(() => {
    expect join("Ann").contains("In camp: Ann.")
    expect join("Bat", "GOBI").contains("In camp: Ann, Bat.")
    expect join("Cy", "altai").contains("In camp: Cy.")
    expect send("Bat", "hello\u{1b} there") == ""
    expect receive("Ann") == "Bat comes in out of the wind. <Bat> hello there"
    expect receive("Cy") == ""

    close("Bat")
    expect receive("Ann") == "Bat is gone into the dust."
    expect write_bytes("Ann", "/quit\n", 1s).is_closed()
    expect join("Dee").contains("In camp: Dee.")
  })
}

test "a bad name or a long line can be typed again" with scenarios {
  with_server(() => {
    expect send("Ann", "<Ann>").ends_with("Use 1 to 20 letters or digits.")
    expect send("Ann", "a".repeat(501)).contains("too long")
    expect join("Ann").contains("In camp: Ann.")
    _ = join("Bat")
    expect send("Bat", "a".repeat(501)).contains("too long")
    expect send("Bat", "b".repeat(500)) == ""
    rows = "{"b".repeat(72)} ".repeat(6) + "b".repeat(68)
    expect receive("Ann") == "Bat comes in out of the wind. <Bat> {rows}"
  })
}

test "a name can't have an opening quote or an invisible mark" with scenarios {
  with_server(() => {
    _ = receive("Ann")
    for name in ["O‘Neil", "Ba\u{180e}t"] {
      expect send("Ann", name) == "Use 1 to 20 letters or digits."
    }

    expect send("Ann", "O’Neil").starts_with("Which camp?")
  })
}

test "a curly apostrophe is the same as a straight one, in a player's name or a camp's"
    with scenarios {
  with_server(() => {
    expect join("O’Neil", "Ann’s").contains("In camp: O’Neil.")
    expect join("o'neil", "Ann's").ends_with("what is your word?")
    expect join("D'Arcy", "ann's").contains("In camp: O’Neil, D'Arcy.")
    expect join("D’Arcy", "Ann’s").ends_with("what is your word?")
  })
}

test "Turkish names and camps are the same in either case" with scenarios {
  with_server(() => {
    _ = join("İpek", "İzmir")
    expect join("Ann", "izmir").contains("In camp: İpek, Ann.")
    expect join("ipek", "izmir").ends_with("what is your word?")
  })
}

test "of players who arrive together, one gets a name and eight get in" with scenarios {
  with_server(() => {
    simulate(only: [], () => {
      twins = tasks.map(["ann", "ANN"], name => join(name, "altai"))
      expect twins.count(reply => reply.contains("already has that name")) == 1

      crowd = tasks.map_index(9, i => join("p{i}"))
      expect crowd.count(reply => reply.contains("In camp:")) == 8
      expect crowd.count(reply => reply.contains("That camp is full.")) == 1
    })
  })
}
