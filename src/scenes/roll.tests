// The roll call, and the news of players who come and go during the answers.
import server/scenarios { checkpoint, close }
import ../main { with_server }
import ./clients { all_send, come_back, join, receive, send, wait_until, word_of }
import ./games { begin_game, quartet, trio }

test "a friend's leaving during the answers is told only when they end" with scenarios {
  with_server(() => {
    begin_game(trio)
    _ = all_send(trio, _ => "Tea?")
    _ = send("Bat", "Tea.")
    close("Bat")
    for name in ["Ann", "Cy"] { expect receive(name) == "" }
    expect send("Ann", "/who").starts_with("In camp: Ann, Bat, Cy.")
    expect join("Eve").contains("In camp: Ann, Bat, Cy, Eve.")
    for name in ["Ann", "Cy"] { expect receive(name) == "Eve comes in out of the wind." }

    _ = send("Ann", "truth\nlie")
    _ = send("Cy", "truth")
    expect send("Cy", "a long lie").contains("Bat is gone into the dust.")
    expect receive("Eve") == "Bat is gone into the dust."
    offer = receive("Ann")
    expect offer.starts_with("Bat is gone into the dust. You called to Bat:")
    expect offer.contains(`"Tea."`) and offer.contains(`"a long lie"`)
    expect send("Ann", "/who").starts_with("In camp: Ann, Cy, Eve.")
  })
}

test "a friend who leaves and comes back during the answers is never mentioned" with scenarios {
  with_server(() => {
    begin_game(trio)
    word = word_of("Bat")
    _ = all_send(trio, _ => "Tea?")
    close("Bat")
    name = each("Bat", "BAT")
    expect come_back(name, word).contains("Answer as yourself.")
    for other in ["Ann", "Cy"] { expect receive(other) == "" }
    expect send("Ann", "/who").starts_with("In camp: Ann, Bat, Cy.")

    for heard in all_send(["Ann", "{name} again", "Cy"], _ => "truth\nlie") {
      expect heard.contains("Two answers")
      expect not heard.contains("is gone") and not heard.contains("comes in")
    }

    close("{name} again")
    for other in ["Ann", "Cy"] { expect receive(other) == "{name} is gone into the dust." }
  })
}

test "a player who was gone when the answers began, and comes back, is only on their own roll call"
    with scenarios {
  with_server(() => {
    begin_game(quartet)
    word = word_of("Bat")
    close("Bat")
    _ = all_send(["Ann", "Cy", "Dee"], _ => "Tea?")
    expect come_back("Bat", word).contains("In camp: Ann, Cy, Dee, Bat.")
    expect send("Bat again", "/who").starts_with("In camp: Ann, Cy, Dee, Bat.")
    expect receive("Ann") == ""
    expect send("Ann", "/who").starts_with("In camp: Ann, Cy, Dee.")
  })
}

test "once the answers end, a player who left and came back has moved down the roll call"
    with scenarios {
  with_server(() => {
    begin_game(trio)
    word = word_of("Bat")
    _ = all_send(trio, _ => "Tea?")
    close("Bat")
    _ = come_back("Bat", word)
    offered = checkpoint().at
    _ = all_send(["Ann", "Bat again", "Cy"], _ => "truth\nlie")
    wait_until(offered, 5s)
    expect send("Ann", "/who") == "In camp: Ann, Cy, Bat. Waiting for Ann, Bat and Cy. [55s]"
  })
}
