// Brings a game to the point at which a scene begins.
import server/scenarios { checkpoint, wait }
import ./clients { all_send, join, receive, send }

pub const trio: List<Text> = ["Ann", "Bat", "Cy"]
pub const quartet: List<Text> = ["Ann", "Bat", "Cy", "Dee"]

// Leaves the players at their first prompt, and returns when the round began, for `wait_until`.
pub fn begin_timed_game(names: [Text]) -> Int {
  for name in names { _ = join(name) }
  began = checkpoint().at + 10_000
  expect send(names[0], "/start").contains("By noon")
  wait(10s)
  for name in names { expect receive(name).contains("Call a question to") }
  began
}

pub fn begin_game(names: [Text]) { _ = begin_timed_game(names) }

// Plays from a round's first prompt to its results, and returns what the last player is then sent.
// The fooled believe the wind, the silent never hand over, and the rest know their friend.
// Each player signs their lines, as in "lie by Bat".
pub fn play_round(
  names: [Text],
  fooled: [Text] = [],
  silent: [Text] = [],
  lie: Str = "lie",
) -> Text {
  _ = all_send(names, name => "question by {name}")
  var heard = ""
  for at, prompt in all_send(names, name => "truth by {name}\n{lie} by {name}") {
    if silent.has(names[at]) { continue }
    wanted = if fooled.has(names[at]) { "1. \"{lie}" } else { "1. \"truth" }
    heard = send(names[at], if prompt.contains(wanted) { "1" } else { "2" })
  }

  heard
}

// In the roof's round, Ann believes Bat's lie and Bat believes Cy's. Ends at the fifth results.
pub fn lose_the_roof() {
  begin_game(trio)
  for number in 1..=5 {
    results = play_round(trio, fooled: trio[..if number == 4 { 2 } else { 0 }])
    expect results.contains("You saved 1 piece of the roof. The ger needs 2") == (number == 4)
    if number < 5 { wait(10s) }
  }
}

// Returns the commands by which Bat and Cy give their pieces back.
pub fn come_to_dusk() -> (Text, Text) {
  lose_the_roof()
  wait(10s)
  shown = trio.map(name => receive(name))
  for text in shown {
    expect text.contains("The roof lacks 1.") and text.count("(roof)") == 2
  }

  expect shown[0].contains("you have 4 points, and you took none of these.")
  (give_command(shown[1], points: 6), give_command(shown[2], points: 7))
}

pub fn give_command(shown: Str, points: Int) -> Text {
  rest = shown.cut_text("you have {points} points, and you took ").1 else panic("no hand: {shown}")
  "/give {rest.cut(' ').0}"
}

// All that a player is sent from here to the morning.
pub fn until_morning(connection: Str) -> Text {
  wait(20s)
  receive(connection)
}

pub fn has_scores(morning: Str, ann: Int, bat: Int, cy: Int) -> Bool {
  ["Ann: {ann}", "Bat: {bat}", "Cy: {cy}"].all(score => morning.contains("{score} points."))
}
