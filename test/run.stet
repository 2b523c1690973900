// Plays whole games on the built server, over real sockets: many full camps at once, with the
// longest lines allowed.
//
// In every other camp, one player hangs up instead of giving their first answer. In every camp,
// another moves to a new connection at that point, while the old one is still open. Where nobody
// hangs up, every lie is believed, so dusk has its longest list, and everything on it is given
// back. Elsewhere the answers all agree, so there's no dusk.
import net
import tasks
import ./harness { Client }

const camp_count = 25
const camp_size = 8
const round_count = 5

// These end as telnet's lines do, since the limit mustn't count the carriage return.
const longest_line = "{"салхи ".repeat(45)}12345\r"
const longest_lie = "{"салхи ".repeat(45)}54321\r"

fn main() {
  harness.with_server(port => {
    _ = tasks.map_index(camp_count * camp_size, i => { play(port, i / camp_size, i % camp_size) })
  })
}

fn play(port: net.Port, camp: Int, number: Int) {
  name = "p{number}"
  name_and_camp = "{name}\r\ncamp {camp}\r"
  has_deserter = camp % 2 == 1

  var client = Client(port)
  word = enter(edit client, name_and_camp)
  for round in 1..=round_count {
    call(edit client, name)
    client.skip_through("Answer as yourself")
    if number == 0 and has_deserter { return }
    if number == 1 and round == 1 { come_back(edit client, port, "{name_and_camp}\n{word}\r") }
    answer(edit client, name, lie: if has_deserter { longest_line } else { longest_lie })
    hand_over(edit client)
  }

  if not has_deserter { give_everything(edit client) }
  check_ending(edit client, has_deserter)
}

// Returns the player's word. Whoever fills the camp starts its game.
fn enter(edit client: Client, name_and_camp: Str) -> Text {
  client.say(name_and_camp)
  client.skip_through("Your word: ")
  word = client.read_through("\n")
  client.skip_through("In camp:")
  if client.read_through("\n").count(",") == camp_size - 1 { client.say("/start") }
  word.trim()
}

fn call(edit client: Client, name: Str) {
  client.skip_through("Call a question")
  reply_after_who(edit client, longest_line, awaited: name)
}

// Is shown the same prompt on a new connection, and leaves it to the server to close the old one.
fn come_back(edit client: Client, port: net.Port, lines: Str) {
  old_socket = client.reconnect(port)
  client.say(lines)
  client.skip_through("Answer as yourself")
  while old_socket.next() is not none {}
}

// During the answers, /who names only its asker.
fn answer(edit client: Client, name: Str, lie: Str) {
  reply_after_who(edit client, longest_line, awaited: " for {name}. [")
  client.skip_through("Now you are the wind")
  reply_after_who(edit client, lie, awaited: " for {name}. [")
  client.skip_through("You wait in the dust.")
}

// `awaited` has to be in the line that tells of the wait.
fn reply_after_who(edit client: Client, reply: Str, awaited: Str) {
  client.say("/who\n{reply}")
  client.skip_through("\nWaiting")
  told = client.read_through("\n")
  if not told.contains(awaited) { panic("expected {awaited}, and was told: Waiting{told}") }
}

// Believes the lie. A caller whose friend or wind has hung up isn't offered any answers.
fn hand_over(edit client: Client) {
  client.skip_through("\nYou ")
  if client.read_through("\n").contains("no pair of voices") { return }
  is_lie_first = client.read_through(`2. "`).contains("54321")
  client.skip_through("toward 1 or 2")
  client.say(if is_lie_first { "1" } else { "2" })
}

fn give_everything(edit client: Client) {
  client.skip_through("and you took")
  taken = client.read_through("You have not chosen")
  numbers = taken.words().filter(word => word.to_int() is not none)
  client.say("{longest_line}\n/give {numbers.join(" ")}")
}

fn check_ending(edit client: Client, has_deserter: Bool) {
  client.skip_through("--- Morning")
  morning = client.read_through("That is the end")
  if not has_deserter and not morning.contains("kept 24 of its 40") { panic("{morning}") }
  if not morning.contains("The ger stood.") { panic("{morning}") }

  heard = client.transcript()
  fate_count = heard.count("SAVED.") + heard.count("LOST.")
  if fate_count != round_count * camp_size { panic("{fate_count} pieces came down") }

  // /who is asked before each round's question and its two answers.
  wait_count = heard.count("\nWaiting")
  if wait_count != round_count * 3 { panic("/who told of {wait_count} waits") }
}
