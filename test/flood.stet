// Floods a dusk on the built server, over real sockets. A watcher sends long lines without a break
// until morning, and each player reads 1 MB a second.
import net
import tasks
import ./harness { Client }

const names: List<Text> = ["Ann", "Bat", "Cy"]

fn main() {
  harness.with_server(port => {
    var players = names.map(name => enter(port, name))
    choices = play_until_dusk(edit players)
    watcher = enter(port, "Eve")
    tasks.cancel_when(
      () => tasks.each(edit players, (at, player) => choose_in_flood(edit player, choices[at])),
      () => flood(watcher),
    )
  })
}

fn enter(port: net.Port, name: Str) -> Client {
  var client = Client(port, time_per_byte: 1us)
  client.say("{name}\ngobi")
  client.skip_through("In camp:")
  client
}

// Ann and Bat believe the lie in round four. Returns the choices by which only Bat gives.
fn play_until_dusk(edit players: List<Client>) -> List<Text> {
  players[0].say("/start")
  for number in 1..=5 {
    for (prompt, reply) in [("Call a question", "Tea?"), ("Answer as yourself", "truth\nlie")] {
      for edit player in players {
        player.skip_through(prompt)
        player.say(reply)
      }
    }

    for at, edit player in players {
      wanted = if number == 4 and at < 2 { `1. "lie` } else { `1. "truth` }
      is_first = player.read_through("toward 1 or 2").contains(wanted)
      player.say(if is_first { "1" } else { "2" })
    }
  }

  players[1].skip_through("and you took ")
  ["/keep", "/give {players[1].read_through(" ")}", "/keep"]
}

fn flood(watcher: Client) {
  lines = "{"word ".repeat(99)}\n".repeat(100)
  while Net.write(watcher.socket, lines) is :sent {}
}

fn choose_in_flood(edit player: Client, choice: Str) {
  for _ in 0..20 { player.skip_through("Some of it was lost in the wind.") }
  player.say(choice)
  for phrase in ["You have chosen", "The ger stands.", "Across the steppe", "Cy: 7", "Cy wins."] {
    player.skip_through(phrase)
  }
}
