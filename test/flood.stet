// Floods a dusk on the built server, over real sockets. A watcher sends long lines without a break
// until morning, and each player reads 1 MB a second. PROGRAM is the server's path, and PORT is a
// free port.
import exec
import net
import settings
import tasks

const names: List<Text> = ["Ann", "Bat", "Cy"]

type Client { socket: net.Conn, unread: List<u8> = [] }

fn main() {
  program = Env.get("PROGRAM") else panic("PROGRAM isn't set")
  port = settings.port("PORT") else panic("PORT isn't set")

  // A turn is far longer than the script may take, so only the players' choices can end dusk.
  command =
    exec.any_program(program, ["--listen", "127.0.0.1:{port}", "--turn", "1h", "--pause", "0s"])
  :started(server) = exec.start(command, exec.Start { output: :pipe, error: :inherit })
    else panic("the server didn't start")
  if Exec.stream(server, :output)?.next() is none { panic("the server didn't start") }

  tasks.limit_waits(50s, () => {
    var players = names.map(name => enter(port, name))
    choices = play_until_dusk(edit players)
    watcher = enter(port, "Eve")
    tasks.cancel_when(
      () => tasks.each(edit players, (at, player) => choose_in_flood(edit player, choices[at])),
      () => flood(watcher),
    )
  })

  if exec.stop(server, :term, 10s) is not :exited(0) { panic("the server didn't stop cleanly") }
}

fn enter(port: net.Port, name: Str) -> Client {
  var client = Client { socket: net.connect("127.0.0.1", port) }
  client.say("{name}\ngobi")
  _ = client.read_through("In camp:")
  client
}

fn Client.say(self, line: Str) { @socket.add("{line}\n".bytes) }

// Returns all that's sent, up to the end of this phrase.
fn Client.read_through(edit self, phrase: Str) -> Text {
  var heard = List<u8>()
  loop {
    if @unread.find_bytes(phrase) is some(at) {
      heard.extend(@unread[..at + phrase.size])
      @unread.remove_range(0, at + phrase.size)
      return heard.utf8_lossy()
    }

    searched = max(@unread.size - phrase.size, 0)
    heard.extend(@unread[..searched])
    @unread.remove_range(0, searched)
    bytes = @socket.next() else panic("the server hung up")
    @unread.extend(bytes)
    _ = tasks.sleep(1us * bytes.size)
  }
}

// Ann and Bat believe the lie in round four. Returns the choices by which only Bat gives.
fn play_until_dusk(edit players: List<Client>) -> List<Text> {
  players[0].say("/start")
  for number in 1..=5 {
    for (prompt, reply) in [("Call a question", "Tea?"), ("Answer as yourself", "truth\nlie")] {
      for edit player in players {
        _ = player.read_through(prompt)
        player.say(reply)
      }
    }

    for at, edit player in players {
      wanted = if number == 4 and at < 2 { `1. "lie` } else { `1. "truth` }
      is_first = player.read_through("toward 1 or 2").contains(wanted)
      player.say(if is_first { "1" } else { "2" })
    }
  }

  _ = players[1].read_through("and you took ")
  ["/keep", "/give {players[1].read_through(" ")}", "/keep"]
}

fn flood(watcher: Client) {
  lines = "{"word ".repeat(99)}\n".repeat(100)
  while Net.write(watcher.socket, lines) is :sent {}
}

fn choose_in_flood(edit player: Client, choice: Str) {
  for _ in 0..20 { _ = player.read_through("Some of it was lost in the wind.") }
  player.say(choice)
  for phrase in ["You have chosen", "The ger stands.", "Across the steppe", "Cy: 7", "Cy wins."] {
    _ = player.read_through(phrase)
  }
}
