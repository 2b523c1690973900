// What the scripts share: the built server, and clients that reach it over real sockets.
import exec
import net
import settings
import tasks

// Serves while `script` runs. PROGRAM is the server's path, and PORT is a free port.
pub fn with_server<E>(script: fn(net.Port) fails E) {
  program = Env.get("PROGRAM") else panic("PROGRAM isn't set")
  port = settings.port("PORT") else panic("PORT isn't set")

  // A turn is far longer than a script may take, so only the players can end a phase or dusk.
  command =
    exec.any_program(program, ["--listen", "127.0.0.1:{port}", "--turn", "1h", "--pause", "0s"])
  :started(server) = exec.start(command, exec.Start { output: :pipe, error: :inherit })
    else panic("the server didn't start")
  if Exec.stream(server, :output)?.next() is none { panic("the server didn't start") }

  tasks.limit_waits(50s, () => script(port))
  if exec.stop(server, :term, 10s) is not :exited(0) { panic("the server didn't stop cleanly") }
}

pub type Client {
  pub readonly socket: net.Conn,
  time_per_byte: Duration,
  received: List<u8> = [],
  read_size: Size = 0,  // How much of that `read_through` has returned.
}

pub fn Client.new(port: net.Port, time_per_byte: Duration = 0s) -> Client {
  Client { socket: net.connect("127.0.0.1", port), time_per_byte }
}

// Carries on with a new connection, and returns the old one, which is still open.
pub fn Client.reconnect(edit self, port: net.Port) -> net.Conn {
  replace(edit @socket, net.connect("127.0.0.1", port))
}

pub fn Client.say(self, line: Str) { @socket.add("{line}\n".bytes) }

// Returns what's sent next, up to the end of this phrase.
pub fn Client.read_through(edit self, phrase: Str) -> Text {
  start = @read_size
  var searched = start
  loop {
    if @received[searched..].find_bytes(phrase) is some(at) {
      @read_size = searched + at + phrase.size
      return @received[start..@read_size].utf8_lossy()
    }

    searched = max(@received.size - phrase.size, start)
    bytes = @socket.next() else panic("the server hung up")
    @received.extend(bytes)
    _ = tasks.sleep(@time_per_byte * bytes.size)
  }
}

pub fn Client.skip_through(edit self, phrase: Str) { _ = @read_through(phrase) }

pub fn Client.transcript(self) -> Text { @received[..@read_size].utf8_lossy() }
