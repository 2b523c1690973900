// How a scene talks to the server. Each connection has a name, and opens when it's first used.
import net
import tasks
import server/scenarios { checkpoint, wait, write_bytes }

pub const refused =
  "That isn't the word. If you don't have it, use another name. What is your name?"

// Writes on the named connection, and returns what arrives at once, with its lines joined.
pub fn exchange(connection: Str, bytes: [u8]) -> Text {
  write_bytes(connection, bytes, 200ms).bytes().utf8_lossy().words().list().join(" ")
}

pub fn send(connection: Str, line: Str) -> Text { exchange(connection, "{line}\r\n") }

pub fn receive(connection: Str) -> Text { exchange(connection, "") }

// The players all act at once. Each then gets back what they were sent meanwhile.
pub fn all_send(names: [Text], line_for: concurrent fn(Str) -> Text) -> List<Text> {
  replies = tasks.map(names, name => send(name, line_for(name)))
  List.filled_by(names.size, at => "{replies[at]} {receive(names[at])}")
}

// A connection that can be written to without being read.
pub fn open_with(lines: Str) -> net.Conn {
  socket = net.connect("127.0.0.1", 8090)
  socket.add(lines.bytes)
  wait(200ms)
  socket
}

pub fn read_until_closed(socket: net.Conn) -> Text {
  var heard = List<u8>()
  while socket.next() is some(bytes) { heard.extend(bytes) }
  heard.utf8_lossy().words().list().join(" ")
}

// Each player's connection has the player's name.
pub fn join(name: Str, camp: Str = "gobi") -> Text { send(name, "{name}\n{camp}") }

pub fn word_in(text: Str) -> Text {
  rest = text.cut_text("Your word: ").1 else panic("no word in {text}")
  rest.cut(' ').0
}

pub fn word_of(connection: Str) -> Text { word_in(send(connection, "/help")) }

// Opens a new connection, which has the player's name and " again".
pub fn come_back(name: Str, word: Str) -> Text {
  expect send("{name} again", "{name}\ngobi").ends_with("what is your word?")
  send("{name} again", word)
}

// Waits until this long after a checkpoint's time, since each exchange takes a moment too.
pub fn wait_until(since_ms: Int, time: Duration) {
  wait(time - Duration.from_ms(checkpoint().at - since_ms))
}
