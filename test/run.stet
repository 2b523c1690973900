// Plays whole games on the built server, over real sockets: many full camps at once, with the
// longest lines allowed. PROGRAM is the server's path, and PORT is a free port.
import exec
import net
import settings
import tasks

const camp_count = 25
const camp_size = 8

fn main() {
  program = Env.get("PROGRAM") else panic("PROGRAM isn't set")
  port = settings.port("PORT") else panic("PORT isn't set")

  // A turn is far longer than the script may take, so no round can be ended by its deadline.
  command =
    exec.any_program(program, ["--listen", "127.0.0.1:{port}", "--turn", "1h", "--pause", "0s"])
  :started(server) = exec.start(command, exec.Start { output: :pipe, error: :inherit })
    else panic("the server didn't start")
  if Exec.stream(server, :output)?.next() is none { panic("the server didn't start") }

  tasks.limit_waits(50s, () => {
    _ = tasks.map_index(camp_count * camp_size, i => { play(port, i / camp_size, i % camp_size) })
  })

  if exec.stop(server, :term, 10s) is not :exited(0) { panic("the server didn't stop cleanly") }
}

// In every other camp, one player hangs up instead of giving their first answer. In every camp,
// another moves to a new connection at that point, while the old one is still open. Where nobody
// hangs up, every lie is believed, so dusk has its longest list, and everything on it is given
// back. Everyone asks /who before each question and answer.
fn play(port: net.Port, camp: Int, number: Int) {
  longest_line = "{"салхи ".repeat(45)}12345\r\n"
  longest_lie = "{"салхи ".repeat(45)}54321\r\n"
  has_deserter = camp % 2 == 1
  name_and_camp = "p{number}\r\ncamp {camp}\r\n"
  var socket = net.connect("127.0.0.1", port), old_socket: net.Conn? = none
  socket.add(name_and_camp.bytes)

  var unread = List<u8>(), fate_count = 0, word = "", is_lie_first = false
  var last_lines = "", has_asked_who = false, wait_count = 0
  loop {
    end = unread.find('\n') else {
      unread.extend(socket.next() else panic("the server hung up"))
      continue
    }

    line = unread[..end].utf8_lossy()
    unread.remove_range(0, end + 1)
    if line.contains("SAVED.") or line.contains("LOST.") { fate_count += 1 }
    if line.starts_with("Answer as") and has_deserter and number == 0 { return }
    if line.strip_prefix("Your word: ") is some(rest) { word = rest.trim() }
    if line.starts_with("Answer as") and number == 1 and old_socket is none {
      old_socket = replace(edit socket, net.connect("127.0.0.1", port))
      socket.add("{name_and_camp}{word}\r\n".bytes)
      continue
    }

    if line.starts_with("In camp:") and line.count(",") == camp_size - 1 and not has_asked_who {
      socket.add("/start\n".bytes)
    }

    if line.starts_with("Call a question") or line.starts_with("Answer as") {
      is_lie = line.contains(" would.") and not has_deserter
      socket.add("/who\n{if is_lie { longest_lie } else { longest_line }}".bytes)
      has_asked_who = true
    }

    // Each round has one question, and then two answers, for which only the asker is named.
    if line.starts_with("Waiting") {
      expected = if wait_count % 3 == 0 { "p{number}" } else { "Waiting for p{number}. [" }
      if not line.contains(expected) { panic("p{number} was told: {line}") }
      wait_count += 1
    }

    // The two answers differ only in their last rows, and the second is shown last.
    if line.contains("12345") { is_lie_first = true }
    if line.contains("54321") { is_lie_first = false }
    if line.contains("toward 1 or 2") { socket.add("{if is_lie_first { 1 } else { 2 }}\n".bytes) }

    if line.starts_with("For your ears") or line.starts_with("--- Morning") { last_lines.clear() }
    last_lines.add("{line.trim()} ")
    if line.starts_with("You have not chosen") {
      socket.add("{longest_line}{give_everything(last_lines)}\n".bytes)
    }

    if line.starts_with("That is the end") { break }
  }

  if fate_count != 5 * camp_size { panic("{fate_count} pieces came down") }
  if wait_count != 15 { panic("/who told of {wait_count} waits") }
  if not has_deserter and not last_lines.contains("kept 24 of its 40") { panic("{last_lines}") }
  if not last_lines.contains("The ger stood.") { panic("{last_lines}") }
}

fn give_everything(hand: Str) -> Text {
  taken = hand.cut_text("you took").1 else panic("no pieces in {hand}")
  "/give {taken.words().filter(word => word.to_int() is not none).join(" ")}"
}
