// Handles one connection: it asks for a camp and a name, and then carries lines both ways.
import net
import shared_state
import tasks
import server/listener
import ./camp
import ./post { Letter, Session }
import ./steppe { Shared }
import ./typed

const max_line_size = 500
const max_silence_in_camp = 2h

const greeting = """

  THE OTHER TENT
  A game for three to eight friends.

  This is an invented tale. The ger is a real home, and the dust storms are real. The haunting is made up, and is no part of Mongolian belief or folklore.
  """

const too_long = "That's too long to carry in this wind. Say it shorter."

pub const options: listener.Options = listener.Options {
  shutdown_timeout: 4s,
  idle_timeout: 5m,
  files_per_connection: 0,
  memory_per_connection: 2 * steppe.max_outbox_size,
  limits: tasks.Limits { cpu: :per_slice(10s), memory: 16 << 20 },
}

// However a connection ends, its Visit is dropped, so the camp always hears of it.
unique type Visit { camp_key: Text, session: Session } cleanup leave(camp_key, session)

fn leave(camp_key: Str, session: Session) {
  shared_state.change(Shared, (state, tx) => state.leave(edit tx, camp_key, session))
}

pub fn handle_connection(edit connection: listener.Connection) {
  say(edit connection, greeting)
  visit = enter_camp(edit connection) else return
  connection.idle_timeout = max_silence_in_camp
  carry_lines(edit connection, visit)
}

// Returns none if the player quits first.
fn enter_camp(edit connection: listener.Connection) -> Visit? {
  loop {
    name = try ask_for_name(edit connection, "\nWhat is your name?")
    camp_name =
      try ask_for_name(edit connection, "Which camp? Friends who name the same camp play together.")

    camp_key = typed.fold(camp_name)
    return join(edit connection, camp_key, name) catch camp.Refusal(refusal) {
      say(edit connection, describe_refusal(refusal))
      continue
    }
  }
}

// Asks for the player's word only if their name needs one. Returns none if they quit.
fn join(edit connection: listener.Connection, camp_key: Str, name: Str) -> Visit? {
  begin_visit(camp_key, name, given_word: "") catch :wrong_word {
    begin_visit(camp_key, name, try ask_for_word(edit connection))
  }
}

fn begin_visit(camp_key: Str, name: Str, given_word: Str) -> Visit {
  session =
    shared_state.change(Shared, (state, tx) => state.join(edit tx, camp_key, name, given_word))
  Visit { camp_key, session }
}

table describe_refusal(refusal: camp.Refusal) -> Str {
  :wrong_word => "That isn't the word. If you don't have it, use another name."
  :camp_full  => "That camp is full."
}

// Returns none if the player quits.
fn ask_for_name(edit connection: listener.Connection, question: Str) -> Text? {
  say(edit connection, question)
  loop {
    match read_input(edit connection) {
      :line(name) if typed.is_name(name) => return name
      :line(_) => say(edit connection, "Use 1 to {typed.max_name_length} letters or digits.")
      :too_long => say(edit connection, too_long)
      :quit => return none
    }
  }
}

// Returns none if the player quits.
fn ask_for_word(edit connection: listener.Connection) -> Text? {
  say(
    edit connection,
    "Someone in that camp already has that name. If it's you, what is your word?",
  )
  match read_input(edit connection) {
    :line(word) => word
    :too_long => ""  // It's refused like any other wrong word.
    :quit => none
  }
}

type Input = line(Text) | too_long | quit

// Reads a line from someone who isn't in a camp yet, and so has no mail to be sent meanwhile.
fn read_input(edit connection: listener.Connection) -> Input {
  connection.mark_idle()
  received = connection.read_line(max_line_size) catch :too_long {
    connection.skip_line()
    return :too_long
  }

  line = typed.clean(received)
  if is_quit(line) { :quit } else { :line(line) }
}

fn carry_lines(edit connection: listener.Connection, visit: Visit) {
  var is_in_long_line = false
  connection.flush()
  while send_mail(edit connection, visit.session) {
    line = next_line(edit connection, visit.session, edit is_in_long_line) else continue
    if is_quit(line) { return quit(edit connection, visit) }
    shared_state.change(
      Shared,
      (state, tx) => state.hear(edit tx, visit.camp_key, visit.session, line),
    )
  }
}

// Returns false if that mail was the connection's last.
fn send_mail(edit connection: listener.Connection, session: Session) -> Bool {
  mail = shared_state.read(Shared, state => state.mail(session))
  if mail.is_last {
    connection.send(mail.unsent)
  } else if not mail.unsent.is_empty() {
    offer(connection, session, mail.unsent)
  }

  not mail.is_last
}

// Sends as much as the client will take. `send` would give up on one that takes nothing for a
// minute, which anyone could bring about by a flood, and wouldn't hear their lines in the meantime.
fn offer(connection: listener.Connection, session: Session, bytes: [u8]) {
  // A line that has already arrived is heard without delay. Otherwise this has to wait, or
  // `carry_lines` would spin, as reading doesn't wait while there's mail. A new line waits a second
  // for a client that takes nothing.
  patience = if connection.buffered().has('\n') { 0s } else { 1s }
  (ending, sent) = net.write_counted(connection.socket, bytes, idle: patience)
  if ending is :closed { fail listener.EndReason.aborted }
  shared_state.change(Shared, (state, _) => state.mark_sent(session, sent))
}

// Waits for a line, and cleans it. Returns none if there's mail first, or the line is too long.
// `is_in_long_line` is set while the rest of such a line has yet to come.
fn next_line(
  edit connection: listener.Connection,
  session: Session,
  edit is_in_long_line: Bool,
) -> Text? {
  connection.mark_idle()
  received = connection.read_line_or(
    max_line_size,
    steppe.mail_signal(session),
    () => shared_state.read(Shared, state => state.has_mail(session)),
  ) catch :too_long {
    if not is_in_long_line { refuse_long_line(session) }
    is_in_long_line = not discard_buffered_line(edit connection)
    return none
  }

  line = try received
  if replace(edit is_in_long_line, false) { none } else { typed.clean(line) }
}

fn refuse_long_line(session: Session) {
  refusal = Letter { to: session, text: too_long }
  shared_state.change(Shared, (state, tx) => state.deliver(edit tx, [refusal]))
}

// Drops as much of a line as has arrived, and returns whether that was all of it. `skip_line` would
// hold back the mail until the line ends, which it may never do.
fn discard_buffered_line(edit connection: listener.Connection) -> Bool {
  (dropped, rest) = connection.buffered().cut('\n')
  has_ended = rest is not none
  connection.skip(if has_ended { dropped.size + 1 } else { dropped.size })
  has_ended
}

fn quit(edit connection: listener.Connection, visit: Visit) {
  // The mail is read first, since quitting removes the outbox.
  last_mail = shared_state.read(Shared, state => state.mail(visit.session))
  shared_state.change(Shared, (state, tx) => state.quit(edit tx, visit.camp_key, visit.session))
  connection.send(last_mail.unsent)
  say(edit connection, "You walk out into the dust.")
}

fn is_quit(line: Str) -> Bool { line.lower_ascii() == "/quit" }

fn say(edit connection: listener.Connection, text: Str) { connection.send(post.lay_out(text)) }

pub fn send_goodbye(socket: net.Conn, reason: listener.EndReason) {
  goodbye: Str = match reason {
    :full => "The server is full. Try again later."
    :draining => "The server is shutting down."
    :idle => "You have been silent too long. Goodbye."
    :too_long | :stopped(_) | :closed | :aborted => return
  }

  _ = Net.write(socket, post.lay_out(goodbye))
}
