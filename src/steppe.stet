// The state that all connections share: every camp, and what each player has yet to be sent.
import shared_state { SharedState, Table, Tx, Visitor }
import tasks
import ./camp { Arrival, Camp }
import ./game { Timing }
import ./post { Letter, Session }

// A player who falls further behind than this is disconnected, and never waited for.
pub const max_outbox_size = 256 << 10

// A player who's this far behind misses chatter, so that nobody else can fill their outbox.
const chatter_limit = 64 << 10

const tick_interval = 100ms
const mail_added = tasks.Notify.new()

pub shared port Shared = SharedState<Steppe>

pub data Outbox {
  unsent: List<u8> = [],
  is_last: Bool = false,     // The connection ends once these bytes have been sent.
  has_missed: Bool = false,  // They've been told that chatter was lost, and have yet to catch up.
}

pub type Steppe {
  timing: Timing,
  camps: Table<Text, Camp> = Table(),
  outboxes: Table<Session, Outbox> = Table(),
  session_count: Int = 0,
}

fn Steppe.visit_tables(edit self, edit visitor: Visitor) {
  @camps.visit(edit visitor)
  @outboxes.visit(edit visitor)
}

pub fn new(timing: Timing) -> SharedState<Steppe> {
  shared_state.new(Steppe { timing }, Steppe.visit_tables)
}

pub fn mail_signal(session: Session) -> tasks.Notify { mail_added.derive(Int(session)) }

// The first player to name a camp makes it.
pub fn Steppe.join(edit self, edit tx: Tx, camp_key: Str, name: Str, given_word: Str) -> Session {
  @session_count += 1
  session = Session(@session_count)
  var letters = List<Letter>()
  edit home = @camps.get_or_insert(camp_key, Camp(@timing))
  arrival = Arrival { session, name, given_word, new_word: home.draw_word() }
  home.join(edit letters, arrival, Clock.monotonic())
  @outboxes.put(session, Outbox {})
  @deliver(edit tx, letters)
  session
}

// A session that has already left, or been replaced, changes nothing in its camp.
pub fn Steppe.leave(edit self, edit tx: Tx, camp_key: Str, session: Session) {
  @outboxes.remove(session)
  edit home = @camps.get_to_edit(camp_key) else return
  var letters = List<Letter>()
  home.leave(edit letters, session, Clock.monotonic())
  if home.is_deserted() { @camps.remove(camp_key) }
  @deliver(edit tx, letters)
}

// The last player takes the camp with them if they leave on purpose, even during a game. A watcher
// doesn't, since the players may be on their way back.
pub fn Steppe.quit(edit self, edit tx: Tx, camp_key: Str, session: Session) {
  if @camps.get(camp_key)?.is_last_player(session) == true { @camps.remove(camp_key) }
  @leave(edit tx, camp_key, session)
}

pub fn Steppe.hear(edit self, edit tx: Tx, camp_key: Str, session: Session, line: Str) {
  edit home = @camps.get_to_edit(camp_key) else return
  var letters = List<Letter>()
  home.hear(edit letters, session, line, Clock.monotonic())
  @deliver(edit tx, letters)
}

// Moves each camp on as its time runs out, until the server stops.
pub fn keep_time() {
  while tasks.sleep(tick_interval) is :woke {
    now = Clock.monotonic()
    due = shared_state.read(
      Shared,
      state => state.camps.keys_where((_, home) => home.needs_tick(now)),
    )
    for camp_key in due {
      tasks.isolated(
        () => shared_state.change(Shared, (state, tx) => state.tick(edit tx, camp_key))
      ) catch why {
        Log.line("a camp couldn't move on, and was disbanded: {why}")
        shared_state.change(Shared, (state, tx) => state.disband(edit tx, camp_key))
      }
    }
  }
}

fn Steppe.tick(edit self, edit tx: Tx, camp_key: Str) {
  edit home = @camps.get_to_edit(camp_key) else return
  var letters = List<Letter>()
  home.tick(edit letters, Clock.monotonic())
  if home.is_deserted() { @camps.remove(camp_key) }
  @deliver(edit tx, letters)
}

// A camp whose tick panics would do so every time, and keep its players waiting for good.
fn Steppe.disband(edit self, edit tx: Tx, camp_key: Str) {
  sessions = @camps.get(camp_key)?.sessions() else return
  @camps.remove(camp_key)
  text = "The server has hit a fault, and this game is lost."
  @deliver(edit tx, sessions.map(to => Letter { to, text, is_last: true }))
}

pub fn Steppe.has_mail(self, session: Session) -> Bool { @outboxes.at(session) != Outbox {} }

// Mail stays in the outbox until it's marked as sent.
pub fn Steppe.mail(self, session: Session) -> Outbox { @outboxes.at(session) }

pub fn Steppe.mark_sent(edit self, session: Session, size: Size) {
  edit outbox = @outboxes.at_to_edit(session)
  outbox.unsent.remove_range(0, size)
  if outbox.unsent.size < chatter_limit { outbox.has_missed = false }
}

pub fn Steppe.deliver(edit self, edit tx: Tx, letters: [Letter]) {
  for letter in letters {
    // A change copies each outbox that it edits, which a flood would make it do for every line.
    if @outboxes.at(letter.to).ignores(letter) { continue }
    @outboxes.at_to_edit(letter.to).add(letter)
    tx.wake_all(mail_signal(letter.to))
  }
}

fn Outbox.ignores(self, letter: Letter) -> Bool { @is_last or (letter.is_chatter and @has_missed) }

fn Outbox.add(edit self, letter: Letter) {
  is_missed = letter.is_chatter and @unsent.size >= chatter_limit
  if is_missed { @has_missed = true }
  text = post.lay_out(if is_missed { "Some of it was lost in the wind." } else { letter.text })
  is_full = @unsent.size + text.size > max_outbox_size
  @is_last = is_full or letter.is_last
  @unsent.extend(if is_full { post.lay_out("You fell too far behind.") } else { text })
}
