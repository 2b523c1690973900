// Proves that a player can't find out, during a phase, who else has replied or which answer is
// real, during the answers, who has left or come back, or at dusk, what anyone else took or chose.
// The one exception is that /who shows who has yet to call, or to hand over a piece. Each function
// here does the same thing in two camps that differ only in a secret, and compares all that they
// send. Nothing calls them.
part of camp

// Whether two camps differ only in what their round or dusk hides from the player at this seat.
spec fn Camp.looks_like(self, other: Camp, seat: Seat) -> Bool {
  @members == other.members
    and @roll == other.roll
    and @seat_words == other.seat_words
    and @game is some(one)
    and other.game is some(another)
    and one.looks_like(another, seat)
}

// Any seat will do for someone who only watches, as they're asked nothing.
fn Camp.may_sit(self, name: Str, seat: Seat) -> Bool {
  @game is some(current) and (seat_of(name, current) else seat) == seat
}

fn is_command(line: Str) -> Bool { line.starts_with("/") }

fn is_who(line: Str) -> Bool { line.lower_ascii() == "/who" }

spec fn Camp.openly_differs(self, other: Camp) -> Bool {
  @game is some(one) and other.game is some(another) and one.openly_differs(another)
}

proof fn same_who(one: Camp, another: Camp, asker: Member, seat: Seat, now: MonotonicTime) {
  require one.looks_like(another, seat), one.may_sit(asker.name, seat)
  require not one.openly_differs(another)
  claim one.who(asker, now) == another.who(asker, now)

  if one.game is some(a) and another.game is some(b) {
    game.same_awaited(a, b, seat, seat_of(asker.name, a))
  }
}

proof fn same_prompt(one: Camp, another: Camp, name: Str, seat: Seat, now: MonotonicTime) {
  require one.looks_like(another, seat), one.may_sit(name, seat)
  claim one.prompt_for(name, now) == another.prompt_for(name, now)
  claim one.roll_call(name) == another.roll_call(name)
  claim one.welcome_back(name, now) == another.welcome_back(name, now)

  if one.game?.stage is some(:playing(a)) and another.game?.stage is some(:playing(b)) {
    round.same_prompt(a, b, seat)
  }
}

proof fn same_bearings(one: Camp, another: Camp, name: Str, seat: Seat, now: MonotonicTime) {
  require one.looks_like(another, seat), one.may_sit(name, seat)
  claim one.bearings(name, true, now) == another.bearings(name, true, now)
  claim one.bearings(name, false, now) == another.bearings(name, false, now)

  same_prompt(one, another, name, seat, now)
}

pub fn command_betrays_nothing(
  edit one: Camp,
  edit another: Camp,
  speaker: Member,
  seat: Seat,
  line: Str,
  now: MonotonicTime,
) -> ProofOnly<Bool> {
  proved require one.looks_like(another, seat), one.may_sit(speaker.name, seat)
  proved require one.game?.stage is some(:playing(_)), is_command(line)
  proved require not (is_who(line) and one.openly_differs(another))
  claim result

  proof same_prompt(one, another, speaker.name, seat, now)
  proof if is_who(line) { same_who(one, another, speaker, seat, now) }
  var one_post = List<Letter>(), another_post = List<Letter>()
  one.respond(edit one_post, speaker, line, now)
  another.respond(edit another_post, speaker, line, now)
  proof_only(one_post == another_post and one.looks_like(another, seat))
}

// This covers any line at dusk but a choice: another command, talk, a slip, or the way back from
// astray.
pub fn dusk_betrays_nothing(
  edit one: Camp,
  edit another: Camp,
  speaker: Member,
  seat: Seat,
  line: Str,
  now: MonotonicTime,
) -> ProofOnly<Bool> {
  proved require one.looks_like(another, seat), one.may_sit(speaker.name, seat)
  proved require one.is_dusk(), dusk.read_choice(line) is none
  claim result

  proof same_prompt(one, another, speaker.name, seat, now)
  proof same_who(one, another, speaker, seat, now)
  prove another.is_dusk()
  prove one.presence_of(speaker.name) == another.presence_of(speaker.name)
  var one_post = List<Letter>(), another_post = List<Letter>()
  one.respond(edit one_post, speaker, line, now)
  another.respond(edit another_post, speaker, line, now)

  // A line may find its speaker, but it never changes who is gone.
  prove one.game?.presence.map(each => each == :gone)
    == (old one).game?.presence.map(each => each == :gone)

  // Nor does it in the other camp, so the two still agree on that.
  prove another.game?.presence.map(each => each == :gone)
    == (old another).game?.presence.map(each => each == :gone)
  prove one.looks_like(another, seat)
  proof_only(one_post == another_post and one.looks_like(another, seat))
}

fn Camp.after_choice(self, speaker: Member, choice: Choice) -> (Camp, Text) {
  var after = self
  text = after.choose(speaker, choice)
  (after, text)
}

// This covers a choice, whether it's taken or refused. `respond` claims to send just this text.
pub fn choice_betrays_nothing(
  one: Camp,
  another: Camp,
  speaker: Member,
  seat: Seat,
  choice: Choice,
) -> ProofOnly<Bool> {
  proved require one.looks_like(another, seat), one.may_sit(speaker.name, seat), one.is_dusk()
  claim result

  (one_after, one_text) = one.after_choice(speaker, choice)
  (another_after, another_text) = another.after_choice(speaker, choice)
  prove one_after.looks_like(another_after, seat)
  proof_only(one_text == another_text and one_after.looks_like(another_after, seat))
}

fn Camp.after_play(self, speaker: Member, line: Str, now: MonotonicTime) -> (Camp, Text) {
  var after = self
  text = after.play(speaker, line, now)
  (after, text)
}

// This covers any line that isn't a command: a reply, a stray line, or the way back from astray.
// `respond` claims to send just this text for one.
pub fn play_betrays_nothing(
  one: Camp,
  another: Camp,
  speaker: Member,
  seat: Seat,
  line: Str,
  now: MonotonicTime,
) -> ProofOnly<Bool> {
  proved require one.looks_like(another, seat), one.may_sit(speaker.name, seat)
  claim result

  proof if one.game?.stage is some(:playing(a)) and another.game?.stage is some(:playing(b)) {
    round.same_prompt(a, b, seat)
    round.alike_after_reply(a, b, seat, line)
  }

  (one_after, one_text) = one.after_play(speaker, line, now)
  (another_after, another_text) = another.after_play(speaker, line, now)
  prove one_after.looks_like(another_after, seat)
  proof same_prompt(one_after, another_after, speaker.name, seat, now)
  proof_only(one_text == another_text and one_after.looks_like(another_after, seat))
}

pub fn leaving_betrays_nothing(
  edit one: Camp,
  edit another: Camp,
  seat: Seat,
  at: Size,
) -> ProofOnly<Bool> {
  proved require one.looks_like(another, seat)
  claim result

  var one_post = List<Letter>(), another_post = List<Letter>()
  one.dismiss(edit one_post, at)
  another.dismiss(edit another_post, at)
  proof_only(one_post == another_post and one.looks_like(another, seat))
}

fn Camp.refusal(
  edit self,
  edit post: List<Letter>,
  arrival: Arrival,
  now: MonotonicTime,
) -> Refusal? {
  @admit(edit post, arrival, now) catch refusal { return refusal }
  none
}

// This covers a newcomer, a return to a seat, and a refusal.
pub fn joining_betrays_nothing(
  edit one: Camp,
  edit another: Camp,
  arrival: Arrival,
  seat: Seat,
  now: MonotonicTime,
) -> ProofOnly<Bool> fails nothing {
  proved require one.looks_like(another, seat), one.may_sit(arrival.name, seat)
  claim result

  prove one.word_of(arrival.name) == another.word_of(arrival.name)
  prove one.kept_seat_count() == another.kept_seat_count()
  var one_post = List<Letter>(), another_post = List<Letter>()
  one_refusal = one.refusal(edit one_post, arrival, now)
  another_refusal = another.refusal(edit another_post, arrival, now)
  prove one_refusal == another_refusal
  proof same_bearings(one, another, arrival.name, seat, now)
  proof_only(
    one_refusal == another_refusal and one_post == another_post and one.looks_like(another, seat)
  )
}

// Whether two camps are in the same answers, and differ at most in who else is connected.
spec fn Camp.differs_only_in_company(self, other: Camp, seat: Seat) -> Bool {
  @roll == other.roll
    and @game is some(one)
    and other.game is some(another)
    and one.is_answering()
    and one.stage == another.stage
    and one.names == another.names
    and one.deadline == another.deadline
    and one.presence.get(seat) == another.presence.get(seat)
}

// This covers any line during the answers, whether it's a command or not.
pub fn absence_betrays_nothing(
  edit one: Camp,
  edit another: Camp,
  speaker: Member,
  seat: Seat,
  line: Str,
  now: MonotonicTime,
) -> ProofOnly<Bool> {
  proved require one.differs_only_in_company(another, seat), one.may_sit(speaker.name, seat)
  claim result

  proof same_who_if_absent(one, another, speaker, seat, now)
  var one_post = List<Letter>(), another_post = List<Letter>()
  one.respond(edit one_post, speaker, line, now)
  another.respond(edit another_post, speaker, line, now)
  proof_only(one_post == another_post)
}

proof fn same_who_if_absent(
  one: Camp,
  another: Camp,
  asker: Member,
  seat: Seat,
  now: MonotonicTime,
) {
  require one.differs_only_in_company(another, seat), one.may_sit(asker.name, seat)
  claim one.who(asker, now) == another.who(asker, now)
  claim one.prompt_for(asker.name, now) == another.prompt_for(asker.name, now)

  if one.game is some(a) and another.game is some(b) {
    game.same_awaited_in_answers(a, b, seat, seat_of(asker.name, a))
  }
}
