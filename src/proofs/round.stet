// Lemmas about two rounds that look alike to a player.
part of round

pub proof fn same_prompt(one: Round, another: Round, seat: Seat) {
  require one.looks_like(another, seat)
  claim one.task(seat) == another.task(seat)
  claim one.prompt(seat) == another.prompt(seat)
  claim one.waits_for(seat) == another.waits_for(seat)
}

pub fn Round.after_reply(self, seat: Seat, line: Str) -> Round {
  var after = self
  _ = after.reply(seat, line)
  after
}

pub proof fn alike_after_reply(one: Round, another: Round, seat: Seat, line: Str) {
  require one.looks_like(another, seat)
  claim one.after_reply(seat, line).looks_like(another.after_reply(seat, line), seat)

  same_prompt(one, another, seat)
}
