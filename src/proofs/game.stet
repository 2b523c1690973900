// Lemmas about two games that look alike to a player.
part of game

// Whether two games differ in who has yet to call, or to hand over a piece. That's no secret.
pub spec fn Game.openly_differs(self, other: Game) -> Bool {
  @stage is :playing(current)
    and current.phase != :answering
    and any seat in 0..@names.size { @waits_for(seat) != other.waits_for(seat) }
}

// Nothing else that's hidden from a player makes a difference to whom they're told of.
pub proof fn same_awaited(one: Game, another: Game, seat: Seat, asker: Seat?) {
  require one.looks_like(another, seat), (asker else seat) == seat
  require not one.openly_differs(another)
  claim one.awaited(asker) == another.awaited(asker)

  if one.stage is :playing(a) and another.stage is :playing(b) { round.same_prompt(a, b, seat) }
  filter_same(
    one.seats(),
    each => one.waits_for(each) and (each == asker or not one.hides_replies()),
    each => another.waits_for(each) and (each == asker or not another.hides_replies()),
  )
}

// Nor, during the answers, does who else is present.
pub proof fn same_awaited_in_answers(one: Game, another: Game, seat: Seat, asker: Seat?) {
  require one.is_answering(), one.stage == another.stage, one.names == another.names
  require one.presence.get(seat) == another.presence.get(seat), (asker else seat) == seat
  claim one.awaited(asker) == another.awaited(asker)

  filter_same(
    one.seats(),
    each => one.waits_for(each) and (each == asker or not one.hides_replies()),
    each => another.waits_for(each) and (each == asker or not another.hides_replies()),
  )
}
