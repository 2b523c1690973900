// Moves a camp's game on when it's due, and reminds the players who are slow.
part of camp

// Whether `tick` has anything to do.
pub fn Camp.needs_tick(self, now: MonotonicTime) -> Bool {
  claim if @game is some(current) and current.stage is not :over and now >= current.deadline {
    result
  }

  @game is some(current) and (current.is_due(now) or current.is_reminder_due(now))
}

pub fn Camp.tick(edit self, edit post: List<Letter>, now: MonotonicTime) {
  claim not @is_due(now)

  @move_on(edit post, now)
  if edit @game is some(current) and current.is_reminder_due(now) {
    current.mark_reminded()
    for member in @members {
      if seat_of(member.name, current) is some(seat) and current.waits_for(seat) {
        post.push(Letter { to: member.session, text: tale.reminder(current.deadline - now) })
      }
    }
  }
}

// Every change to a camp claims that this is false afterward, so no wait outlasts its reason.
fn Camp.is_due(self, now: MonotonicTime) -> Bool {
  // A camp only waits for a deadline that's ahead, and in a round or at dusk, for someone who's
  // here to reply.
  claim if not result and @game is some(current) {
    current.stage is :over or now < current.deadline
  }

  claim if not result and @game is some(current) and current.stage is :playing(round) {
    any seat in 0..current.names.size { current.presence[seat] == :here and round.waits_for(seat) }
  }

  claim if not result and @game is some(current) and current.stage is :dusk(evening) {
    any seat in 0..current.names.size {
      current.presence[seat] == :here and evening.waits_for(seat)
    }
  }

  @game?.is_due(now) == true
}

// Advances the game until it has something to wait for.
fn Camp.move_on(edit self, edit post: List<Letter>, now: MonotonicTime) {
  claim not @is_due(now)

  // The game only advances when it's due to, and while a phase is open, nothing is sent.
  claim before Game.advance(advanced, at) { advanced.is_due(now) and at == now }
  claim (old self).is_due(now) or (self == old self and post == old post)

  while @is_due(now) {
    edit current = @game else panic("only a game is ever due")
    was_dusk = current.stage is :dusk(_)
    was_answering = current.is_answering()
    too_slow = current.advance(now)
    if was_dusk {
      @announce(edit post, ending.gifts(current.outcomes), is_chatter: false)
    } else if was_answering {
      @reveal_whereabouts(edit post, current.names)
    }

    for member in @members {
      post.extend(@narration(member, too_slow, now)
        .map(text => Letter { to: member.session, text }))
    }
  }
}
