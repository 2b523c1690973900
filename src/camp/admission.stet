// Who gets into a camp, with which word, and what happens when they leave.
part of camp

// Someone who asks to come in. `given_word` is what they typed as their word, if anything, and
// `new_word` is the one that they get if their name is free.
pub data Arrival { session: Session, name: Text, given_word: Text, new_word: Word }

pub type Refusal = wrong_word | camp_full

const replaced_notice = "You have come back on another connection."

// Draws a word that nobody in this camp has.
pub fn Camp.draw_word(self) -> Word {
  claim not @seat_words.has(result) and every member in @members { member.word != result }

  loop {
    drawn = Word.draw()
    if not @seat_words.has(drawn) and @members.all(member => member.word != drawn) { return drawn }
  }
}

// A player gets their place back by giving their name and their word.
pub fn Camp.join(edit self, edit post: List<Letter>, arrival: Arrival, now: MonotonicTime) {
  claim if succeeds { not @is_due(now) }

  @admit(edit post, arrival, now)
  @move_on(edit post, now)
}

fn Camp.admit(edit self, edit post: List<Letter>, arrival: Arrival, now: MonotonicTime) {
  // During a game, nobody gets a seat without its word, and the right word is never called wrong.
  claim if (old self).is_in_game()
      and (old @game) is some(current)
      and seat_of(arrival.name, current) is some(seat) {
    (fails Refusal.wrong_word) == not (old @seat_words)[seat].matches(arrival.given_word)
  }

  // Someone who's still in camp always gets in with their word, even if it's full.
  claim if (old @members).any(each => typed.is_same_name(each.name, arrival.name))
      and (old self).word_of(arrival.name) is some(known)
      and known.matches(arrival.given_word) {
    succeeds
  }

  // A refusal changes nothing, and nobody is told.
  claim if fails { self == old self and post == old post }

  // No arrival changes a reply or a deadline, or stops anyone from being waited for.
  claim @game?.stage == (old @game)?.stage and @game?.deadline == (old @game)?.deadline
  claim if (old @game) is some(before) and @game is some(after) {
    every seat in 0..before.names.size {
      if before.waits_for(seat) { after.waits_for(seat) }
    }
  }

  // An arrival is only shown a new word or the one that they gave, and the others aren't shown it.
  claim before Word.spell(shown) {
    shown == arrival.new_word or shown.matches(arrival.given_word)
  }

  claim every letter in post[old post.size..] {
    letter.to == arrival.session
      or letter.text == replaced_notice
      or letter.text == arrival_notice(arrival.name)
  }

  // If a player comes back during the answers, only their own connections are told, and nobody else
  // can find out.
  claim if (old self).is_in_answers(arrival.name) {
    @is_unchanged_to_others(old self, arrival.name) and every letter in post[old post.size..] {
      letter.to == arrival.session or any member in old @members {
        letter.to == member.session and typed.is_same_name(member.name, arrival.name)
      }
    }
  }

  Arrival { session, name, .. } = arrival
  member = Member { session, name, word: @word_for(arrival) }
  has_seat = @presence_of(name) is not none

  // A connection can die unnoticed, so a new one takes its place, without the player ever leaving.
  if @find_member(name) is some(at) {
    post.push(Letter { to: @members.remove(at).session, text: replaced_notice, is_last: true })
  } else if @members.size + (if has_seat { 0 } else { @kept_seat_count() }) >= max_players {
    fail Refusal.camp_full
  }

  @note_arrival(edit post, member)
  @members.push(member)
  @set_presence(name, :here)
  post.push(Letter {
    to: session,
    text: "\n{member.word_notice()}\n\n{@bearings(name, has_seat, now)}",
  })
}

// Tells someone who has just come in who's here, and what to do next.
fn Camp.bearings(self, name: Str, has_seat: Bool, now: MonotonicTime) -> Text {
  advice: Text = if not @is_in_game() {
    "Type to talk, /start when everyone is here, or /help."
  } else if has_seat {
    @welcome_back(name, now)
  } else {
    "They are already at work. You can watch, and play in the next game.{@prompt_for(name, now) else ""}"
  }

  "{@roll_call(name)}\n{advice}"
}

// The word that an arrival is to have. Fails if their name is someone else's.
fn Camp.word_for(self, arrival: Arrival) -> Word {
  known = @word_of(arrival.name) else return arrival.new_word
  if known.matches(arrival.given_word) { return known }
  if @is_in_game() or @presence_of(arrival.name) != :astray { fail Refusal.wrong_word }
  arrival.new_word
}

// The word of whoever has this name, if they hold a seat or are in camp.
fn Camp.word_of(self, name: Str) -> Word? {
  if @is_in_game() and @game is some(current) and seat_of(name, current) is some(seat) {
    return @seat_words[seat]
  }

  @members[try @find_member(name)].word
}

fn Member.word_notice(self) -> Text {
  "Your word: {@word.spell()}\nKeep it to yourself. If you are cut off, it gets you back in."
}

// The seats of players who were cut off are kept until the game is over.
fn Camp.kept_seat_count(self) -> Size {
  if @is_in_game() and @game is some(current) {
    current.presence.count(each => each == :gone)
  } else {
    0
  }
}

pub fn Camp.leave(edit self, edit post: List<Letter>, session: Session, now: MonotonicTime) {
  claim if (old @members).any(member => member.session == session) { not @is_due(now) }
  claim if (old @members).any(member => member.session == session) { Camp.dismiss called }

  at = @members.find_where(member => member.session == session) else return
  @dismiss(edit post, at)
  @move_on(edit post, now)
}

fn Camp.dismiss(edit self, edit post: List<Letter>, at: Size) {
  // A player who has dropped is no longer waited for.
  claim if @game is some(current) and seat_of((old @members)[at].name, current) is some(seat) {
    not current.waits_for(seat)
  }

  // If a player leaves during the answers, nobody is told, or can find out.
  claim if (old self).is_in_answers((old @members)[at].name) {
    post == old post and @is_unchanged_to_others(old self, (old @members)[at].name)
  }

  member = @members.remove(at)
  @set_presence(member.name, :gone)
  @note_departure(edit post, member.name)
}

// Whether this is the name of a player, and their round's answers are being written.
spec fn Camp.is_in_answers(self, name: Str) -> Bool {
  @game is some(current)
    and current.stage is :playing(round)
    and round.phase == :answering
    and seat_of(name, current) is not none
}

// `absence_betrays_nothing` shows that no line of another member's can tell two such camps apart.
spec fn Camp.is_unchanged_to_others(self, before: Camp, name: Str) -> Bool {
  @game is some(current) and every seat: Seat {
    seat_of(name, current) == seat or @differs_only_in_company(before, seat)
  }
}
