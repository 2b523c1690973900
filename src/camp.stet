// A camp is one group of friends, and the game that they're playing. Its methods never wait, and
// add what they have to say to `post`.
part proofs/camp

import ./dusk { Choice }
import ./ending
import ./errand { Seat }
import ./game { Game, Presence, Timing, max_players }
import ./post { Letter, Session }
import ./reckoning
import ./round { min_players }
import ./stake
import ./tale
import ./typed
import ./word { Word }

const commands = """
  /start  begin, once three or more are in camp
  /who    see who is in camp, who we are waiting for, and for how long
          (during the answers and at dusk, it won't say who else has replied)
  /help   see the rules, your word, and what you were last asked
  /give   at dusk, give back pieces that you took, as in /give 1 3
  /keep   at dusk, keep everything
  /quit   leave
  """

data Member { session: Session, name: Text, word: Word }

// Someone who asks to come in. `given_word` is what they typed as their word, if anything, and
// `new_word` is the one that they get if their name is free.
pub data Arrival { session: Session, name: Text, given_word: Text, new_word: Word }

pub type Camp {
  timing: Timing,
  members: List<Member> = [],
  // The members' names, as far as the camp has been told. During the answers, it isn't told of its
  // players' comings and goings.
  roll: List<Text> = [],
  // A game is kept after it's over, until the next one starts, since it knows who is astray.
  game: Game? = none,
  // The words of that game's players, by seat, which are kept while they're cut off.
  seat_words: List<Word> = [],
}
  claim @members.size <= max_players
  claim if @game is some(current) { @seat_words.size == current.names.size }
  claim every method {
    if (old self).is_in_game() { @seat_words == old @seat_words }
  }

pub type Refusal = wrong_word | camp_full

pub fn Camp.new(timing: Timing) -> Camp { Camp { timing } }

pub fn Camp.is_empty(self) -> Bool { @members.is_empty() }

pub fn Camp.sessions(self) -> List<Session> { @members.map(member => member.session) }

pub fn Camp.is_in_game(self) -> Bool { @game is some(current) and current.stage is not :over }

fn Camp.is_dusk(self) -> Bool { @game?.stage is some(:dusk(_)) }

// An empty camp is still needed during a game, since its players may all come back.
pub fn Camp.is_deserted(self) -> Bool { @is_empty() and not @is_in_game() }

// Whether this member is the only one in camp, and has a seat in its game.
pub fn Camp.is_last_player(self, session: Session) -> Bool {
  @members is [last] and last.session == session and @presence_of(last.name) is not none
}

// Draws a word that nobody in this camp has.
pub fn Camp.draw_word(self) -> Word {
  claim not @seat_words.has(result) and every member in @members { member.word != result }

  loop {
    drawn = Word.draw()
    if not @seat_words.has(drawn) and @members.all(member => member.word != drawn) { return drawn }
  }
}

// A player gets their place back by giving their name and their word.
pub fn Camp.join(edit self, edit post: List<Letter>, arrival: Arrival, now: MonotonicTime) {
  claim if succeeds { not @is_due(now) }

  @admit(edit post, arrival, now)
  @move_on(edit post, now)
}

fn Camp.admit(edit self, edit post: List<Letter>, arrival: Arrival, now: MonotonicTime) {
  // During a game, nobody gets a seat without its word, and the right word is never called wrong.
  claim if (old self).is_in_game()
      and (old @game) is some(current)
      and seat_of(arrival.name, current) is some(seat) {
    (fails Refusal.wrong_word) == not (old @seat_words)[seat].matches(arrival.given_word)
  }

  // Someone who's still in camp always gets in with their word, even if it's full.
  claim if (old @members).any(each => typed.is_same_name(each.name, arrival.name))
      and (old self).word_of(arrival.name) is some(known)
      and known.matches(arrival.given_word) {
    succeeds
  }

  // A refusal changes nothing, and nobody is told.
  claim if fails { self == old self and post == old post }

  // No arrival changes a reply or a deadline, or stops anyone from being waited for.
  claim @game?.stage == (old @game)?.stage and @game?.deadline == (old @game)?.deadline
  claim if (old @game) is some(before) and @game is some(after) {
    every seat in 0..before.names.size {
      if before.waits_for(seat) { after.waits_for(seat) }
    }
  }

  // An arrival is only shown a new word or the one that they gave, and the others aren't shown it.
  claim before Word.spell(shown) {
    shown == arrival.new_word or shown.matches(arrival.given_word)
  }

  claim every letter in post[old post.size..] {
    letter.to == arrival.session
      or letter.text == replaced_notice
      or letter.text == arrival_notice(arrival.name)
  }

  // If a player comes back during the answers, only their own connections are told, and nobody else
  // can find out.
  claim if (old self).is_in_answers(arrival.name) {
    @is_unchanged_to_others(old self, arrival.name) and every letter in post[old post.size..] {
      letter.to == arrival.session or any member in old @members {
        letter.to == member.session and typed.is_same_name(member.name, arrival.name)
      }
    }
  }

  Arrival { session, name, .. } = arrival
  member = Member { session, name, word: @word_for(arrival) }
  has_seat = @presence_of(name) is not none

  // A connection can die unnoticed, so a new one takes its place, without the player ever leaving.
  if @members.find_where(each => typed.is_same_name(each.name, name)) is some(at) {
    post.push(Letter { to: @members.remove(at).session, text: replaced_notice, is_last: true })
  } else if @members.size + (if has_seat { 0 } else { @kept_seat_count() }) >= max_players {
    fail Refusal.camp_full
  }

  if not @hides_whereabouts(name) {
    @announce(edit post, arrival_notice(name), is_chatter: true)
    @roll.retain(listed => not typed.is_same_name(listed, name))
    @roll.push(name)
  }

  @members.push(member)
  @set_presence(name, :here)
  advice: Text = if not @is_in_game() {
    "Type to talk, /start when everyone is here, or /help."
  } else if has_seat {
    @welcome_back(name, now)
  } else {
    "They are already at work. You can watch, and play in the next game.{@prompt_for(name, now) else ""}"
  }

  post.push(Letter {
    to: session,
    text: "\n{member.word_notice()}\n\n{@roll_call(name)}\n{advice}",
  })
}

const replaced_notice = "You have come back on another connection."

fn arrival_notice(name: Str) -> Text { "{name} comes in out of the wind." }

// The word that an arrival is to have. Fails if their name is someone else's.
fn Camp.word_for(self, arrival: Arrival) -> Word {
  known = @word_of(arrival.name) else return arrival.new_word
  if known.matches(arrival.given_word) { return known }
  if @is_in_game() or @presence_of(arrival.name) != :astray { fail Refusal.wrong_word }
  arrival.new_word
}

// The word of whoever has this name, if they hold a seat or are in camp.
fn Camp.word_of(self, name: Str) -> Word? {
  if @is_in_game() and @game is some(current) and seat_of(name, current) is some(seat) {
    return @seat_words[seat]
  }

  @members.first_where(member => typed.is_same_name(member.name, name))?.word
}

fn Member.word_notice(self) -> Text {
  "Your word: {@word.spell()}\nKeep it to yourself. If you are cut off, it gets you back in."
}

// The seats of players who were cut off are kept until the game is over.
fn Camp.kept_seat_count(self) -> Size {
  if @is_in_game() and @game is some(current) {
    current.presence.count(each => each == :gone)
  } else {
    0
  }
}

pub fn Camp.leave(edit self, edit post: List<Letter>, session: Session, now: MonotonicTime) {
  claim if (old @members).any(member => member.session == session) { not @is_due(now) }
  claim if (old @members).any(member => member.session == session) { Camp.dismiss called }

  at = @members.find_where(member => member.session == session) else return
  @dismiss(edit post, at)
  @move_on(edit post, now)
}

fn Camp.dismiss(edit self, edit post: List<Letter>, at: Size) {
  // A player who has dropped is no longer waited for.
  claim if @game is some(current) and seat_of((old @members)[at].name, current) is some(seat) {
    not current.waits_for(seat)
  }

  // If a player leaves during the answers, nobody is told, or can find out.
  claim if (old self).is_in_answers((old @members)[at].name) {
    post == old post and @is_unchanged_to_others(old self, (old @members)[at].name)
  }

  member = @members.remove(at)
  @set_presence(member.name, :gone)
  if not @hides_whereabouts(member.name) {
    @announce(edit post, departure_notice(member.name), is_chatter: true)
    @roll.retain(listed => not typed.is_same_name(listed, member.name))
  }
}

fn departure_notice(name: Str) -> Text { "{name} is gone into the dust." }

// When a friend left, or came back, says how long they had to type, and so which answer is theirs.
fn Camp.hides_whereabouts(self, name: Str) -> Bool {
  @game is some(current) and current.is_answering() and seat_of(name, current) is not none
}

// Once the answers have ended, tells the camp which players have gone or come since they began.
fn Camp.update_roll(edit self, edit post: List<Letter>, players: [Text]) {
  for player in players {
    listed = @roll.first_where(name => typed.is_same_name(name, player))
    match (listed, @members.first_where(member => typed.is_same_name(member.name, player))) {
      (some(name), none) => @announce(edit post, departure_notice(name), is_chatter: true)
      (none, some(member)) => @tell_others(edit post, member, arrival_notice(member.name))
      else => {}
    }
  }

  @roll = @members.map(member => member.name)
}

// Acts on a cleaned line from a member.
pub fn Camp.hear(
  edit self,
  edit post: List<Letter>,
  session: Session,
  line: Str,
  now: MonotonicTime,
) {
  claim if (old @members).any(member => member.session == session) { not @is_due(now) }

  // Unless the game was already due to move on, /who changes no reply or deadline, and nobody else
  // is sent anything.
  claim if is_who(line) and not (old self).is_due(now) {
    @game?.stage == (old @game)?.stage
      and @game?.deadline == (old @game)?.deadline
      and every letter in post[old post.size..] { letter.to == session }
  }

  speaker = @members.first_where(member => member.session == session) else return
  @respond(edit post, speaker, line, now)
  @move_on(edit post, now)
}

fn Camp.respond(
  edit self,
  edit post: List<Letter>,
  speaker: Member,
  line: Str,
  now: MonotonicTime,
) {
  // From the start of a game until dusk or nightfall, nobody but the speaker is sent anything.
  claim if (old @game)?.stage is some(:opening | :playing(_) | :resting | :searching) {
    post.size == old post.size + 1
      and post[..old post.size] == old post
      and post[old post.size].to == speaker.session
  }

  // At dusk, the others are only sent talk, and never anything for a command or a slip.
  claim if (old self).is_dusk() {
    every letter in post[old post.size..] {
      letter.to == speaker.session
        or (letter.text == said(speaker.name, line)
          and not is_command(line)
          and not dusk.is_slip(line))
    }
  }

  // In a round, a command changes nothing, and any other line is left to `play`.
  claim if (old @game)?.stage is some(:playing(_)) {
    if is_command(line) {
      self == old self
    } else {
      (self, post[old post.size].text) == (old self).after_play(speaker, line, now)
    }
  }

  // Whenever it's asked, /who gets one letter, and changes no reply or deadline.
  claim if is_who(line) {
    post == old post + [Letter { to: speaker.session, text: @who(speaker, now) }]
      and @game?.stage == (old @game)?.stage
      and @game?.deadline == (old @game)?.deadline
      and (self == old self or (old @game)?.is_ending() == true)
  }

  // A choice is left to `choose`, and only ever counts as its own speaker's.
  claim if (old self).is_dusk() and dusk.read_choice(line) is some(choice) {
    post.size == old post.size + 1
      and (self, post[old post.size].text) == (old self).after_choice(speaker, choice)
  }

  claim before Game.choose(current, seat, choice) {
    seat_of(speaker.name, current) == seat and dusk.read_choice(line) == choice
  }

  // The only word that a line can bring is the speaker's, and then nobody else is sent anything.
  claim before Word.spell(shown) { shown == speaker.word }
  claim if Word.spell called {
    post.size == old post.size + 1 and post[old post.size].to == speaker.session
  }

  // Once night falls, a line can't be a late reply, so any line finds a player again.
  if @game?.is_ending() == true { @set_presence(speaker.name, :here) }

  response: Text? = match line.lower_ascii() {
    "/start" => @start(edit post, speaker, now)
    "/who" => @who(speaker, now)
    "/help" => @help(speaker, now)
    _ if dusk.read_choice(line) is some(choice) => @choose(speaker, choice)
    _ if line.starts_with("/") => "The commands are /start, /who, /help, /give, /keep and /quit."
    _ if @is_dusk() and @presence_of(speaker.name) != :astray => @plead(edit post, speaker, line)
    _ if @game?.is_ending() == false => @play(speaker, line, now)
    else => {
      @chat(edit post, speaker, line)
      none
    }
  }

  if response is some(text) { post.push(Letter { to: speaker.session, text }) }
}

fn Camp.who(self, member: Member, now: MonotonicTime) -> Text {
  // The wait is told of just during a game, and the camp is due to move on by the time that's
  // given.
  claim (tale.waiting called) == @is_in_game()
  claim before tale.waiting(named, time_left) {
    @game is some(current)
      and named == current.awaited(seat_of(member.name, current)).map(seat => current.names[seat])
      and now + time_left == max(now, current.deadline)
      and @is_due(now + time_left)
  }

  if @is_in_game() and @game is some(current) {
    awaited = current.awaited(seat_of(member.name, current)).map(seat => current.names[seat])

    // A line can come after the deadline, and before the tick that would have noticed it.
    "{@roll_call(member.name)}\n{tale.waiting(awaited, max(current.deadline - now, 0s))}"
  } else {
    @roll_call(member.name)
  }
}

fn Camp.help(self, member: Member, now: MonotonicTime) -> Text {
  "\n{tale.rules}\n\n{member.word_notice()}\n\n{commands}{@prompt_for(member.name, now) else ""}"
}

// Returns the reason if a game can't start.
fn Camp.start(edit self, edit post: List<Letter>, speaker: Member, now: MonotonicTime) -> Text? {
  if @is_in_game() { return "A game is already under way." }
  if @members.size < min_players {
    return "It takes three to bring down a ger. {@roll_call(speaker.name)}"
  }

  strays = @members.filter(member => @presence_of(member.name) == :astray)
  @game = Game(@members.map(member => member.name), @timing, now)
  @seat_words = @members.map(member => member.word)
  @announce(edit post, tale.opening)
  for member in strays {
    @set_presence(member.name, :astray)
    post.push(Letter { to: member.session, text: tale.strayed(is_just_now: false) })
  }

  none
}

// Returns what the speaker is told. Nobody else hears even that they've chosen.
fn Camp.choose(edit self, speaker: Member, choice: Choice) -> Text {
  if not @is_dusk() { return "/give and /keep are only for dusk." }
  edit current = @game else panic("only a game has a dusk")
  seat =
    seat_of(speaker.name, current) else return "You are only watching, and have no choice to make."
  if not current.choose(seat, choice) {
    return "That changes nothing. Type /give with only the numbers of pieces that you took, or /keep alone."
  }

  :dusk(evening) = current.stage else panic("a choice doesn't end dusk")
  tale.chosen(evening.hand(seat), evening.pieces)
}

// Passes on talk at dusk. Returns a reminder instead if the line was probably meant as a choice.
fn Camp.plead(self, edit post: List<Letter>, speaker: Member, line: Str) -> Text? {
  if dusk.is_slip(line) { return "Nobody heard that. {tale.dusk_commands}" }
  @chat(edit post, speaker, line)
  none
}

fn Camp.chat(self, edit post: List<Letter>, speaker: Member, line: Str) {
  claim post
    == old post
      + @members.filter(member => not line.is_empty() and member != speaker).map(member => Letter {
        to: member.session,
        text: said(speaker.name, line),
        is_chatter: true,
      })

  if not line.is_empty() { @tell_others(edit post, speaker, said(speaker.name, line)) }
}

fn Camp.tell_others(self, edit post: List<Letter>, subject: Member, text: Str) {
  claim post
    == old post + @members
      .filter(member => member != subject)
      .map(member => Letter { to: member.session, text, is_chatter: true })

  for member in @members {
    if member != subject {
      post.push(Letter { to: member.session, text, is_chatter: true })
    }
  }
}

fn said(name: Str, line: Str) -> Text { "  <{name}> {line}" }

// Returns what the speaker is told. Nobody else hears anything, since a friend who could talk
// could say which answer is theirs, and even "Bat has answered" would be a clue.
fn Camp.play(edit self, speaker: Member, line: Str, now: MonotonicTime) -> Text {
  too_loud = "The wind is too loud for talk."
  edit current = @game else panic("only called during a game")
  seat = seat_of(speaker.name, current) else return too_loud

  // The line that finds a player again may be a late reply to an earlier prompt, so it's dropped.
  if current.presence[seat] == :astray {
    current.set_presence(seat, :here)
    return @welcome_back(speaker.name, now)
  }

  if not current.waits_for(seat) { return too_loud }
  _ = current.reply(seat, line)  // If the line wasn't a reply, the same prompt is shown again.
  @prompt_for(speaker.name, now) else "You wait in the dust."
}

// Whether `tick` has anything to do.
pub fn Camp.needs_tick(self, now: MonotonicTime) -> Bool {
  claim if @game is some(current) and current.stage is not :over and now >= current.deadline {
    result
  }

  @game is some(current) and (current.is_due(now) or current.is_reminder_due(now))
}

pub fn Camp.tick(edit self, edit post: List<Letter>, now: MonotonicTime) {
  claim not @is_due(now)

  @move_on(edit post, now)
  if edit @game is some(current) and current.is_reminder_due(now) {
    current.mark_reminded()
    for member in @members {
      if seat_of(member.name, current) is some(seat) and current.waits_for(seat) {
        post.push(Letter { to: member.session, text: tale.reminder(current.deadline - now) })
      }
    }
  }
}

// Every change to a camp claims that this is false afterward, so no wait outlasts its reason.
fn Camp.is_due(self, now: MonotonicTime) -> Bool {
  // A camp only waits for a deadline that's ahead, and in a round or at dusk, for someone who's
  // here to reply.
  claim if not result and @game is some(current) {
    current.stage is :over or now < current.deadline
  }

  claim if not result and @game is some(current) and current.stage is :playing(round) {
    any seat in 0..current.names.size { current.presence[seat] == :here and round.waits_for(seat) }
  }

  claim if not result and @game is some(current) and current.stage is :dusk(evening) {
    any seat in 0..current.names.size {
      current.presence[seat] == :here and evening.waits_for(seat)
    }
  }

  @game?.is_due(now) == true
}

// Advances the game until it has something to wait for.
fn Camp.move_on(edit self, edit post: List<Letter>, now: MonotonicTime) {
  claim not @is_due(now)

  // The game only advances when it's due to, and while a phase is open, nothing is sent.
  claim before Game.advance(advanced, at) { advanced.is_due(now) and at == now }
  claim (old self).is_due(now) or (self == old self and post == old post)

  while @is_due(now) {
    edit current = @game else panic("only a game is ever due")
    was_dusk = current.stage is :dusk(_)
    was_answering = current.is_answering()
    too_slow = current.advance(now)
    if was_dusk {
      @announce(edit post, ending.gifts(current.outcomes))
    } else if was_answering {
      @update_roll(edit post, current.names)
    }

    for member in @members {
      post.extend(@narration(member, too_slow, now)
        .map(text => Letter { to: member.session, text }))
    }
  }
}

// What a member is told as the game enters its present stage.
fn Camp.narration(self, member: Member, too_slow: [Seat], now: MonotonicTime) -> List<Text> {
  // Until morning, the only score that's worked out for a member is their own.
  claim before reckoning.score(scored, _) {
    @game is some(current) and (current.stage is :over or seat_of(member.name, current) == scored)
  }

  // The night and the scores are told from all of this game's outcomes, and from nothing else.
  claim before ending.shelter(outcomes) { @game?.outcomes == outcomes }
  claim before ending.fate(outcomes) { @game?.outcomes == outcomes }
  claim before ending.other_tent(outcomes, _) { @game?.outcomes == outcomes }
  claim before ending.morning(outcomes, _) { @game?.outcomes == outcomes }
  claim before reckoning.score(_, outcomes) { @game?.outcomes == outcomes }

  current = @game else return []
  seat = seat_of(member.name, current)
  var passages = List<Text>()
  match current.stage {
    :opening => {}
    :playing(round) => {
      if round.phase == :calling { passages.push(tale.round_heading(round.pieces[0].layer)) }
      if @prompt_for(member.name, now) is some(prompt) {
        passages.push(prompt)
      } else if round.phase == :choosing and seat is some(own) and current.presence[own] == :here {
        passages.push("\nYou listen, but no pair of voices comes for you.")
      }
    }
    :resting => {
      latest = current.outcomes.last_items(current.names.size)
      passages.push(tale.results(latest, current.names))
      layer = latest[0].piece.layer
      if stake.vital_layers.has(layer) { passages.push(tale.progress(stake.tally(layer, latest))) }
      if seat is some(own) {
        points = reckoning.score(own, current.outcomes).points()
        passages.push("\nYou have {points.with_noun("point", "points")}. Nobody else is told.")
      }
    }
    :searching => passages.push(tale.searching(current.deadline - now))
    :dusk(_) => passages.push(@prompt_for(member.name, now) else panic("dusk is shown to everyone"))
    :sheltering => {
      passages.push(ending.shelter(current.outcomes))
      passages.push(ending.fate(current.outcomes))
    }
    :listening => passages.push(ending.other_tent(current.outcomes, current.names))
    :over => {
      passages.push(ending.morning(current.outcomes, current.names))
      passages.push("Type to talk, or /start to play again.")
    }
  }

  if seat is some(own)
      and current.presence[own] == :astray
      and (too_slow.has(own) or not current.is_ending()) {
    passages.push(tale.strayed(is_just_now: too_slow.has(own)))
  }

  passages
}

// At dusk there's something to show everyone, even if they're astray, watching or have chosen.
fn Camp.prompt_for(self, name: Str, now: MonotonicTime) -> Text? {
  current = try @game
  seat = seat_of(name, current)
  time_left = current.deadline - now
  if current.stage is :dusk(evening) {
    private = match seat {
      some(own) => tale.ask_to_give(evening.hand(own), evening.pieces, time_left)
      none => tale.watch_dusk(time_left)
    }

    return "{tale.shortfall(evening.short_layers, evening.pieces)}\n{private}"
  }

  tale.ask(try current.prompt(try seat), current.names, time_left)
}

fn Camp.welcome_back(self, name: Str, now: MonotonicTime) -> Text {
  "You find the others again.\n{@prompt_for(name, now) else "Wait for your turn."}"
}

fn Camp.presence_of(self, name: Str) -> Presence? {
  current = try @game
  current.presence[try seat_of(name, current)]
}

fn Camp.set_presence(edit self, name: Str, presence: Presence) {
  if edit @game is some(current) and seat_of(name, current) is some(seat) {
    current.set_presence(seat, presence)
  }
}

// Whether this is the name of a player, and their round's answers are being written.
spec fn Camp.is_in_answers(self, name: Str) -> Bool {
  @game is some(current)
    and current.stage is :playing(round)
    and round.phase == :answering
    and seat_of(name, current) is not none
}

// `absence_betrays_nothing` shows that no line of another member's can tell two such camps apart.
spec fn Camp.is_unchanged_to_others(self, before: Camp, name: Str) -> Bool {
  @game is some(current) and every seat: Seat {
    seat_of(name, current) == seat or @differs_only_in_company(before, seat)
  }
}

// A member who came after the game began has no seat.
fn seat_of(name: Str, current: Game) -> Seat? {
  current.names.find_where(seated => typed.is_same_name(seated, name))
}

// A player who came back during the answers may not be on the roll, but knows that they're here.
fn Camp.roll_call(self, asker: Str) -> Text {
  is_listed = @roll.any(name => typed.is_same_name(name, asker))
  "In camp: {@roll.join(", ")}{if is_listed { "" } else { ", {asker}" }}."
}

fn Camp.announce(self, edit post: List<Letter>, text: Str, is_chatter: Bool = false) {
  claim post == old post + @members.map(member => Letter { to: member.session, text, is_chatter })

  for member in @members { post.push(Letter { to: member.session, text, is_chatter }) }
}
