// What a member's line does, as a command, as talk or as a reply.
part of camp

const commands = """
  /start  begin, once three or more are in camp
  /who    see who is in camp, who we are waiting for, and for how long
          (during the answers and at dusk, it won't say who else has replied)
  /help   see the rules, your word, and what you were last asked
  /give   at dusk, give back pieces that you took, as in /give 1 3
  /keep   at dusk, keep everything
  /quit   leave
  """

// Acts on a cleaned line from a member.
pub fn Camp.hear(
  edit self,
  edit post: List<Letter>,
  session: Session,
  line: Str,
  now: MonotonicTime,
) {
  claim if (old @members).any(member => member.session == session) { not @is_due(now) }

  // Unless the game was already due to move on, /who changes no reply or deadline, and nobody else
  // is sent anything.
  claim if is_who(line) and not (old self).is_due(now) {
    @game?.stage == (old @game)?.stage
      and @game?.deadline == (old @game)?.deadline
      and every letter in post[old post.size..] { letter.to == session }
  }

  speaker = @members.first_where(member => member.session == session) else return
  @respond(edit post, speaker, line, now)
  @move_on(edit post, now)
}

fn Camp.respond(
  edit self,
  edit post: List<Letter>,
  speaker: Member,
  line: Str,
  now: MonotonicTime,
) {
  // From the start of a game until dusk or nightfall, nobody but the speaker is sent anything.
  claim if (old @game)?.stage is some(:opening | :playing(_) | :resting | :searching) {
    post.size == old post.size + 1
      and post[..old post.size] == old post
      and post[old post.size].to == speaker.session
  }

  // At dusk, the others are only sent talk, and never anything for a command or a slip.
  claim if (old self).is_dusk() {
    every letter in post[old post.size..] {
      letter.to == speaker.session
        or (letter.text == said(speaker.name, line)
          and not is_command(line)
          and not dusk.is_slip(line))
    }
  }

  // In a round, a command changes nothing, and any other line is left to `play`.
  claim if (old @game)?.stage is some(:playing(_)) {
    if is_command(line) {
      self == old self
    } else {
      (self, post[old post.size].text) == (old self).after_play(speaker, line, now)
    }
  }

  // Whenever it's asked, /who gets one letter, and changes no reply or deadline.
  claim if is_who(line) {
    post == old post + [Letter { to: speaker.session, text: @who(speaker, now) }]
      and @game?.stage == (old @game)?.stage
      and @game?.deadline == (old @game)?.deadline
      and (self == old self or (old @game)?.is_ending() == true)
  }

  // A choice is left to `choose`, and only ever counts as its own speaker's.
  claim if (old self).is_dusk() and dusk.read_choice(line) is some(choice) {
    post.size == old post.size + 1
      and (self, post[old post.size].text) == (old self).after_choice(speaker, choice)
  }

  claim before Game.choose(current, seat, choice) {
    seat_of(speaker.name, current) == seat and dusk.read_choice(line) == choice
  }

  // The only word that a line can bring is the speaker's, and then nobody else is sent anything.
  claim before Word.spell(shown) { shown == speaker.word }
  claim if Word.spell called {
    post.size == old post.size + 1 and post[old post.size].to == speaker.session
  }

  // Once night falls, a line can't be a late reply, so any line finds a player again.
  if @game?.is_ending() == true { @set_presence(speaker.name, :here) }

  response = if line.starts_with("/") {
    @run_command(edit post, speaker, line, now)
  } else {
    @take_plain_line(edit post, speaker, line, now)
  }

  if response is some(text) { post.push(Letter { to: speaker.session, text }) }
}

// Returns what the speaker alone is told. A connection deals with /quit itself.
fn Camp.run_command(
  edit self,
  edit post: List<Letter>,
  speaker: Member,
  line: Str,
  now: MonotonicTime,
) -> Text? {
  match line.lower_ascii() {
    "/start" => @start(edit post, speaker, now)
    "/who" => @who(speaker, now)
    "/help" => @help(speaker, now)
    _ if dusk.read_choice(line) is some(choice) => @choose(speaker, choice)
    else => "The commands are /start, /who, /help, /give, /keep and /quit."
  }
}

// Returns the reason if a game can't start.
fn Camp.start(edit self, edit post: List<Letter>, speaker: Member, now: MonotonicTime) -> Text? {
  if @is_in_game() { return "A game is already under way." }
  if @members.size < min_players {
    return "It takes three to bring down a ger. {@roll_call(speaker.name)}"
  }

  strays = @members.filter(member => @presence_of(member.name) == :astray)
  @game = Game(@members.map(member => member.name), @timing, now)
  @seat_words = @members.map(member => member.word)
  @announce(edit post, tale.opening, is_chatter: false)
  for member in strays {
    @set_presence(member.name, :astray)
    post.push(Letter { to: member.session, text: tale.strayed(is_just_now: false) })
  }

  none
}

fn Camp.who(self, member: Member, now: MonotonicTime) -> Text {
  // The wait is told of just during a game, and the camp is due to move on by the time that's
  // given.
  claim (tale.waiting called) == @is_in_game()
  claim before tale.waiting(named, time_left) {
    @game is some(current)
      and named == current.awaited(seat_of(member.name, current)).map(seat => current.names[seat])
      and now + time_left == max(now, current.deadline)
      and @is_due(now + time_left)
  }

  if @is_in_game() and @game is some(current) {
    awaited = current.awaited(seat_of(member.name, current)).map(seat => current.names[seat])

    // A line can come after the deadline, and before the tick that would have noticed it.
    "{@roll_call(member.name)}\n{tale.waiting(awaited, max(current.deadline - now, 0s))}"
  } else {
    @roll_call(member.name)
  }
}

fn Camp.help(self, member: Member, now: MonotonicTime) -> Text {
  "\n{tale.rules}\n\n{member.word_notice()}\n\n{commands}{@prompt_for(member.name, now) else ""}"
}

// Returns what the speaker is told. Nobody else hears even that they've chosen.
fn Camp.choose(edit self, speaker: Member, choice: Choice) -> Text {
  if not @is_dusk() { return "/give and /keep are only for dusk." }
  edit current = @game else panic("only a game has a dusk")
  seat =
    seat_of(speaker.name, current) else return "You are only watching, and have no choice to make."
  if not current.choose(seat, choice) {
    return "That changes nothing. Type /give with only the numbers of pieces that you took, or /keep alone."
  }

  :dusk(evening) = current.stage else panic("a choice doesn't end dusk")
  tale.chosen(evening.hand(seat), evening.pieces)
}

// Acts on a line that isn't a command, and returns what the speaker alone is told.
fn Camp.take_plain_line(
  edit self,
  edit post: List<Letter>,
  speaker: Member,
  line: Str,
  now: MonotonicTime,
) -> Text? {
  match @game?.stage {
    some(:opening | :playing(_) | :resting | :searching) => @play(speaker, line, now)
    some(:dusk(_)) => if @presence_of(speaker.name) == :astray {
      @bring_back(speaker, now)
    } else {
      @plead(edit post, speaker, line)
    }
    none | some(:sheltering | :listening | :over) => {
      @chat(edit post, speaker, line)
      none
    }
  }
}

// Returns what the speaker is told. Nobody else hears anything, since a friend who could talk
// could say which answer is theirs, and even "Bat has answered" would be a clue.
fn Camp.play(edit self, speaker: Member, line: Str, now: MonotonicTime) -> Text {
  too_loud = "The wind is too loud for talk."
  edit current = @game else panic("only called during a game")
  seat = seat_of(speaker.name, current) else return too_loud
  if current.presence[seat] == :astray { return @bring_back(speaker, now) }
  if not current.waits_for(seat) { return too_loud }
  _ = current.reply(seat, line)  // If the line wasn't a reply, the same prompt is shown again.
  @prompt_for(speaker.name, now) else "You wait in the dust."
}

// The line that finds an astray player may be a late reply to an earlier prompt, so it's dropped.
fn Camp.bring_back(edit self, stray: Member, now: MonotonicTime) -> Text {
  @set_presence(stray.name, :here)
  @welcome_back(stray.name, now)
}

// Passes on talk at dusk. Returns a reminder instead if the line was probably meant as a choice.
fn Camp.plead(self, edit post: List<Letter>, speaker: Member, line: Str) -> Text? {
  if dusk.is_slip(line) { return "Nobody heard that. {tale.dusk_commands}" }
  @chat(edit post, speaker, line)
  none
}

fn Camp.chat(self, edit post: List<Letter>, speaker: Member, line: Str) {
  claim post
    == old post
      + @members
        .filter(member => not line.is_empty() and member.session != speaker.session)
        .map(member => Letter {
          to: member.session,
          text: said(speaker.name, line),
          is_chatter: true,
        })

  if line.is_empty() { return }
  @announce(edit post, said(speaker.name, line), is_chatter: true, except: speaker.session)
}

fn said(name: Str, line: Str) -> Text { "  <{name}> {line}" }
