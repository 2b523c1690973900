// One game, from the first gust to the next morning. It's told the time, and never waits.
part proofs/game

import ./dusk { Choice, Dusk }
import ./errand { Prompt, Seat }
import ./ger { Piece }
import ./questions
import ./reckoning
import ./round { Outcome, Phase, Round, min_players }

pub const max_players = 8

// `turn` is the time that a player has to type one line, and `pause` the time to read a passage.
pub data Timing { turn: Duration, pause: Duration }

// A player who lets their time run out is astray until they type again. Only those who are here
// are waited for, or dealt a piece.
pub type Presence = here | astray | gone

pub type Stage =
  | opening
  | playing(Round)
  | resting    // The last round's results are being read.
  | searching  // Too few players are here to deal the next round.
  | dusk(Dusk)
  | sheltering  // This stage and the two after it are the ending.
  | listening
  | over

pub type Game {
  pub readonly names: List<Text>,
  pub readonly presence: List<Presence>,
  pub readonly pieces: List<Piece>,
  pub readonly outcomes: List<Outcome> = [],
  pub readonly stage: Stage = :opening,
  pub readonly deadline: MonotonicTime,
  suggestions: List<Text>,
  timing: Timing,
  has_reminded: Bool = false,
}
  claim @presence.size == @names.size
  claim every piece: Piece { @pieces.count_of(piece) <= 1 }
  // The pieces come down in order, each of them once, and by nightfall they're all down.
  claim @outcomes.size <= @pieces.size
  claim every at in 0..@outcomes.size { @outcomes[at].piece == @pieces[at] }
  claim if @stage is :playing(current) { holds_next(current, @pieces, @outcomes.size) }
  claim if @stage is :dusk(_) | :sheltering | :listening | :over { @outcomes.size == @pieces.size }
  claim every method { @pieces == old @pieces }
  claim if @stage is :dusk(current) { current.is_for(@names.size, @outcomes) }
  // What came down is never changed, and nothing comes back, except as dusk ends.
  claim every method {
    if (old @stage) is :dusk(ended) and @stage is not :dusk(_) {
      has_just_the_gifts(ended, old @outcomes, @outcomes)
    } else {
      (old @outcomes).is_prefix_of(@outcomes)
        and every at in old @outcomes.size..@outcomes.size { not @outcomes[at].is_given_back }
    }
  }
  // A choice stands until its player makes another, even if they drop.
  claim every method except [choose, advance] {
    if (old @stage) is :dusk(_) { @stage == old @stage }
  }
  // Nothing that a player does buys the round more time.
  claim every method except [advance] { @deadline == old @deadline }

spec fn holds_next(current: Round, pieces: [Piece], start: Int) -> Bool {
  0 < current.pieces.size
    and 0 <= start
    and start + current.pieces.size <= pieces.size
    and every at in 0..current.pieces.size { current.pieces[at] == pieces[start + at] }
}

// A piece has come back just if the player whose lie took it was giving it when dusk ended.
spec fn has_just_the_gifts(ended: Dusk, before: [Outcome], after: [Outcome]) -> Bool {
  after.size == before.size and every at, outcome in after {
    outcome.piece == before[at].piece
      and outcome.handoff == before[at].handoff
      and outcome.is_given_back
        == (outcome.handoff is some(handoff)
          and handoff.verdict == :fooled
          and ended.hand(handoff.cast.wind).gives(outcome.piece))
  }
}

// At nightfall, the two tents have each piece just as often as the ger did.
pub proof fn every_piece_has_one_tent(game: Game, piece: Piece) {
  require game.is_ending()
  claim reckoning.pieces_in(:ours, game.outcomes).count(each => each == piece)
      + reckoning.pieces_in(:other, game.outcomes).count(each => each == piece)
    == game.pieces.count(each => each == piece)

  // Game's claims make the outcomes match the pieces, and this splits the outcomes in two.
  reckoning.tents_share_out_the_pieces(game.outcomes, piece)
}

// So each of the ger's pieces is in one tent, and never in both.
pub proof fn no_piece_is_in_both_tents(game: Game, piece: Piece) {
  require game.is_ending(), game.pieces.has(piece)
  claim reckoning.pieces_in(:ours, game.outcomes).has(piece)
    != reckoning.pieces_in(:other, game.outcomes).has(piece)

  // The ger has this piece once, so between them the tents have it once.
  every_piece_has_one_tent(game, piece)
}

pub fn Game.new(names: [Text], timing: Timing, now: MonotonicTime) -> Game {
  require min_players <= names.size <= max_players

  Game {
    names,
    presence: List.filled(names.size, Presence.here),
    pieces: ger.for_family(names.size),
    deadline: now + timing.pause,
    suggestions: round.shuffled(questions.all),
    timing,
  }
}

pub fn Game.seats(self) -> List<Seat> { List.filled_by(@names.size, seat => seat) }

fn Game.players_here(self) -> List<Seat> { @seats().filter(seat => @presence[seat] == :here) }

pub fn Game.set_presence(edit self, seat: Seat, presence: Presence) {
  claim @presence == (old @presence).with_item_at(seat, presence)
  claim @steps_left() == (old self).steps_left()

  @presence[seat] = presence
}

pub fn Game.waits_for(self, seat: Seat) -> Bool {
  @presence[seat] == :here and match @stage {
    :playing(current) => current.waits_for(seat)
    :dusk(current) => current.waits_for(seat)
    else => false
  }
}

// Those who are waited for, as far as one person may know. `asker` is none for a watcher.
pub fn Game.awaited(self, asker: Seat?) -> List<Seat> {
  // They're just those who are here and have yet to reply, in the order of their seats. Others than
  // the asker are only among them while players call, or hand over their pieces.
  claim every seat: Seat {
    result.has(seat)
      == (0 <= seat < @names.size and @presence[seat] == :here and match @stage {
        :playing(current) =>
          current.waits_for(seat) and (seat == asker or current.phase is :calling | :handing_over)
        :dusk(current) => seat == asker and current.hand(seat).given is none
        else => false
      })
  }

  claim every at in 1..result.size { result[at - 1] < result[at] }

  @seats().filter(seat => @waits_for(seat) and (seat == asker or not @hides_replies()))
}

// Whether a friend was quick to answer is a clue to which answer is theirs, and at dusk even having
// chosen is a secret.
fn Game.hides_replies(self) -> Bool { @stage is :dusk(_) or @is_answering() }

pub fn Game.is_answering(self) -> Bool {
  @stage is :playing(current) and current.phase == :answering
}

pub fn Game.prompt(self, seat: Seat) -> Prompt? {
  if @presence[seat] == :here and @stage is :playing(current) { current.prompt(seat) } else { none }
}

// Takes a line as the reply to this player's prompt. Returns false if it isn't one.
pub fn Game.reply(edit self, seat: Seat, line: Str) -> Bool {
  claim @steps_left() == (old self).steps_left()
  claim every other: Seat { other == seat or @looks_like(old self, other) }

  if edit @stage is :playing(current) { current.reply(seat, line) } else { false }
}

// Takes a player's choice at dusk, which also finds them if they're astray. Returns false if it's
// refused.
pub fn Game.choose(edit self, seat: Seat, choice: Choice) -> Bool {
  claim result or self == old self
  claim @steps_left() == (old self).steps_left()
  claim if (old @presence).get(seat) != :gone {
    every other: Seat { other == seat or @looks_like(old self, other) }
  }

  claim before Dusk.choose(_, chooser, chosen) { chooser == seat and chosen == choice }

  is_taken = if edit @stage is :dusk(current) { current.choose(seat, choice) } else { false }
  if is_taken { @presence[seat] = :here }
  is_taken
}

pub fn Game.is_ending(self) -> Bool { @stage is :sheltering | :listening | :over }

// Whether it's time to call `advance`.
pub fn Game.is_due(self, now: MonotonicTime) -> Bool {
  // A game waits only until its deadline, and a round or dusk only for someone who's here to reply.
  claim result or @stage is :over or now < @deadline
  claim if not result and @stage is :playing(current) {
    any seat in 0..@names.size { @presence[seat] == :here and current.waits_for(seat) }
  }

  claim if not result and @stage is :dusk(current) {
    any seat in 0..@names.size {
      @presence[seat] == :here and current.hand(seat).given is none
    }
  }

  // Nor is a round or dusk cut short while someone who's here has yet to reply.
  claim if result and now < @deadline and @stage is :dusk(current) {
    every seat in 0..@names.size {
      @presence[seat] != :here or current.hand(seat).given is not none
    }
  }

  claim if result and now < @deadline and @stage is :playing(current) {
    every seat in 0..@names.size { @presence[seat] != :here or not current.waits_for(seat) }
  }

  match @stage {
    :playing(_) | :dusk(_) => now >= @deadline or not @seats().any(seat => @waits_for(seat))
    :searching => now >= @deadline or @players_here().size >= min_players
    :opening | :resting | :sheltering | :listening => now >= @deadline
    :over => false
  }
}

// Goes on to the next phase or stage. Returns the players who were too slow, and are now astray.
pub fn Game.advance(edit self, now: MonotonicTime) -> List<Seat> {
  claim (old @stage) is :over or @steps_left() < (old self).steps_left()
  claim @deadline == now + time_allowed(@stage, @timing)
  claim if @stage is :playing(_) {
    @deadline == now + @timing.turn or @deadline == now + @timing.turn * 2
  }

  claim if @stage is :dusk(_) { @deadline == now + @timing.turn * 2 }

  // No phase is skipped, and what the last one decided is what's kept.
  claim if (old @stage) is :playing(ended) {
    match ended.phase {
      :calling => @stage is :playing(next) and next.phase == :answering
      :answering => @stage is :playing(next) and next.phase == :handing_over
      :handing_over => any Round.finish(finished) returned decided {
        finished == ended and @outcomes == old @outcomes + decided
      }
    }
  }

  // Dusk comes just when it's called for after the last results, however few players are here.
  claim (@stage is :dusk(_))
    == ((old @stage) is :opening | :resting
      and old @outcomes.size == @pieces.size
      and dusk.is_called_for(old @outcomes))
  claim if @stage is :dusk(begun) { begun == Dusk(@names.size, @outcomes) }

  // Every piece that was given is ours at nightfall.
  claim if (old @stage) is :dusk(ended) {
    @stage is :sheltering and every seat in 0..@names.size {
      every piece: Piece {
        not ended.hand(seat).gives(piece) or reckoning.pieces_in(:ours, @outcomes).has(piece)
      }
    }
  }

  // Whoever let their time run out is no longer waited for, and nobody else is affected.
  claim every seat in 0..@names.size {
    @presence[seat]
      == if (old self).waits_for(seat) { Presence.astray } else { (old @presence)[seat] }
  }

  too_slow = @seats().filter(seat => @waits_for(seat))
  for at, slow in too_slow {
    invariant every seat in 0..@names.size {
      @presence[seat]
        == if too_slow[..at].has(seat) { Presence.astray } else { (old @presence)[seat] }
    }

    @presence[slow] = :astray
  }

  match @stage {
    :playing(_) => @end_phase()
    :opening | :resting if @outcomes.size == @pieces.size => {
      is_dusk = dusk.is_called_for(@outcomes)
      @stage = if is_dusk { :dusk(Dusk(@names.size, @outcomes)) } else { :sheltering }
    }
    :opening | :resting | :searching if @players_here().size >= min_players => @deal()
    :opening | :resting => @stage = :searching
    :searching => @abandon()
    :dusk(ended) => {
      @outcomes = ended.finish(@outcomes)
      @stage = :sheltering
    }
    :sheltering => @stage = :listening
    :listening | :over => @stage = :over
  }

  @deadline = now + time_allowed(@stage, @timing)
  @has_reminded = false
  too_slow
}

// Once in each phase, when a quarter of a turn is left, those who are still typing are reminded.
pub fn Game.is_reminder_due(self, now: MonotonicTime) -> Bool {
  @stage is :playing(_) | :dusk(_) and not @has_reminded and now >= @deadline - @timing.turn / 4
}

pub fn Game.mark_reminded(edit self) { @has_reminded = true }

// A bound on how many more times a game can advance before it's over.
spec fn Game.steps_left(self) -> Int {
  6 * (@pieces.size - @outcomes.size) + match @stage {
    :opening | :resting => 5
    :searching => 4
    :playing(current) => match current.phase {
      :calling => 3
      :answering => 2
      :handing_over => 1
    }
    :dusk(_) => 3
    :sheltering => 2
    :listening => 1
    :over => 0
  }
}

fn time_allowed(stage: Stage, timing: Timing) -> Duration {
  match stage {
    :playing(current) => if current.phase == Phase.answering {
      timing.turn * 2
    } else {
      timing.turn
    }
    :dusk(_) => timing.turn * 2
    :searching => timing.turn
    :opening | :resting | :sheltering | :listening | :over => timing.pause
  }
}

// How many rounds have been finished.
pub fn Game.round_count(self) -> Size { @outcomes.size / @names.size }

fn Game.deal(edit self) {
  start = @outcomes.size
  layer = @pieces[start..start + @names.size]
  @stage = :playing(Round.deal(@round_count(), @players_here(), layer, @suggestions[start..]))
}

fn Game.end_phase(edit self) {
  claim before Round.finish(finished) { finished.phase == :handing_over }
  claim if Round.finish called { @stage is :resting }

  if edit @stage is :playing(current) and not current.next_phase() {
    @outcomes.append(current.finish())
    @stage = :resting
  }
}

// The wind takes whatever still stands.
fn Game.abandon(edit self) {
  require @stage is :searching

  @outcomes.append(@pieces[@outcomes.size..].map(piece => Outcome { piece }))
  @stage = :sheltering
}

// Whether two games are at the same point, apart from what their round or dusk hides from a player.
// Dusk also hides the outcomes, which say who took what, and who's astray, since a choice finds
// them.
pub spec fn Game.looks_like(self, other: Game, seat: Seat) -> Bool {
  is_same_so_far = @presence == other.presence and @outcomes == other.outcomes
  @names == other.names and @deadline == other.deadline and match (@stage, other.stage) {
    (:playing(one), :playing(another)) => is_same_so_far and one.looks_like(another, seat)
    (:dusk(one), :dusk(another)) => one.looks_like(another, seat)
      and @presence.get(seat) == other.presence.get(seat)
      and @presence.map(each => each == :gone) == other.presence.map(each => each == :gone)
    else => is_same_so_far and @stage == other.stage
  }
}
