// A camp is one group of friends, and the game that they're playing. Its methods never wait, and
// add what they have to say to `post`.
part camp/admission, camp/roll, camp/lines, camp/pacing, camp/narration, proofs/camp

import ./dusk { Choice }
import ./ending
import ./errand { Seat }
import ./game { Game, Presence, Timing, max_players }
import ./post { Letter, Session }
import ./reckoning
import ./round { min_players }
import ./stake
import ./tale
import ./typed
import ./word { Word }

data Member { session: Session, name: Text, word: Word }

pub type Camp {
  timing: Timing,
  members: List<Member> = [],
  // The members' names, as far as the camp has been told. During the answers, it isn't told of its
  // players' comings and goings.
  roll: List<Text> = [],
  // A game is kept after it's over, until the next one starts, since it knows who is astray.
  game: Game? = none,
  // The words of that game's players, by seat, which are kept while they're cut off.
  seat_words: List<Word> = [],
}
  claim @members.size <= max_players
  claim if @game is some(current) { @seat_words.size == current.names.size }
  claim every method {
    if (old self).is_in_game() { @seat_words == old @seat_words }
  }

pub fn Camp.new(timing: Timing) -> Camp { Camp { timing } }

pub fn Camp.is_empty(self) -> Bool { @members.is_empty() }

pub fn Camp.sessions(self) -> List<Session> { @members.map(member => member.session) }

pub fn Camp.is_in_game(self) -> Bool { @game is some(current) and current.stage is not :over }

fn Camp.is_dusk(self) -> Bool { @game?.stage is some(:dusk(_)) }

// An empty camp is still needed during a game, since its players may all come back.
pub fn Camp.is_deserted(self) -> Bool { @is_empty() and not @is_in_game() }

// Whether this member is the only one in camp, and has a seat in its game.
pub fn Camp.is_last_player(self, session: Session) -> Bool {
  @members is [last] and last.session == session and @presence_of(last.name) is not none
}

fn find_name(name: Str, names: [Text]) -> Size? {
  names.find_where(each => typed.is_same_name(each, name))
}

fn Camp.find_member(self, name: Str) -> Size? {
  @members.find_where(member => typed.is_same_name(member.name, name))
}

// A member who came after the game began has no seat.
fn seat_of(name: Str, current: Game) -> Seat? { find_name(name, current.names) }

fn Camp.presence_of(self, name: Str) -> Presence? {
  current = try @game
  current.presence[try seat_of(name, current)]
}

fn Camp.set_presence(edit self, name: Str, presence: Presence) {
  if edit @game is some(current) and seat_of(name, current) is some(seat) {
    current.set_presence(seat, presence)
  }
}

// `is_chatter` has no default, since it decides whether a slow reader may miss the text.
fn Camp.announce(
  self,
  edit post: List<Letter>,
  text: Str,
  is_chatter: Bool,
  except: Session? = none,
) {
  claim post
    == old post + @members
      .filter(member => member.session != except)
      .map(member => Letter { to: member.session, text, is_chatter })

  for member in @members {
    if member.session != except { post.push(Letter { to: member.session, text, is_chatter }) }
  }
}
