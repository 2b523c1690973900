// What a game's outcomes add up to: the two tents, the voices in one of them, and the scores.
import ./errand { Seat, Tent }
import ./ger { Piece }
import ./round { Outcome }

pub const guess_points = 1

// More than a guess, so that lying well is tempting, and a friend would rather be recognized.
pub const impersonation_points = 2

pub fn pieces_in(tent: Tent, outcomes: [Outcome]) -> List<Piece> {
  // A piece is ours if it was handed to the friend, or the wind found no words, or it was given
  // back. Any other is lost.
  claim every piece: Piece {
    result.has(piece) == any outcome in outcomes {
      outcome.piece == piece
        and (tent == :ours)
          == (outcome.is_given_back or outcome.handoff?.verdict is some(:recognized | :unopposed))
    }
  }

  outcomes.filter(outcome => outcome.tent() == tent).map(outcome => outcome.piece)
}

// Between them, the tents hold each piece as many times as it came down.
pub proof fn tents_share_out_the_pieces(outcomes: [Outcome], piece: Piece) {
  claim pieces_in(:ours, outcomes).count(each => each == piece)
      + pieces_in(:other, outcomes).count(each => each == piece)
    == outcomes.count(outcome => outcome.piece == piece)
}

// A false answer that was believed, and the piece that it cost.
pub data Lie { text: Text, voice: Seat, author: Seat, piece: Piece }

fn believed_lie(outcome: Outcome) -> Lie? {
  claim if result is not none { outcome.is_given_back or outcome.tent() == :other }

  handoff = try outcome.handoff
  if handoff.verdict != :fooled { return none }
  Lie {
    text: handoff.false_answer else panic("a caller is only fooled by an answer"),
    voice: handoff.cast.friend,
    author: handoff.cast.wind,
    piece: outcome.piece,
  }
}

pub fn believed_lies(outcomes: [Outcome]) -> List<Lie> {
  // There's one for each caller who was fooled, with the wind's words in the friend's voice.
  claim result.map(lie => (some(lie.text), some(lie.voice), some(lie.author), lie.piece))
    == outcomes
      .filter(outcome => outcome.handoff?.verdict == :fooled)
      .map(
        outcome => (
          outcome.handoff?.false_answer,
          outcome.handoff?.cast.friend,
          outcome.handoff?.cast.wind,
          outcome.piece,
        )
      )
  claim every seat: Seat {
    result.count(lie => lie.author == seat)
      == outcomes.count(outcome => is_good_impersonation(seat, outcome))
  }

  outcomes.filter_map(believed_lie)
}

pub data Score { guesses: Size, pieces_kept: List<Piece>, pieces_given: List<Piece> }

pub fn Score.points(self) -> Int {
  claim result == @guesses + 2 * @pieces_kept.size

  @guesses * guess_points + @pieces_kept.size * impersonation_points
}

pub fn score(seat: Seat, outcomes: [Outcome]) -> Score {
  // Every good guess and good impersonation counts unless its piece was given back, and nothing
  // else does.
  claim result.guesses == outcomes.count(outcome => is_good_guess(seat, outcome))
  claim result.pieces_kept.size
    == outcomes.count(outcome => is_good_impersonation(seat, outcome) and not outcome.is_given_back)
  claim result.pieces_given.size
    == outcomes.count(outcome => is_good_impersonation(seat, outcome) and outcome.is_given_back)

  handoffs = outcomes.filter_map(outcome => outcome.handoff)
  taken = outcomes.filter(outcome => outcome.taker() == seat)
  Score {
    guesses: handoffs.count(each => each.verdict == :recognized and each.cast.caller == seat),
    pieces_kept: taken.filter(outcome => not outcome.is_given_back).map(outcome => outcome.piece),
    pieces_given: taken.filter(outcome => outcome.is_given_back).map(outcome => outcome.piece),
  }
}

spec fn is_good_guess(seat: Seat, outcome: Outcome) -> Bool {
  outcome.handoff is some(handoff)
    and handoff.verdict == :recognized
    and handoff.cast.caller == seat
}

spec fn is_good_impersonation(seat: Seat, outcome: Outcome) -> Bool {
  outcome.handoff is some(handoff) and handoff.verdict == :fooled and handoff.cast.wind == seat
}
