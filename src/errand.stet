// One piece's way out of the ger: a question, two answers and a pick. Which answer is real stays
// private to this module until the errand has ended.
part proofs/errand

import ./ger { Piece }
import ./typed

const closing_marks = ascii_set(".!? ")

// A player's position in the game.
pub type Seat = Int

// The caller holds the piece and asks the friend. The wind answers in the friend's name.
pub data Cast { caller: Seat, friend: Seat, wind: Seat }
  where caller != friend, wind != caller, wind != friend

pub type Side = first | second

pub type Step = call | answer | impersonate | hand_over

// All that a player is shown when it's their turn to type.
pub type Prompt =
  | call(piece: Piece, friend: Seat, suggestion: Text)
  | answer(caller: Seat, question: Text)
  | impersonate(caller: Seat, friend: Seat, question: Text)
  | hand_over(piece: Piece, friend: Seat, question: Text, first: Text, second: Text)

pub type Errand {
  pub readonly piece: Piece,
  pub readonly cast: Cast,
  // Until the caller has asked, this is the suggestion, which stands if they never do.
  question: Text,
  is_asked: Bool = false,
  true_answer: Text? = none,
  false_answer: Text? = none,
  true_side: Side,
  picked_side: Side? = none,
}
  // Nothing that happens later moves the real answer, so its side can't depend on who was quicker.
  claim every method { @true_side == old @true_side }

pub fn Errand.new(piece: Piece, cast: Cast, suggestion: Str) -> Errand {
  claim result.piece == piece and result.cast == cast

  // The real answer's side is one toss of a coin, whatever the piece and whoever the players.
  claim Random.below.calls.size == 1
  claim any Random.below(sides) returned toss {
    sides == 2 and (result.true_side == :first) == (toss == 0)
  }

  true_side: Side = if Random.below(2) == 0 { :first } else { :second }
  Errand { piece, cast, question: suggestion, true_side }
}

// The player whose step this is, or none if there's nothing for them to do.
pub fn Errand.waits_for(self, step: Step) -> Seat? {
  claim if result is some(seat) {
    (seat == @cast.friend) == (step == :answer) and (seat == @cast.wind) == (step == :impersonate)
  }

  match step {
    :call if not @is_asked => @cast.caller
    :answer if @true_answer is none => @cast.friend
    :impersonate if @false_answer is none => @cast.wind
    :hand_over if @picked_side is none and @voices() is not none => @cast.caller
    else => none
  }
}

// Both answers in the order that they're shown. One answer alone is never shown, since its author
// would be whoever is known to be quicker, or still connected.
fn Errand.voices(self) -> (Text, Text)? {
  truth = try @true_answer
  lie = try @false_answer
  if @true_side == :first { (truth, lie) } else { (lie, truth) }
}

pub fn Errand.prompt(self, step: Step) -> Prompt? {
  match step {
    :call => :call(@piece, @cast.friend, @question)
    :answer => :answer(@cast.caller, @question)
    :impersonate => :impersonate(@cast.caller, @cast.friend, @question)
    :hand_over => {
      (first, second) = try @voices()
      :hand_over(@piece, @cast.friend, @question, first, second)
    }
  }
}

// Takes a line as the reply to a step. Returns false if it isn't one.
pub fn Errand.accept(edit self, step: Step, line: Str) -> Bool {
  claim @piece == old @piece and @cast == old @cast
  claim result or self == old self

  match step {
    :call => {
      if not line.is_empty() { @question = line }
      @is_asked = true
    }
    :answer | :impersonate if line.is_empty() => return false
    :answer => @true_answer = line
    :impersonate => @false_answer = line
    :hand_over if line == "1" => @picked_side = :first
    :hand_over if line == "2" => @picked_side = :second
    :hand_over => return false
  }

  true
}

pub type Tent = ours | other

// How an errand ended, and where that puts its piece.
pub table Verdict | tent: Tent {
  recognized      | :ours   // The caller picked the friend's answer, or one that agrees with it.
  fooled          | :other  // The caller picked the wind's, and it doesn't agree.
  undecided       | :other  // The caller never picked.
  unopposed       | :ours   // Only the friend answered.
  unanswered      | :other  // The friend never answered.
}

// An errand that has ended, with nothing hidden.
pub data Handoff {
  cast: Cast,
  question: Text,
  true_answer: Text?,
  false_answer: Text?,
  verdict: Verdict,
}

pub fn Errand.finish(self) -> Handoff {
  claim result.cast == @cast
    and result.true_answer == @true_answer
    and result.false_answer == @false_answer

  // A caller only counts as right, or as fooled, if they picked between two answers.
  spec has_picked =
    @true_answer is not none and @false_answer is not none and @picked_side is not none
  spec is_right = @picked_side == @true_side or answers_agree(@true_answer, @false_answer)
  claim (result.verdict == :recognized) == (has_picked and is_right)
  claim (result.verdict == :fooled) == (has_picked and not is_right)

  // The only other way to save a piece is for the friend alone to answer.
  claim (result.verdict.tent == :ours)
    == (result.verdict == :recognized or (@true_answer is not none and @false_answer is none))

  Handoff {
    cast: @cast,
    question: @question,
    true_answer: @true_answer,
    false_answer: @false_answer,
    verdict: @verdict(),
  }
}

fn Errand.verdict(self) -> Verdict {
  if @true_answer is none { return :unanswered }
  if @false_answer is none { return :unopposed }
  picked = @picked_side else return :undecided
  is_right = picked == @true_side or answers_agree(@true_answer, @false_answer)
  if is_right { :recognized } else { :fooled }
}

// Whether both answers came, and read the same apart from case and any marks at the end. Answers
// that are nothing but those marks need the same ones.
pub fn answers_agree(true_answer: Text?, false_answer: Text?) -> Bool {
  truth = typed.strip_invisible(true_answer else return false)
  lie = typed.strip_invisible(false_answer else return false)
  truth == lie or (wording(truth) != "" and wording(truth) == wording(lie))
}

fn wording(answer: Str) -> Text { typed.fold(answer.trim_end_chars(closing_marks)) }
