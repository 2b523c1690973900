// A round takes down one layer of the ger. Everyone calls at once, then everyone answers twice,
// once as themselves and once as the wind, and then everyone hands over their piece.
part proofs/round

import random
import ./errand { Cast, Errand, Handoff, Prompt, Seat, Step, Tent }
import ./ger { Piece }

pub const min_players = 3

pub type Phase = calling | answering | handing_over

table steps_of(phase: Phase) -> List<Step> {
  :calling      => [:call]
  :answering    => [:answer, :impersonate]
  :handing_over => [:hand_over]
}

// Where a piece went. It has no handoff if nobody was there to hold it.
pub data Outcome { piece: Piece, handoff: Handoff? = none, is_given_back: Bool = false }

pub fn Outcome.tent(self) -> Tent {
  if @is_given_back { :ours } else { @handoff?.verdict.tent else :other }
}

// The player whose lie was believed, if that's how the piece was lost.
pub fn Outcome.taker(self) -> Seat? {
  if @handoff is some(handoff) and handoff.verdict == :fooled { handoff.cast.wind } else { none }
}

// The first of the pieces have an errand each. Any others are those of absent players.
pub type Round {
  pub readonly phase: Phase,
  pub readonly pieces: List<Piece>,
  errands: List<Errand>,
}
  claim @errands.size <= @pieces.size
  claim every at in 0..@errands.size { @errands[at].piece == @pieces[at] }

// `number` counts rounds from 0, and `suggestions` has a question for each piece.
pub fn Round.deal(number: Size, players: [Seat], pieces: [Piece], suggestions: [Text]) -> Round {
  require min_players <= players.size <= pieces.size
  claim result.pieces == pieces and result.phase == :calling

  var errands = List<Errand>()
  for at, cast in shuffled(draw_casts(number, players)) {
    errands.push(Errand(pieces[at], cast, suggestions[at]))
  }

  Round { phase: :calling, pieces, errands }
}

// Gives each player one part of each kind. Friends go around in turn, and winds are drawn by lot.
fn draw_casts(number: Size, players: [Seat]) -> List<Cast> {
  distance = 1 + number % (players.size - 1)
  friends = List.filled_by(players.size, at => players[(at + distance) % players.size])

  // At least one draw in twelve fits, for any number of players from three to eight.
  loop {
    winds = shuffled(players)
    if every at in 0..players.size { winds[at] != players[at] and winds[at] != friends[at] } {
      return List.filled_by(players.size, at => Cast {
        caller: players[at],
        friend: friends[at],
        wind: winds[at],
      })
    }
  }
}

pub fn shuffled<T: Copy>(items: [T]) -> List<T> {
  var rng = random.new(Random.below(Int.max_value())), result = copy items
  rng.shuffle(edit result)
  result
}

// The errand and the step that this player has to do next.
fn Round.task(self, seat: Seat) -> (Int, Step)? {
  claim if result is some((at, step)) { @errands[at].waits_for(step) == seat }
  claim result == match @phase {
    :calling => @first_task(seat, :call)
    :answering => @first_task(seat, :answer) else @first_task(seat, :impersonate)
    :handing_over => @first_task(seat, :hand_over)
  }

  for step in steps_of(@phase) {
    if @errands.find_where(each => each.waits_for(step) == seat) is some(at) { return (at, step) }
  }

  none
}

spec fn Round.first_task(self, seat: Seat, step: Step) -> (Int, Step)? {
  if @errands.find_where(each => each.waits_for(step) == seat) is some(at) {
    (at, step)
  } else {
    none
  }
}

pub fn Round.waits_for(self, seat: Seat) -> Bool { @task(seat) is not none }

pub fn Round.prompt(self, seat: Seat) -> Prompt? {
  // A player is waited for just when there's something to ask them.
  claim (result is not none) == @waits_for(seat)

  // Nobody answers their own call, or is the wind in their own name.
  claim match result {
    some(:call(_, friend, _) | :hand_over(_, friend, _, _, _)) => friend != seat
    some(:answer(caller, _)) => caller != seat
    some(:impersonate(caller, friend, _)) => caller != seat and friend != seat and caller != friend
    none => true
  }

  (at, step) = try @task(seat)
  @errands[at].prompt(step)
}

// Takes a line as the reply to this player's prompt. Returns false if it isn't one.
pub fn Round.reply(edit self, seat: Seat, line: Str) -> Bool {
  // Nobody's line is ever taken as someone else's.
  claim before Errand.accept(target, step, _) { target.waits_for(step) == seat }
  claim @pieces == old @pieces and @phase == old @phase

  // Nor does it make any difference to what another player is asked.
  claim every other: Seat { other == seat or @looks_like(old self, other) }

  (at, step) = @task(seat) else return false
  @errands[at].accept(step, line)
}

// Returns false if the last phase has ended.
pub fn Round.next_phase(edit self) -> Bool {
  claim @pieces == old @pieces

  match @phase {
    :calling => @phase = :answering
    :answering => @phase = :handing_over
    :handing_over => return false
  }

  true
}

pub fn Round.finish(self) -> List<Outcome> {
  claim result.map(outcome => outcome.piece) == @pieces
  claim every outcome in result { not outcome.is_given_back }
  claim every at, outcome in result {
    if at < @errands.size {
      outcome.handoff == @errands[at].finish()
    } else {
      outcome.handoff is none
    }
  }

  List.filled_by(@pieces.size, at => Outcome {
    piece: @pieces[at],
    handoff: @errands.get(at).map(each => each.finish()),
  })
}

// Whether two rounds have the same things left to ask of a player in this phase. They may differ in
// who else has replied, in what they said, and in which answers are real.
pub spec fn Round.looks_like(self, other: Round, seat: Seat) -> Bool {
  @phase == other.phase and @errands.size == other.errands.size and every at in 0..@errands.size {
    match @phase {
      :calling => asks_alike(@errands[at], other.errands[at], seat, :call)
      :answering => asks_alike(@errands[at], other.errands[at], seat, :answer)
        and asks_alike(@errands[at], other.errands[at], seat, :impersonate)
      :handing_over => asks_alike(@errands[at], other.errands[at], seat, :hand_over)
    }
  }
}

spec fn asks_alike(one: Errand, another: Errand, seat: Seat, step: Step) -> Bool {
  (one.waits_for(step) == seat) == (another.waits_for(step) == seat)
    and (one.waits_for(step) != seat or one.prompt(step) == another.prompt(step))
}
