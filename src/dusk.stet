// The last chance to save a ger that would fall: those who took its pieces may give them back.
import ./errand { Seat }
import ./ger { Piece }
import ./reckoning
import ./round { Outcome }
import ./stake { Tally }
import ./typed

// All that's secret at dusk about one player. `given` is none until they've chosen.
pub data Hand { points: Int, taken: List<Piece>, given: List<Piece>? = none }

pub fn Hand.gives(self, piece: Piece) -> Bool { @given is some(pieces) and pieces.has(piece) }

pub type Dusk {
  pub readonly short_layers: List<Tally>,
  // The list that everyone is shown, numbered from 1. Its order is no clue to who took what.
  pub readonly pieces: List<Piece>,
  hands: List<Hand>,
}

// Whether the ger would fall, but giving pieces back could still save it.
pub fn is_called_for(outcomes: [Outcome]) -> Bool {
  at_best =
    outcomes.map(outcome => Outcome { ..outcome, is_given_back: outcome.taker() is not none })
  not stake.ger_stands(outcomes) and stake.ger_stands(at_best)
}

pub fn Dusk.new(player_count: Size, outcomes: [Outcome]) -> Dusk {
  short_layers = stake.short_layers(outcomes)
  listed = outcomes.filter(outcome => {
    outcome.taker() is not none and short_layers.any(short => short.layer == outcome.piece.layer)
  })

  Dusk {
    short_layers,
    pieces: listed.map(outcome => outcome.piece),
    hands: List.filled_by(player_count, seat => Hand {
      points: reckoning.score(seat, outcomes).points(),
      taken: listed.filter(outcome => outcome.taker() == seat).map(outcome => outcome.piece),
    }),
  }
}

pub fn Dusk.hand(self, seat: Seat) -> Hand { @hands[seat] }

pub fn Dusk.waits_for(self, seat: Seat) -> Bool { @hands[seat].given is none }

// A command is garbled if it has anything after `/keep`, or anything but numbers after `/give`.
pub type Choice = give(List<Int>) | keep | garbled

// Returns none unless the line is one of dusk's two commands.
pub fn read_choice(line: Str) -> Choice? {
  if not line.starts_with("/") { return none }
  words = line.words().list()
  numbers = words.filter_map(word => word.bytes.parse_digits(10))
  match (try words.first()).lower_ascii() {
    "/give" if numbers.size == words.size - 1 => :give(numbers)
    "/keep" if words.size == 1 => :keep
    "/give" | "/keep" => :garbled
    else => none
  }
}

// Whether a line looks like a choice without its command. As talk, it would give its sender away.
pub fn is_slip(line: Str) -> Bool {
  plain = typed.as_read(line).lower_ascii().replace(",", " ")
  words = plain.words().list()
  numbers = if words.first() == "give" { words[1..] } else { words[..] }
  words == ["keep"]
    or (not numbers.is_empty() and numbers.all(word => word.bytes.all(byte => byte.is_digit())))
}

// Replaces any earlier choice. Returns false if this one is refused.
pub fn Dusk.choose(edit self, seat: Seat, choice: Choice) -> Bool {
  taken = @hands[seat].taken
  given: List<Piece> = match choice {
    :keep => []
    :give(numbers)
        if not numbers.is_empty()
          and numbers.all(number => @piece(number) is some(piece) and taken.has(piece)) => {
      taken.filter(piece => numbers.any(number => @piece(number) == piece))
    }
    :give(_) | :garbled => return false
  }

  @hands[seat].given = given
  true
}

fn Dusk.piece(self, number: Int) -> Piece? {
  if 1 <= number <= @pieces.size { @pieces[number - 1] } else { none }
}

// The outcomes once dusk has ended, and every piece that was given has come back.
pub fn Dusk.finish(self, outcomes: [Outcome]) -> List<Outcome> {
  outcomes.map(outcome => Outcome {
    ..outcome,
    is_given_back: outcome.taker() is some(seat) and @hands[seat].gives(outcome.piece),
  })
}
