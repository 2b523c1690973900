// The last chance to save a ger that would fall: those who took its pieces may give them back.
import unicode
import ./errand { Seat }
import ./ger { Layer, Piece }
import ./reckoning
import ./round { Outcome }
import ./stake { Tally }
import ./typed

// All that's secret at dusk about one player. `given` is none until they've chosen.
pub data Hand { points: Int, taken: List<Piece>, given: List<Piece>? = none }

pub fn Hand.gives(self, piece: Piece) -> Bool { @given is some(pieces) and pieces.has(piece) }

pub type Dusk {
  pub readonly short_layers: List<Tally>,
  // The list that everyone is shown, numbered from 1. Its order is no clue to who took what.
  pub readonly pieces: List<Piece>,
  hands: List<Hand>,
}
  claim every hand in @hands {
    every piece: Piece { not hand.gives(piece) or hand.taken.has(piece) }
  }

// Whether every piece in a player's hand is one that their lie took.
pub spec fn Dusk.is_for(self, player_count: Int, outcomes: [Outcome]) -> Bool {
  @hands.size == player_count and every seat, hand in @hands {
    every piece in hand.taken { was_taken_by(seat, piece, outcomes) }
  }
}

spec fn was_taken_by(seat: Seat, piece: Piece, outcomes: [Outcome]) -> Bool {
  any outcome in outcomes { outcome.piece == piece and outcome.taker() == seat }
}

// Whether the ger would fall, but giving pieces back could still save it.
pub fn is_called_for(outcomes: [Outcome]) -> Bool {
  claim result
    == (not stake.ger_stands(outcomes)
      and can_have_most(:felt, outcomes)
      and can_have_most(:roof, outcomes)
      and can_have_most(:walls, outcomes))

  at_best =
    outcomes.map(outcome => Outcome { ..outcome, is_given_back: outcome.taker() is not none })
  proof can_have_most_at_best(:felt, outcomes, at_best)
  proof can_have_most_at_best(:roof, outcomes, at_best)
  proof can_have_most_at_best(:walls, outcomes, at_best)
  not stake.ger_stands(outcomes) and stake.ger_stands(at_best)
}

spec fn can_have_most(layer: Layer, outcomes: [Outcome]) -> Bool {
  2 * outcomes.count(
    outcome => outcome.piece.layer == layer
      and outcome.handoff?.verdict is some(:recognized | :unopposed | :fooled)
  ) > outcomes.count(outcome => outcome.piece.layer == layer)
}

proof fn can_have_most_at_best(layer: Layer, outcomes: [Outcome], at_best: [Outcome]) {
  require at_best
    == outcomes.map(outcome => Outcome { ..outcome, is_given_back: outcome.taker() is not none })
  claim stake.is_short(layer, at_best)
    == (layer is :felt | :roof | :walls and not can_have_most(layer, outcomes))
}

pub fn Dusk.new(player_count: Size, outcomes: [Outcome]) -> Dusk {
  // The list has the short layers' pieces that were lost to a believed lie, and no others.
  claim every piece: Piece {
    result.pieces.has(piece)
      == (stake.is_short(piece.layer, outcomes) and any outcome in outcomes {
        outcome.piece == piece and outcome.handoff?.verdict == :fooled
      })
  }

  // Each player holds the listed pieces that they took, and has yet to choose.
  claim result.is_for(player_count, outcomes)
  claim every seat, hand in result.hands {
    hand.given is none and every piece: Piece {
      hand.taken.has(piece)
        == (stake.is_short(piece.layer, outcomes) and was_taken_by(seat, piece, outcomes))
    }
  }

  short_layers = stake.short_layers(outcomes)
  listed = outcomes.filter(outcome => {
    outcome.taker() is not none and short_layers.any(short => short.layer == outcome.piece.layer)
  })

  Dusk {
    short_layers,
    pieces: listed.map(outcome => outcome.piece),
    hands: List.filled_by(player_count, seat => Hand {
      points: reckoning.score(seat, outcomes).points(),
      taken: pieces_taken(seat, listed),
    }),
  }
}

fn pieces_taken(seat: Seat, outcomes: [Outcome]) -> List<Piece> {
  claim every piece: Piece { result.has(piece) == was_taken_by(seat, piece, outcomes) }

  outcomes.filter(outcome => outcome.taker() == seat).map(outcome => outcome.piece)
}

pub fn Dusk.hand(self, seat: Seat) -> Hand { @hands[seat] }

pub fn Dusk.waits_for(self, seat: Seat) -> Bool { @hands[seat].given is none }

// A command is garbled if it has anything after `/keep`, or anything but numbers after `/give`.
pub type Choice = give(List<Int>) | keep | garbled

// Returns none unless the line is one of dusk's two commands.
pub fn read_choice(line: Str) -> Choice? {
  if not line.starts_with("/") { return none }
  words = line.words().list()
  numbers = words.filter_map(word => word.bytes.parse_digits(10))
  match (try words.first()).lower_ascii() {
    "/give" if numbers.size == words.size - 1 => :give(numbers)
    "/keep" if words.size == 1 => :keep
    "/give" | "/keep" => :garbled
    else => none
  }
}

// Whether a line looks like a choice without its command. As talk, it would give its sender away.
pub fn is_slip(line: Str) -> Bool {
  words = typed.folded_words(line).filter(word => word != "and")
  not words.is_empty()
    and words.all(word => word is "give" | "keep" or word.char_list().all(unicode.is_digit))
}

// Replaces any earlier choice. Returns false if this one is refused.
pub fn Dusk.choose(edit self, seat: Seat, choice: Choice) -> Bool {
  // A choice is refused whole, unless it's to keep, or all of its numbers are the player's pieces.
  claim result
    == (choice is :keep
      or (choice is :give(numbers) and numbers.size > 0 and every number in numbers {
        1 <= number <= @pieces.size and @hands[seat].taken.has(@pieces[number - 1])
      }))

  claim result or self == old self

  // The player then gives just what they've named, whatever they chose before.
  claim if result {
    not @waits_for(seat) and every piece: Piece {
      @hands[seat].gives(piece)
        == (choice is :give(numbers) and any number in numbers { @pieces[number - 1] == piece })
    }
  }

  // Nothing else changes.
  claim self == Dusk {
    ..old self,
    hands: (old @hands).with_item_at(seat, Hand {
      ..(old @hands)[seat],
      given: @hands[seat].given,
    }),
  }

  taken = @hands[seat].taken
  given: List<Piece> = match choice {
    :keep => []
    :give(numbers)
        if not numbers.is_empty()
          and numbers.all(number => @piece(number) is some(piece) and taken.has(piece)) => {
      taken.filter(piece => numbers.any(number => @piece(number) == piece))
    }
    :give(_) | :garbled => return false
  }

  @hands[seat].given = given
  true
}

fn Dusk.piece(self, number: Int) -> Piece? {
  if 1 <= number <= @pieces.size { @pieces[number - 1] } else { none }
}

// The outcomes once dusk has ended, and every piece that was given has come back.
pub fn Dusk.finish(self, outcomes: [Outcome]) -> List<Outcome> {
  // Every piece that anyone gave is then ours.
  claim if @is_for(@hands.size, outcomes) {
    every hand in @hands {
      every piece: Piece {
        not hand.gives(piece) or reckoning.pieces_in(:ours, result).has(piece)
      }
    }
  }

  outcomes.map(outcome => Outcome {
    ..outcome,
    is_given_back: outcome.taker() is some(seat) and @hands[seat].gives(outcome.piece),
  })
}

// Whether two dusks differ only in what the other players took, scored and chose.
pub spec fn Dusk.looks_like(self, other: Dusk, seat: Seat) -> Bool {
  @short_layers == other.short_layers
    and @pieces == other.pieces
    and @hands.size == other.hands.size
    and @hands.get(seat) == other.hands.get(seat)
}
