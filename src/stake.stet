// What the family can lose together: whether the ger stands, and so whether anyone wins.
import ./errand { Seat }
import ./ger { Layer }
import ./reckoning
import ./round { Outcome }

// The ger needs more than half of each of these.
pub const vital_layers: List<Layer> = [:felt, :roof, :walls]

pub data Tally { layer: Layer, saved: Size, needed: Size }

pub fn tally(layer: Layer, outcomes: [Outcome]) -> Tally {
  Tally {
    layer,
    saved: outcomes.count(outcome => outcome.piece.layer == layer and outcome.tent() == :ours),
    needed: outcomes.count(outcome => outcome.piece.layer == layer) / 2 + 1,
  }
}

pub fn short_layers(outcomes: [Outcome]) -> List<Tally> {
  vital_layers.map(layer => tally(layer, outcomes)).filter(each => each.saved < each.needed)
}

pub fn ger_stands(outcomes: [Outcome]) -> Bool {
  claim result
    == (has_most(:felt, outcomes) and has_most(:roof, outcomes) and has_most(:walls, outcomes))

  short_layers(outcomes).is_empty()
}

pub spec fn has_most(layer: Layer, outcomes: [Outcome]) -> Bool {
  2 * outcomes.count(outcome => outcome.piece.layer == layer and outcome.tent() == :ours)
    > outcomes.count(outcome => outcome.piece.layer == layer)
}

// Nobody wins if the ger falls.
pub fn winners(player_count: Size, outcomes: [Outcome]) -> List<Seat> {
  if not ger_stands(outcomes) { return [] }
  points = List.filled_by(player_count, seat => reckoning.score(seat, outcomes).points())
  List
    .filled_by(player_count, seat => seat)
    .filter(seat => points.all(each => each <= points[seat]))
}
