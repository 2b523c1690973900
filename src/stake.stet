// What the family can lose together: whether the ger stands, and so whether anyone wins.
import ./errand { Seat }
import ./ger { Layer }
import ./reckoning
import ./round { Outcome }

// The ger needs more than half of each of these.
pub const vital_layers: List<Layer> = [:felt, :roof, :walls]

pub data Tally { layer: Layer, saved: Size, needed: Size }

pub fn tally(layer: Layer, outcomes: [Outcome]) -> Tally {
  Tally {
    layer,
    saved: outcomes.count(outcome => outcome.piece.layer == layer and outcome.tent() == :ours),
    needed: outcomes.count(outcome => outcome.piece.layer == layer) / 2 + 1,
  }
}

pub fn short_layers(outcomes: [Outcome]) -> List<Tally> {
  claim every layer: Layer {
    result.any(short => short.layer == layer) == is_short(layer, outcomes)
  }

  vital_layers.map(layer => tally(layer, outcomes)).filter(each => each.saved < each.needed)
}

pub fn ger_stands(outcomes: [Outcome]) -> Bool {
  claim result
    == (has_most(:felt, outcomes) and has_most(:roof, outcomes) and has_most(:walls, outcomes))

  short_layers(outcomes).is_empty()
}

pub spec fn is_short(layer: Layer, outcomes: [Outcome]) -> Bool {
  layer is :felt | :roof | :walls and not has_most(layer, outcomes)
}

spec fn has_most(layer: Layer, outcomes: [Outcome]) -> Bool {
  2 * outcomes.count(outcome => outcome.piece.layer == layer and outcome.tent() == :ours)
    > outcomes.count(outcome => outcome.piece.layer == layer)
}

pub fn winners(player_count: Size, outcomes: [Outcome]) -> List<Seat> {
  // Nobody wins while the family has half or less of a layer that it needs.
  claim result.is_empty() or every layer: Layer { not is_short(layer, outcomes) }

  // If the ger stands, a player wins just when nobody has more points.
  claim every seat in 0..player_count {
    result.has(seat)
      == (ger_stands(outcomes) and every other in 0..player_count {
        reckoning.score(other, outcomes).points() <= reckoning.score(seat, outcomes).points()
      })
  }

  if not ger_stands(outcomes) { return [] }
  points = List.filled_by(player_count, seat => reckoning.score(seat, outcomes).points())
  List
    .filled_by(player_count, seat => seat)
    .filter(seat => points.all(each => each <= points[seat]))
}
