import ./errand { Verdict }
import ./samples { outcome_of }

// Seat 0 calls for every piece, and seat 2 is the wind. The first few pieces of one layer are lost.
fn outcomes_losing(size: Size, layer: Layer, lost_count: Size, loss: Verdict) -> List<Outcome> {
  pieces = ger.for_family(size)
  List.filled_by(pieces.size, at => {
    verdict = if pieces[at].layer == layer and at % size < lost_count { loss } else { :unopposed }
    outcome_of(pieces[at], verdict)
  })
}

test "the ger needs more than half of its felt, roof and walls, and nothing else" {
  (size, needed): (Size, Size) = each((3, 2), (4, 3), (5, 3), (6, 4), (7, 4), (8, 5))
  layer = each(Layer.all)
  for saved in 0..=size {
    outcomes = outcomes_losing(size, layer, size - saved, :fooled)
    is_short = saved < needed and layer is not :hearth | :cover
    expect ger_stands(outcomes) == not is_short
    expect short_layers(outcomes) == if is_short { [Tally { layer, saved, needed }] } else { [] }
  }
}

expect winners(3, outcomes_losing(3, :roof, 1, :fooled)) == [2]
expect winners(3, outcomes_losing(3, :roof, 2, :fooled)) == []
expect winners(3, outcomes_losing(3, :roof, 1, :undecided)) == [0, 1, 2]
