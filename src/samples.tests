// Made-up outcomes, for tests of what's worked out from them.
import ./errand { Cast, Handoff, Verdict }
import ./ger { Piece }
import ./round { Outcome }

pub const names: List<Text> = ["Ann", "Bat", "Cy"]

// Ann calls to Bat, and Cy is the wind.
pub fn outcome_of(piece: Piece, verdict: Verdict) -> Outcome {
  cast = Cast { caller: 0, friend: 1, wind: 2 }
  handoff = Handoff { cast, question: "Tea?", true_answer: "yes", false_answer: "no", verdict }
  Outcome { piece, handoff }
}

// A game for three. Each piece's position gives its cast and numbers its answers. Nobody holds the
// pieces after the last verdict.
pub fn outcomes_of(verdicts: [Verdict]) -> List<Outcome> {
  pieces = ger.for_family(3)
  List.filled_by(pieces.size, at => Outcome {
    piece: pieces[at],
    handoff: verdicts.get(at).map(verdict => Handoff {
      cast: Cast { caller: at % 3, friend: (at + 1) % 3, wind: (at + 2) % 3 },
      question: "Tea?",
      true_answer: "truth {at}",
      false_answer: "lie {at}",
      verdict,
    }),
  })
}
