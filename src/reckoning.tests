import ./errand { Cast, Handoff, Verdict }

fn outcome(piece: Piece, verdict: Verdict) -> Outcome {
  cast = Cast { caller: 0, friend: 1, wind: 2 }
  handoff = Handoff { cast, question: "Tea?", true_answer: "yes", false_answer: "no", verdict }
  Outcome { piece, handoff }
}

test "each way that an errand ends has its tent, its points and its voice" {
  outcomes = [
    outcome(:stove, :recognized),
    outcome(:chest, :fooled),
    outcome(:bedding, :undecided),
    outcome(:kettle, :unopposed),
    outcome(:fiddle, :unanswered),
    Outcome { piece: :saddle },
  ]

  expect pieces_in(:ours, outcomes) == [:stove, :kettle]
  expect pieces_in(:other, outcomes) == [:chest, :bedding, :fiddle, :saddle]
  expect believed_lies(outcomes) == [Lie { text: "no", voice: 1, author: 2, piece: :chest }]
  expect [0, 1, 2].map(seat => score(seat, outcomes).points()) == [1, 0, 2]
}
