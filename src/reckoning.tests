import ./samples { outcome_of }

test "each way that an errand ends has its tent, its points and its voice" {
  outcomes = [
    outcome_of(:stove, :recognized),
    outcome_of(:chest, :fooled),
    outcome_of(:bedding, :undecided),
    outcome_of(:kettle, :unopposed),
    outcome_of(:fiddle, :unanswered),
    Outcome { piece: :saddle },
  ]

  expect pieces_in(:ours, outcomes) == [:stove, :kettle]
  expect pieces_in(:other, outcomes) == [:chest, :bedding, :fiddle, :saddle]
  expect believed_lies(outcomes) == [Lie { text: "no", voice: 1, author: 2, piece: :chest }]
  expect [0, 1, 2].map(seat => score(seat, outcomes).points()) == [1, 0, 2]
}
