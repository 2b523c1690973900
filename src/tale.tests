import ./errand { Verdict }
import ./samples { names, outcome_of }

test "an offer shows both answers alike" {
  expect ask(:hand_over(:stove, 1, "Tea?", "yes", "no"), names, 59.9s) == """

    You called to Bat:
      "Tea?"
    Two answers come back in Bat's voice.
      1. "yes"
      2. "no"
    Hand the iron stove toward 1 or 2. [60s]
    """
}

test "the results name the piece's true tent, and never the wind's author" {
  verdict = each(Verdict.all)
  text = results([outcome_of(:stove, verdict)], names)
  expect text.contains("Ann called: \"Tea?\"\n  Bat said: \"yes\"\n  The wind said: \"no\"\n")
  expect text.contains("the iron stove") and not text.contains("Cy")
  expect text.ends_with(if verdict.tent == :ours { "SAVED." } else { "LOST." })
}

expect results([Outcome { piece: :door }], names).ends_with("holding the orange door. LOST.")

expect waiting([], 7s) == "Waiting. [7s]"
expect waiting(names[..1], 10.499s) == "Waiting for Ann. [10s]"
expect waiting(names[..2], 41.5s) == "Waiting for Ann and Bat. [42s]"
expect waiting(names, 0s) == "Waiting for Ann, Bat and Cy. [0s]"
