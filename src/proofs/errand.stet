// Proves that an errand doesn't show which answer is real, and judges the caller's pick fairly.
// Nothing calls these functions.
part of errand

// The errand in which the friend and the wind wrote each other's answers, or kept each other's
// silence, and the coin fell the other way.
spec fn Errand.mirrored(self) -> Errand {
  true_side: Side = if @true_side == :first { :second } else { :first }
  Errand { ..self, true_answer: @false_answer, false_answer: @true_answer, true_side }
}

// Whatever a caller is shown, they'd be shown just the same if the other answer were the real one.
pub proof fn order_betrays_nothing(errand: Errand) {
  claim errand.prompt(:hand_over) == errand.mirrored().prompt(:hand_over)
  claim errand.waits_for(:hand_over) == errand.mirrored().waits_for(:hand_over)
}

// Before the handing over, the coin makes no difference to anything that anyone is asked.
pub proof fn coin_is_unseen_until_the_handing_over(errand: Errand, true_side: Side, step: Step) {
  require step != :hand_over
  claim errand.prompt(step) == Errand { ..errand, true_side }.prompt(step)
  claim errand.waits_for(step) == Errand { ..errand, true_side }.waits_for(step)
}

// An errand keeps no trace of which answer came first.
pub fn timing_betrays_nothing(errand: Errand, truth: Str, lie: Str) -> Bool {
  claim result

  var friend_first = errand, wind_first = errand
  _ = friend_first.accept(:answer, truth)
  _ = friend_first.accept(:impersonate, lie)
  _ = wind_first.accept(:impersonate, lie)
  _ = wind_first.accept(:answer, truth)
  friend_first == wind_first
}

// A caller is shown both answers, and saves the piece just when they pick the friend's words, or
// words that agree with them.
pub fn pick_is_judged_fairly(errand: Errand, truth: Str, lie: Str, picks_first: Bool) -> Bool {
  require not truth.is_empty(), not lie.is_empty()
  claim result

  var played = errand
  _ = played.accept(:answer, truth)
  _ = played.accept(:impersonate, lie)
  some(:hand_over(_, _, _, first, second)) = played.prompt(:hand_over) else return false
  (picked, passed_over) = if picks_first { (first, second) } else { (second, first) }
  _ = played.accept(:hand_over, if picks_first { "1" } else { "2" })
  verdict = played.finish().verdict
  if picked == truth {
    passed_over == lie and verdict == :recognized and verdict.tent == :ours
  } else if answers_agree(truth, lie) {
    picked == lie and passed_over == truth and verdict == :recognized and verdict.tent == :ours
  } else {
    picked == lie and passed_over == truth and verdict == :fooled and verdict.tent == :other
  }
}
