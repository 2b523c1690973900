fn new_steppe() -> Steppe { Steppe { timing: Timing { turn: 60s, pause: 8s } } }

test "a disbanded camp's players are let go, and leave nothing behind" {
  var state = new_steppe(), tx = Tx.for_test()
  ann = state.join(edit tx, "gobi", "Ann", "")
  state.disband(edit tx, "gobi")
  expect state.take_mail(ann).is_last

  // Her connection ends only after a new camp has taken the name.
  bat = state.join(edit tx, "gobi", "Bat", "")
  state.leave(edit tx, "gobi", ann)
  expect state.camps.at("gobi").sessions() == [bat]
  state.leave(edit tx, "gobi", bat)
  expect state.camps.is_empty() and state.outboxes.is_empty()
}
