fn seats(count: Size) -> List<Seat> { List.filled_by(count, at => at) }

fn deal(players: [Seat], piece_count: Size) -> Round {
  Round.deal(0, players, Piece.all[..piece_count], List.filled(piece_count, "Tea?"))
}

test "each player calls once, is called once and is the wind once" {
  players = seats(each(3..=8))
  casts = draw_casts(each(0..5), players)
  expect casts.map(cast => cast.caller).sorted() == players
  expect casts.map(cast => cast.friend).sorted() == players
  expect casts.map(cast => cast.wind).sorted() == players
}

test "a caller goes through their friends in turn, and can't tell who the wind will be" {
  expect List.filled_by(5, number => draw_casts(number, seats(4))[0].friend) == [1, 2, 3, 1, 2]
  winds = Set.of(List.filled_by(200, _ => draw_casts(0, seats(6))[0].wind))
  expect winds == Set.of([2, 3, 4, 5])
}

test "each player is asked for a question, their own answer, a false one and a pick" {
  var round = deal([0, 2, 5], 3)
  for seat in [0, 2, 5] {
    expect round.prompt(seat) is some(:call(_, _, "Tea?"))
    expect round.reply(seat, "from {seat}")
    expect not round.waits_for(seat) and not round.reply(seat, "again")
  }

  expect round.next_phase()
  expect round.prompt(0) == :answer(5, "from 5")
  expect not round.reply(1, "I have no part")
  for seat in [0, 2, 5] { expect round.reply(seat, "true {seat}") }
  expect round.prompt(0) == :impersonate(2, 5, "from 2")
  for seat in [0, 2, 5] { expect round.reply(seat, "false {seat}") }
  expect not round.waits_for(0)

  expect round.next_phase()
  some(:hand_over(_, 2, "from 0", first, second)) = round.prompt(0) else panic("no offer")
  expect Set.of([first, second]) == Set.of<Text>(["true 2", "false 5"])
  expect round.reply(0, if first == "true 2" { "1" } else { "2" })
  expect not round.next_phase()
  saved = round.finish().filter(outcome => outcome.tent() == :ours)
  expect saved.map(outcome => outcome.handoff?.cast.caller) == [0]
}

test "the pieces that nobody holds are the least needed, and go to the wind" {
  outcomes = deal([0, 1, 2], 5).finish()
  expect outcomes[3..] == [Outcome { piece: :kettle }, Outcome { piece: :low_table }]
  expect outcomes[3].tent() == :other
}
