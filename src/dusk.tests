import ./errand { Verdict }
import ./samples { outcomes_of }

test "dusk comes just when lies alone keep the ger from standing" (others: [Verdict; 9]) {
  kinds: List<Verdict> = [:recognized, :fooled, :undecided]
  vital = List.filled_by(3, _ => each(kinds)) + each(others[..6], [Verdict.unopposed; 6][..])
  outcomes = outcomes_of(others[3..] + vital)
  var listed = List<Piece>(), is_hopeless = false
  for layer in outcomes[6..].chunks(3) {
    verdicts = layer.filter_map(outcome => outcome.handoff?.verdict)
    if verdicts.count(verdict => verdict is :recognized | :unopposed) >= 2 { continue }
    if verdicts.count(verdict => verdict is :undecided | :unanswered) >= 2 { is_hopeless = true }
    for at, outcome in layer {
      if verdicts[at] == :fooled { listed.push(outcome.piece) }
    }
  }

  expect is_called_for(outcomes) == (not listed.is_empty() and not is_hopeless)
  expect Dusk(3, outcomes).pieces == listed
}

// Seat 2 took the stove, the crown and the door, and seat 0 the roof felt, the west poles and the
// west lattice. The roof and the walls are short.
fn sample_outcomes() -> List<Outcome> {
  lost = [0, 7, 9, 10, 12, 13]
  outcomes_of(List.filled_by(15, at => if lost.has(at) { Verdict.fooled } else { :recognized }))
}

test "a player's hand has their score, and just the listed pieces that they took" {
  dusk = Dusk(3, sample_outcomes())
  expect dusk.pieces == [:crown, :west_poles, :door, :west_lattice]
  expect dusk.hand(0) == Hand { points: 8, taken: [:west_poles, :west_lattice] }
  expect dusk.hand(1) == Hand { points: 2, taken: [] }
  expect dusk.hand(2) == Hand { points: 11, taken: [:crown, :door] }
}

fn Dusk.try_line(edit self, seat: Seat, line: Str) -> Bool {
  @choose(seat, read_choice(line) else panic("not a command: {line}"))
}

test "a later choice replaces an earlier one, and a repeated number counts once" {
  (line, given): (Str, List<Piece>) = each(
    ("/give 3", [:door]),
    ("/GIVE 3 1 3", [:crown, :door]),
    ("/give 1 1", [:crown]),
    ("/Keep", []),
  )
  var dusk = Dusk(3, sample_outcomes())
  expect dusk.try_line(2, each("/give 1", "/keep")) and dusk.try_line(2, line)
  expect dusk.hand(2).given == given and not dusk.waits_for(2) and dusk.waits_for(0)
  expect dusk.finish(sample_outcomes())
      .filter(outcome => outcome.is_given_back)
      .map(outcome => outcome.piece)
    == given
}

test "any other /give is refused whole" {
  var dusk = Dusk(3, sample_outcomes())
  if each(true, false) { expect dusk.try_line(2, "/give 3") }
  before = copy dusk
  rest = each(
    "",
    " 1 2",
    " 0",
    " 5",
    " roof",
    " 1 roof",
    " 1,3",
    " +1",
    " -1",
    " 1.0",
    " {"9".repeat(30)}",
  )
  expect not dusk.try_line(2, "/give{rest}") and not dusk.try_line(2, "/keep 1")
  expect not dusk.try_line(1, "/give 1")
  expect dusk == before
}

expect ["", "/", "give 1", "/give1", "/keeper", "/who"].all(line => read_choice(line) is none)

expect [
  "1",
  "1 3",
  "1, 3",
  "0",
  "9".repeat(30),
  "give",
  "give 1",
  "Give 1 3",
  "keep",
  "KEEP\u{200b}",
].all(line => is_slip(line))

expect not [
  "", ",", "and", "give it back", "give 1 back, Bat", "keep it", "1 is mine", "I give 1",
].any(line => is_slip(line))
