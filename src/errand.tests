import random
import unicode

fn new_errand() -> Errand {
  Errand(:stove, Cast { caller: 0, friend: 1, wind: 2 }, "Tea?")
}

test "a blank question takes the suggestion" {
  (line, question) = each(("", "Tea?"), ("Milk?", "Milk?"))
  var errand = new_errand()
  expect errand.waits_for(:call) == 0
  expect errand.accept(:call, line)
  expect errand.waits_for(:call) is none
  expect errand.prompt(:answer) == :answer(0, question)
  expect errand.prompt(:impersonate) == :impersonate(0, 1, question)
}

test "a blank answer and a third voice are refused" {
  var errand = new_errand()
  expect not errand.accept(each(Step.answer, Step.impersonate), "")
  expect errand.waits_for(:answer) == 1 and errand.waits_for(:impersonate) == 2
  expect errand.accept(:answer, "yes") and errand.accept(:impersonate, "no")
  expect not errand.accept(:hand_over, each("", "0", "3", "12", "yes"))
  expect errand.waits_for(:hand_over) == 0
  expect errand.finish().verdict == :undecided
}

test "with an answer missing there's nothing to pick, and the friend's decides" {
  (steps, tent): (List<Step>, Tent) =
    each(([], :other), ([:impersonate], :other), ([:answer], :ours))
  var errand = new_errand()
  for step in steps { expect errand.accept(step, "here") }
  expect errand.waits_for(:hand_over) is none and errand.prompt(:hand_over) is none
  expect errand.finish().verdict.tent == tent
}

test "the real answer is first about half of the time" {
  var firsts = 0
  for _ in 0..2000 {
    var errand = new_errand()
    expect errand.accept(:answer, "real") and errand.accept(:impersonate, "false")
    if errand.prompt(:hand_over) is some(:hand_over(_, _, _, "real", "false")) { firsts += 1 }
  }

  expect 850 < firsts < 1150
}

test "if the answers are the same, both are shown, and either counts as the friend's" {
  var errand = Errand { ..new_errand(), true_side: each(Side.all) }
  expect errand.accept(:answer, "yes") and errand.accept(:impersonate, "yes")
  expect errand.prompt(:hand_over) == :hand_over(:stove, 1, "Tea?", "yes", "yes")
  expect errand.accept(:hand_over, each("1", "2"))
  expect errand.finish().verdict == :recognized
}

expect not answers_agree("Yes", "Yes, very") and not answers_agree("?", "...")

// Each row has ways to write the same words, and no two rows are the same.
const sayings: List<List<Text>> = [
  ["Yes", "yes", "YES"],
  ["Yes, very", "yes, VERY"],
  ["Yes,", "yes,"],
  ["...yes", "...Yes"],
  ["y.es"],
  ["Тийм", "ТИЙМ"],
  ["Straße", "STRASSE"],
  ["café", "CAFE\u{301}"],
  ["cafe"],
  ["🐫"],
  [""],
]

const endings: List<Text> = ["", ".", "?", "!!", "...", " ?! ."]

// Returns each answer with the row that it's from.
fn all_answers() -> List<(Int, Text)> {
  var answers = List<(Int, Text)>()
  for row, spellings in sayings {
    for words in spellings { answers.extend(endings.map(ending => (row, words + ending))) }
  }

  answers.filter(((_, answer)) => not answer.is_empty())
}

test "a caller saves the piece just when the answer that they pick agrees with their friend's" {
  (true_side, line): (Side, Str) = (each(Side.all), each("1", "2"))
  picks_truth = (true_side == :first) == (line == "1")
  answers = all_answers()
  for (true_row, truth) in answers {
    for (false_row, lie) in answers {
      var errand = Errand { ..new_errand(), true_side }
      expect errand.accept(:answer, truth) and errand.accept(:impersonate, lie)
      expect errand.finish().verdict == :undecided
      expect errand.accept(:hand_over, line)

      is_all_marks = sayings[true_row] == [""]
      agrees = if is_all_marks { truth == lie } else { true_row == false_row }
      verdict: Verdict = if picks_truth or agrees { :recognized } else { :fooled }
      expect (truth, lie, errand.finish().verdict) == (truth, lie, verdict)
    }
  }
}

expect answers_agree("I don’t know", "i don't know.") and answers_agree("Yes", "Yes\u{200b}")
expect not answers_agree("I don’t", "I dont") and not answers_agree("a part", "a\u{200b}part")

test "an invisible character makes no difference, wherever it is in an answer" {
  unseen = each("\u{200b}", "\u{ad}", "\u{fe0f}", "\u{2800}", "\u{3164}")
  answer = each("Yes, I don't. !", "cafe\u{301}", "?!")
  for at in 0..=answer.char_count() {
    chars = answer.char_list().map(c => "{c}")
    marked = chars[..at].join("") + unseen + chars[at..].join("")
    expect answers_agree(marked, answer) and answers_agree(answer, marked)
    expect not answers_agree(marked, "?")
  }

  expect answers_agree("{unseen} not {unseen} yet {unseen}", "Not yet.")
}

// Each row has the ways to type one letter, in either case and in any language.
const letters: List<List<Text>> = [
  ["i", "I", "ı", "İ", "I\u{307}", "i\u{307}"],
  ["î", "Î", "ı\u{302}", "İ\u{302}"],
  ["ị", "Ị", "İ\u{323}", "Ị\u{307}"],
  ["l", "L"],
  ["o", "O"],
  ["ö", "Ö", "O\u{308}"],
  ["z", "Z"],
  ["ż", "Ż", "Z\u{307}"],
  ["σ", "ς", "Σ"],
  ["і", "І"],
]

fn spelled(rows: [Int], edit rng: random.Rng) -> Text {
  rows.map(row => rng.choice(letters[row]) else panic("no letter")).join("")
}

test "two answers agree, and two names are the same, just if they have the same letters" (
  seed: u32,
) {
  var rng = random.new(seed)
  rows = List.filled_by(1 + rng.below(5), _ => rng.below(letters.size))
  for at in 0..rows.size {
    for row in 0..letters.size {
      var other_rows = copy rows
      other_rows[at] = row
      (one, another) = (spelled(rows, edit rng), spelled(other_rows, edit rng))
      is_same = rows == other_rows
      expect (one, another, answers_agree(one, another)) == (one, another, is_same)
      expect (one, another, typed.is_same_name(one, another)) == (one, another, is_same)
    }
  }
}

test "every letter agrees with its own capital, and with its own small letter" {
  for code in 0..0x20000 {
    c = Char.of(u32(code)) else continue
    for other in [unicode.upper_char(c), unicode.lower_char(c)] {
      if other == c { continue }
      expect (c, answers_agree("{c}", "{other}"), typed.is_same_name("{c}", "{other}"))
        == (c, true, true)
    }
  }
}
