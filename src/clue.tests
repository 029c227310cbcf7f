fn found(text: Str, phrase: Str) -> List<Text> {
  clue = Clue(text)
  clue.find(phrase).map(span => "{span.start}:{clue.at(span)}")
}

test "a phrase is found as whole words, whatever its case, accents and punctuation" {
  expect found("In a spin, in time (4)", "in") == ["0:In", "11:in"]
  expect found("Sent   back, puddings", "back puddings") == ["5:back, puddings"]
  expect found("Doctor's café", "doctor") == ["0:Doctor"]
  expect found("Doctor’s cafe\u{301}", "doctor's CAFÉ") == ["0:Doctor’s cafe\u{301}"]
}

test "a part of a word, an empty phrase and the enumeration aren't found" {
  expect found("Spinning top (4)", each("spin", "", "?", "4", "spinning top hat")).is_empty()
  expect found("4 across (4)", "4") == ["0:4"]
}

test "a hyphen lets a phrase start or end inside a word" {
  expect found("Midnight in Amid", "mid-") == ["0:Mid"]
  expect found("Midnight, at night", "-night") == ["3:night", "13:night"]
  expect found("Spinning top", "-in-") == ["2:in", "5:in"]
}

test "the enumeration is added up" {
  expect Clue("Cold dessert (3, 5)").enumeration == 8
  expect Clue("Lamp (4-1-7)").enumeration == 12
  expect Clue(each("Lamp", "Lamp (old)", "Lamp ()", "Lamp (4) lit")).enumeration is none
}

test "a clue is found in itself" (text: Text) {
  clue = Clue("Begin {text} end")
  expect clue.find(clue.text) == [Span { start: 0, end: clue.text.size }]
}
