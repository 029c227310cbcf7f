fn found(text: Str, phrase: Str) -> List<Text> {
  clue = Clue(text)
  clue.find(phrase).map(span => "{span.start}:{clue.at(span)}")
}

test "a phrase is found as whole words, whatever its case, accents and punctuation" {
  expect found("In a spin, in time (4)", "in") == ["0:In", "11:in"]
  expect found("Sent   back, puddings", "back puddings") == ["5:back, puddings"]
  expect found("Doctor's café", "doctor") == ["0:Doctor"]
  expect found("Doctor’s cafe\u{301}", "doctor's CAFÉ") == ["0:Doctor’s cafe\u{301}"]
}

test "a part of a word, an empty phrase and the enumeration aren't found" {
  expect found("Spinning top (4)", each("spin", "", "?", "4", "spinning top hat")).is_empty()
  expect found("4 across (4)", "4") == ["0:4"]
}

test "a hyphen lets a phrase start or end inside a word" {
  expect found("Midnight in Amid", "mid-") == ["0:Mid"]
  expect found("Midnight, at night", "-night") == ["3:night", "13:night"]
  expect found("Spinning top", "-in-") == ["2:in", "5:in"]
}

test "a phrase can't have half of a ligature" {
  expect found("ﬁne", each("f-", "-ine")).is_empty() and found("ﬁne", "fi-") == ["0:ﬁ"]
}

test "a letter that prints nothing is still a letter" {
  expect found("a \u{3164} b", "\u{3164}") == ["2:\u{3164}"]
}

test "a clue is found in itself" (text: Text) {
  clue = Clue("Begin {text} end")
  expect clue.find(clue.text) == [Span { start: 0, end: clue.text.size }]
}

table Tile | written: Str | letter: Str {
  small    | "a"          | "a"
  capital  | "A"          | "a"
  other    | "b"          | "b"
  space    | " "          | ""
  comma    | ","          | ""
}

// Tries every stretch of an ASCII clue.
fn stretches(text: Str, word: Str, is_open_left: Bool, is_open_right: Bool) -> List<Span> {
  var spans = List<Span>()
  for start in 0..text.size {
    for end in start + 1..=text.size {
      if text[start].is_letter()
          and text[end - 1].is_letter()
          and (is_open_left or start == 0 or not text[start - 1].is_letter())
          and (is_open_right or end == text.size or not text[end].is_letter())
          and text[start..end].lower_ascii().replace(" ", "").replace(",", "") == word {
        spans.push(Span { start, end })
      }
    }
  }

  spans
}

test "a phrase is found wherever the clue has it, and nowhere else" (tiles: [Tile; 12]) {
  clue = Clue(tiles.map(tile => tile.written).join(""))
  for phrase in tiles.chunks(1).list() + tiles.chunks(3).list() {
    written = phrase.map(tile => tile.written).join("")
    word = phrase.map(tile => tile.letter).join("")
    if word.is_empty() { continue }  // ties.tests has the model for symbols.
    for (left, right) in [("", ""), ("-", ""), ("", "-"), ("-", "-")] {
      expect clue.find("{left}{written}{right}")
        == stretches(clue.text, word, left == "-", right == "-")
    }
  }
}
