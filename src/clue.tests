fn found(text: Str, phrase: Str) -> List<Text> {
  clue = Clue(text)
  clue.find(phrase).map(span => "{span.start}:{clue.at(span)}")
}

test "a phrase is found as whole words, whatever its case, accents and punctuation" {
  expect found("In a spin, in time (4)", "in") == ["0:In", "11:in"]
  expect found("Sent   back, puddings", "back puddings") == ["5:back, puddings"]
  expect found("Doctor's café", "doctor") == ["0:Doctor"]
  expect found("Doctor’s cafe\u{301}", "doctor's CAFÉ") == ["0:Doctor’s cafe\u{301}"]
}

test "a part of a word, an empty phrase and the enumeration aren't found" {
  expect found("Spinning top (4)", each("spin", "", "?", "4", "spinning top hat")).is_empty()
  expect found("4 across (4)", "4") == ["0:4"]
}

test "a hyphen lets a phrase start or end inside a word" {
  expect found("Midnight in Amid", "mid-") == ["0:Mid"]
  expect found("Midnight, at night", "-night") == ["3:night", "13:night"]
  expect found("Spinning top", "-in-") == ["2:in", "5:in"]
}

test "a phrase can't have half of a ligature" {
  expect found("ﬁne", each("f-", "-ine")).is_empty() and found("ﬁne", "fi-") == ["0:ﬁ"]
}

test "a letter that prints nothing is still a letter" {
  expect found("a \u{3164} b", "\u{3164}") == ["2:\u{3164}"]
}

test "the enumeration is added up" {
  expect Clue("Cold dessert (3, 5)").enumeration?.total == 8
  expect Clue("Lamp (4-1-7)").enumeration?.total == 12
  expect Clue(each("Lamp", "Lamp (old)", "Lamp ()", "Lamp (4) lit")).enumeration is none
}

type Length = Int where 1 <= it <= 30

test "an enumeration is read however it's punctuated" (first: Length, others: List<Length>) {
  lengths = [first] + others
  between = each(",", ", ", " ", "-", " – ", "'", "’", ".", ";", "/")
  note = each("", ", 2 words", ", three words", ", hyphenated")
  clue = Clue("Lamp ({lengths.map(length => "{length}").join(between)}{note})")
  expect clue.enumeration?.total == lengths.sum(length => Int(length))
  expect clue.find("{first}").is_empty()
}

test "brackets with other words or a symbol in them are part of the clue" {
  clue = Clue("Lamp ({each("4 down", "see 4", "4, 5 down", "4 words", "4 or 5", "£4", "4%")})")
  expect clue.enumeration is none and clue.find("4").size == 1
}

// What a note can have before its ending.
table Remark | text: Str {
  number     | "two "
  phrase     | "in three "
  listed     | "All words, "
  dash       | "– "
  possessive | "setter’s; "
}

test "a note changes neither the total nor the breaks" (
  first: Length,
  others: [Length?; 3],
  remarks: [Remark?; 2],
  count: Length,
) {
  lengths = [first] + others.filter_map(length => length)
  remark = remarks.filter_map(word => word?.text).join("")
  endings = ["two words", "Two Words", "letters", "hyphenated", "Hyph."]
  notes = endings.map(ending => "{remark}{ending}")
    + ["{count} words", "{count}words", "{count}-words", "{count} words, {remark}hyphenated"]

  for between in [",", ", ", " ", "-", "'", ";"] {
    bare = lengths.map(length => "{length}").join(between)
    plain = Clue("Lamp ({bare})").enumeration else panic("it's an enumeration")
    for before in [" ", ",", ", ", ";", "; ", " , "] {
      for note in notes + notes.map(note => note.upper_ascii()) {
        printed = "({bare}{before}{note})"
        expect Clue("Lamp {printed}").enumeration == Enumeration { ..plain, printed }
      }
    }
  }
}

test "a number is a length unless it's directly before words" {
  note = each(" letters", " hyph.", " two words", ", words", " swords", " wordsearch letters")
  expect Clue("Lamp (3,5{note})").enumeration?.total == 8
}

test "brackets with no lengths, or with anything but a note after them, are part of the clue" {
  text = "Lamp " + each(
    "(4 WORDS)",
    "(4 words, hyphenated)",
    "(4 or 5 words)",
    "(4-5 words)",
    "(4, 2 or 3 words)",
    "(4 or 5 letters)",
    "(4 letters, 2 words)",
    "(4-letters)",
    "(4: two words)",
    "(4 hyph)",
    "(4 letters long)",
    "(see 4, two words)",
    "(4 letters).",
    "(4).",
    "[4]",
  )
  expect Clue(text).enumeration is none and Clue(text).find("4").size == 1
}

// Unicode's invisible characters, and the controls that aren't spaces.
fn invisibles() -> List<Char> {
  ignorable = unicode.property_ranges("Default_Ignorable_Code_Point") else panic("it's a property")
  annotation_marks = [0xfff9, 0xfffb]
  var all = List<Char>()
  for range in (ignorable + annotation_marks + [0, 8, 0xe, 0x1f, 0x7f, 0x84, 0x86, 0x9f]).chunks(
    2
  ) {
    for code in range[0]..=range[1] { all.push(Char.of(u32(code)) else panic("it's in Unicode")) }
  }

  all
}

test "no invisible character changes an enumeration, wherever it is in the brackets or after them" {
  brackets = each("(10)", "(4,1'4) ", "(3, 5; 2 words)", "(5 hyph.)", "(2 words)", "(5).")
  plain = Clue("Lamp {brackets}").enumeration
  for unseen in invisibles() {
    for at in 0..=brackets.size {
      expect Clue("Lamp {brackets[..at]}{unseen}{brackets[at..]}").enumeration == plain
    }
  }
}

test "invisible characters stay in the clue, and don't let its enumeration be tied" {
  text = "La\u{2060}mp \u{200b}( \u{200b} 4\u{200e}\u{200b}) \u{feff} \u{202c}"
  expect Clue(text).enumeration == Clue("Lamp ( 4)").enumeration and Clue(text).text == text
  expect found(text, each("4", "(", ")")).is_empty() and found(text, "lamp").size == 1
}

test "a clue is found in itself" (text: Text) {
  clue = Clue("Begin {text} end")
  expect clue.find(clue.text) == [Span { start: 0, end: clue.text.size }]
}

table Tile | written: Str | letter: Str {
  small    | "a"          | "a"
  capital  | "A"          | "a"
  other    | "b"          | "b"
  space    | " "          | ""
  comma    | ","          | ""
}

// Tries every stretch of an ASCII clue.
fn stretches(text: Str, word: Str, is_open_left: Bool, is_open_right: Bool) -> List<Span> {
  var spans = List<Span>()
  for start in 0..text.size {
    for end in start + 1..=text.size {
      if text[start].is_letter()
          and text[end - 1].is_letter()
          and (is_open_left or start == 0 or not text[start - 1].is_letter())
          and (is_open_right or end == text.size or not text[end].is_letter())
          and text[start..end].lower_ascii().replace(" ", "").replace(",", "") == word {
        spans.push(Span { start, end })
      }
    }
  }

  spans
}

test "a phrase is found wherever the clue has it, and nowhere else" (tiles: [Tile; 12]) {
  clue = Clue(tiles.map(tile => tile.written).join(""))
  for phrase in tiles.chunks(1).list() + tiles.chunks(3).list() {
    written = phrase.map(tile => tile.written).join("")
    word = phrase.map(tile => tile.letter).join("")
    if word.is_empty() { continue }  // ties.tests has the model for symbols.
    for (left, right) in [("", ""), ("-", ""), ("", "-"), ("-", "-")] {
      expect clue.find("{left}{written}{right}")
        == stretches(clue.text, word, left == "-", right == "-")
    }
  }
}
