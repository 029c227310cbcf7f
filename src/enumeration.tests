// How an enumeration is read, which answers it refuses, and where it puts the bars in the picture.
import scan
import ./clue { Clue }
import ./helpers { drawn, grid_of, pointed_refusal }

test "the enumeration is added up" {
  expect Clue("Cold dessert (3, 5)").enumeration?.total == 8
  expect Clue("Lamp (4-1-7)").enumeration?.total == 12
  expect Clue(each("Lamp", "Lamp (old)", "Lamp ()", "Lamp (4) lit")).enumeration is none
}

type Length = Int where 1 <= it <= 30

test "an enumeration is read however it's punctuated" (first: Length, others: List<Length>) {
  lengths = [first] + others
  between = each(",", ", ", " ", "-", " – ", "'", "’", ".", ";", "/")
  note = each("", ", 2 words", ", three words", ", hyphenated")
  clue = Clue("Lamp ({lengths.map(length => "{length}").join(between)}{note})")
  expect clue.enumeration?.total == lengths.sum(length => Int(length))
  expect clue.find("{first}").is_empty()
}

test "every dash parts the lengths" {
  dash = each(letters.dashes())
  expect Clue("Dessert (3{dash}5)").enumeration
    == Enumeration { printed: "(3{dash}5)", total: 8, breaks: [3] }
}

test "brackets with other words or a symbol in them are part of the clue" {
  clue = Clue("Lamp ({each("4 down", "see 4", "4, 5 down", "4 words", "4 or 5", "£4", "4%")})")
  expect clue.enumeration is none and clue.find("4").size == 1
}

// What a note can have before its ending.
table Remark | text: Str {
  number     | "two "
  phrase     | "in three "
  listed     | "All words, "
  dash       | "– "
  possessive | "setter’s; "
}

test "a note changes neither the total nor the breaks" (
  first: Length,
  others: [Length?; 3],
  remarks: [Remark?; 2],
  count: Length,
) {
  lengths = [first] + others.filter_map(length => length)
  remark = remarks.filter_map(word => word?.text).join("")
  endings = ["two words", "Two Words", "letters", "hyphenated", "Hyph."]
  notes = endings.map(ending => "{remark}{ending}")
    + ["{count} words", "{count}words", "{count}-words", "{count} words, {remark}hyphenated"]

  for between in [",", ", ", " ", "-", "'", ";"] {
    bare = lengths.map(length => "{length}").join(between)
    plain = Clue("Lamp ({bare})").enumeration else panic("it's an enumeration")
    for before in [" ", ",", ", ", ";", "; ", " , "] {
      for note in notes + notes.map(note => note.upper_ascii()) {
        printed = "({bare}{before}{note})"
        expect Clue("Lamp {printed}").enumeration == Enumeration { ..plain, printed }
      }
    }
  }
}

test "a number is a length unless it's directly before words" {
  note = each(" letters", " hyph.", " two words", ", words", " swords", " wordsearch letters")
  expect Clue("Lamp (3,5{note})").enumeration?.total == 8
}

test "brackets with no lengths, or with anything but a note after them, are part of the clue" {
  text = "Lamp " + each(
    "(4 WORDS)",
    "(4 words, hyphenated)",
    "(4 or 5 words)",
    "(4-5 words)",
    "(4, 2 or 3 words)",
    "(4 or 5 letters)",
    "(4 letters, 2 words)",
    "(4-letters)",
    "(4: two words)",
    "(4 hyph)",
    "(4 letters long)",
    "(see 4, two words)",
    "(4 letters).",
    "(4).",
    "[4]",
  )
  expect Clue(text).enumeration is none and Clue(text).find("4").size == 1
}

// Unicode's invisible characters, and the controls that aren't spaces.
fn invisibles() -> List<Char> {
  ignorable = unicode.property_ranges("Default_Ignorable_Code_Point") else panic("it's a property")
  annotation_marks = [0xfff9, 0xfffb]
  var all = List<Char>()
  for range in (ignorable + annotation_marks + [0, 8, 0xe, 0x1f, 0x7f, 0x84, 0x86, 0x9f]).chunks(
    2
  ) {
    for code in range[0]..=range[1] { all.push(Char.of(u32(code)) else panic("it's in Unicode")) }
  }

  all
}

test "no invisible character changes an enumeration, wherever it is in the brackets or after them" {
  brackets = each("(10)", "(4,1'4) ", "(3, 5; 2 words)", "(5 hyph.)", "(2 words)", "(5).")
  plain = Clue("Lamp {brackets}").enumeration
  for unseen in invisibles() {
    for at in 0..=brackets.size {
      expect Clue("Lamp {brackets[..at]}{unseen}{brackets[at..]}").enumeration == plain
    }
  }
}

test "invisible characters stay in the clue, and don't let its enumeration be tied" {
  text = "La\u{2060}mp \u{200b}( \u{200b} 4\u{200e}\u{200b}) \u{feff} \u{202c}"
  expect Clue(text).enumeration == Clue("Lamp ( 4)").enumeration and Clue(text).text == text
  expect Clue(text).find(each("4", "(", ")")).is_empty() and Clue(text).find("lamp").size == 1
}

test "an answer of the wrong length is refused before the wordplay is read" {
  expect pointed_refusal("clue: Pet (3)\nanswer: PUSS")
    == "PUSS <- the answer has 4 letters, but the clue says 3"
}

test "an answer is checked against an enumeration that has an apostrophe or counts its words" {
  enumeration = each("(4,1'4)", "(9, two words)")
  expect pointed_refusal("clue: Takeover {enumeration}\nanswer: COUP ETAT\nwordplay: \"takeover\"")
    == "COUP ETA <- the answer has 8 letters, but the clue says 9"
}

test "an answer with the wrong length and the wrong break is told of both" {
  expect pointed_refusal("clue: Desserts (5,3)\nanswer: ICE CREAMS") == """
    ICE CREA <- the answer has 9 letters, but the clue says 8
      the answer has a break after letter 3, but the clue says (5,3)
    """
}

// Returns the answer's squares, or else the line at which it's refused, and why.
fn under(enumeration: Str, answer: Str) -> Text {
  text =
    "clue: It {enumeration}\nanswer: {answer}\nwordplay: synonym \"it\" {answer.replace(" ", "")}"
  grid_of(drawn(text)) catch refusal {
    "line {scan.position(text, refusal.at).line}: {refusal.message}"
  }
}

test "an answer with a break that its enumeration doesn't have is refused" {
  expect under("(5,3)", "ICE CREAM")
    == "line 2: the answer has a break after letter 3, but the clue says (5,3)"
}

test "an answer that's written as one word gets its enumeration's bars" {
  expect under("(3,5)", each("ICECREAM", "ICE CREAM")) == "ICE|CREAM"
  expect under("(4,1'4)", each("COUPDETAT", "COUP D'ETAT")) == "COUP|DETAT"
}

// What an enumeration or an answer has between two letters.
table Gap    | mark: Str | parts_words: Bool {
  nothing    | ""        | false
  apostrophe | "'"       | false
  space      | " "       | true
  dash       | "-"       | true
}

fn with_gaps(gaps: [Gap; 3], mark: fn(Gap) -> Text) -> Text {
  "A{mark(gaps[0])}B{mark(gaps[1])}C{mark(gaps[2])}D"
}

fn enumeration_with(gaps: [Gap; 3]) -> Text {
  var lengths = "", length = 1
  for gap in gaps {
    if gap is not :nothing { lengths.add("{replace(edit length, 0)}{gap.mark}") }
    length += 1
  }

  "({lengths}{length})"
}

test "the bars are the enumeration's if it has several words, and otherwise the answer's" {
  promised = [each(Gap.all), each(Gap.all), each(Gap.all)]
  typed = [each(Gap.all), each(Gap.all), each(Gap.all)]
  enumeration = enumeration_with(promised)
  grid = under(enumeration, with_gaps(typed, gap => gap.mark))

  deciding = if promised.any(gap => gap.parts_words) { promised } else { typed }
  if any at in 0..3 { typed[at].parts_words and not deciding[at].parts_words } {
    expect grid.starts_with("line 2: ") and grid.ends_with(enumeration)
  } else {
    expect grid == with_gaps(deciding, gap => if gap.parts_words { "|" } else { "" })
  }
}

test "any mark between two lengths parts words, but for an apostrophe" {
  note = each("", ", two words", ", hyphenated")
  for mark in [",", ", ", " ", "-", " – ", "\u{2011}", ".", ";", "/", "+", "' ", ",’"] {
    expect under("(2{mark}3{note})", "ABCDE") == "AB|CDE"
    expect under("(2{mark}3{note})", "A BCDE").ends_with("(2{mark}3{note})")
  }

  for mark in ["'", "’", "‘", "ʼ", "′"] { expect under("(2,1{mark}2{note})", "ABCDE") == "AB|CDE" }
}

test "with one length or none, the answer's own breaks give the bars" {
  enumeration = each("", "(8)", "(8, two words)", "(8, 2 words)", "(8, hyphenated)", "[5,3]")
  expect under(enumeration, "ICE-CREAM") == "ICE|CREAM"
  expect under(enumeration, "ICECREAM") == "ICECREAM"
}

test "a note after the lengths doesn't spoil the enumeration" {
  enumeration = each("(3,5 two words)", "(3,5 hyphenated)", "(3,5; 2 words)")
  expect under(enumeration, each("ICE CREAM", "ICECREAM")) == "ICE|CREAM"
  expect under(enumeration, "ICE") == "line 2: the answer has 3 letters, but the clue says 8"
}

test "one length is checked though a note follows it" {
  expect under(each("(5 letters)", "(5 Letters)", "(5, Two Words)", "(5,hyph.)"), "CARE")
    == "line 2: the answer has 4 letters, but the clue says 5"
}

test "an enumeration that was pasted with an invisible character is still checked" {
  unseen = each("\u{200b}", "\u{200e}", "\u{202c}", "\u{2060}", "\u{feff}")
  expect under("(5,3){unseen}", "ICE CREAM")
    == "line 2: the answer has a break after letter 3, but the clue says (5,3)"
  expect under("(3,5){unseen}", "ICECREAM") == "ICE|CREAM"
  expect under("(1{unseen}0)", "KNIGHTHOOD") == "KNIGHTHOOD"
}

test "a length of 0 is no word" {
  expect under(each("(0,3,5)", "(3,0,5)", "(3,5,0)"), "ICECREAM") == "ICE|CREAM"
  expect under("(8,0)", "ICE CREAM") == "ICE|CREAM"
}
