// Whatever part of the program reads a text has to agree on what its characters are.
import ./clue { Clue }
import ./notation

// Unicode's dashes, and the minus sign that's often typed for one.
pub fn dashes() -> List<Char> {
  ranges = unicode.category_ranges("Pd") else panic("it's a category")
  var all: List<Char> = ['−']
  for range in ranges.chunks(2) {
    for code in range[0]..=range[1] { all.push(Char.of(u32(code)) else panic("it's in Unicode")) }
  }

  all
}

test "every dash parts the words of a phrase and of an answer" {
  dash = each(dashes())
  expect word_sizes("ice{dash}cream") == [3, 5]

  word = "ICE{dash}CREAM"
  explanation =
    notation.parse("clue: Dessert\nanswer: {word}\nwordplay: synonym \"dessert\" {word}")
  expect explanation.answer.words() == ["ICE", "CREAM"]
  expect explanation.wordplay.size == 8
}

test "the clue, a symbol and an enumeration each leave out their own share of what can't be seen" {
  pasted = "a\u{ad}b\u{200b}c\u{1}d  e"
  expect as_printed(pasted) == "ab\u{200b}c\u{1}d e"
  expect text(visible(pasted)) == "abc\u{1}de"
  expect as_seen(pasted) == "abcd e"
}

test "a mark that only looks like an apostrophe is one in a clue, but not in a word in capitals" {
  mark = each('‘', '′')
  expect is_apostrophe(mark)
  expect notation.parse("clue: a\nanswer: ILL\nwordplay: synonym \"a\" I{mark}LL") fails _
}

// Some letters as they're typed, and as they may be printed.
table Spelling | typed: Str | printed: Str {
  plain        | "f"        | "F"
  acute        | "e"        | "é"
  combining    | "e"        | "e\u{301}"
  stroke       | "o"        | "ø"
  bar          | "l"        | "Ł"
  ligature     | "fi"       | "ﬁ"
  triple       | "ffl"      | "ﬄ"
  ash          | "ae"       | "Æ"
  ethel        | "oe"       | "œ"
  sharp        | "ss"       | "ß"
  big_sharp    | "ss"       | "ẞ"
  soft_hyphen  | "el"       | "e\u{ad}l"
  apostrophe   | "o's"      | "oʼs"
  space        | " "        | "\u{a0}"
}

// Returns the letters of each place where the phrase is in the clue.
fn tied(written: Str, phrase: Str) -> List<List<Char>> {
  clue = Clue(written)
  clue.find(phrase).map(span => of(clue.at(span)))
}

test "how a word is printed changes neither its letters nor its ties" (pieces: [Spelling; 8]) {
  typed = pieces.map(piece => piece.typed).join("")
  printed = pieces.map(piece => piece.printed).join("")
  expect of(printed) == typed.upper_ascii().char_list().filter(char => char is 'A'..='Z')
  expect word_sizes(printed) == word_sizes(typed)

  for start in 0..pieces.size {
    for end in start + 1..=pieces.size {
      phrase = pieces[start..end].map(piece => piece.typed).join("")
      expect tied(printed, phrase) == tied(typed, phrase)
      expect tied(typed, pieces[start..end].map(piece => piece.printed).join(""))
        == tied(typed, phrase)
    }
  }
}

test "no letter of any alphabet changes with its case or its normal form" {
  for code in 0..0x20000 {
    char = Char.of(u32(code)) else continue
    if not unicode.is_upper(char) and not unicode.is_lower(char) { continue }
    forms = [unicode.upper("{char}"), unicode.lower("{char}"), unicode.nfd("{char}")]
    expect forms.filter(form => of(form) != of("{char}")) == []
  }
}

table Term | printed: Str | size: Size | starts_with_digit: Bool | ends_with_digit: Bool {
  word     | "men"        | 3          | false                   | false
  digit    | "7"          | 1          | true                    | true
  thousand | "1,000"      | 4          | true                    | true
  lakhs    | "12,34,567"  | 7          | true                    | true
  decimal  | "2.5"        | 2          | true                    | true
  wide     | "１,５"      | 2          | true                    | true
  ordinal  | "1,000th"    | 6          | true                    | false
  road     | "A1"         | 2          | false                   | true
  money    | "£2,500"     | 4          | false                   | true
}

test "a phrase is parted between its words and numbers, and never inside one" {
  (first, second) = (each(Term.all), each(Term.all))
  between = each(" ", ", ", " ,", ",", ",,", "-", "/", ";", ":", "!", "?", "…", "...")
  is_one_number = between == "," and first.ends_with_digit and second.starts_with_digit
  sizes: List<Size> = if is_one_number {
    [first.size + second.size]
  } else {
    [first.size, second.size]
  }

  edge = each("", ",")
  expect word_sizes("{edge}{first.printed}{between}{second.printed}{edge}") == sizes
}
