// What counts as a letter in a crossword. Case, accents, spaces and punctuation never reach the
// grid.
import text_search
import unicode

// Digits count too, since a clue may hold a number and a few answers do.
pub fn is_letter(char: Char) -> Bool { unicode.is_letter(char) or unicode.is_digit(char) }

// An accent that's written as a character of its own still belongs to its word.
pub fn is_in_word(char: Char) -> Bool {
  is_letter(char) or unicode.category(char).label.starts_with("M")
}

// Hyphens count too, and so does the minus sign.
pub fn is_dash(char: Char) -> Bool { unicode.category(char) is :dash_punctuation or char == '−' }

// A sign is a part of what the words beside it say, as in £5, 50% or C++. Unicode classes a few of
// them as punctuation.
pub fn is_sign(char: Char) -> Bool {
  char is '%' | '#' | '&' | '@'
    or unicode.category(char) is :currency_symbol | :math_symbol | :other_symbol
}

// However a setter has typeset it, even as ‘ or ′. This is for a clue, which is pasted as it is.
pub fn is_apostrophe(char: Char) -> Bool { text_search.fold("{char}") == "'" }

// This is for a word in capitals, which the author types. What's heard is printed just as it's
// typed, so a mark that only looks like an apostrophe isn't let in.
pub fn is_typed_apostrophe(char: Char) -> Bool { char is '\'' | '’' }

// Such as a soft hyphen or a zero-width space. Each of the next three functions leaves out a
// different share of these, and says why.
fn prints_nothing(char: Char) -> Bool { unicode.is_default_ignorable(char) }

// Returns a clue as the picture prints it. A soft hyphen goes, so that it can't part its word. The
// rest stay, since some change how their neighbours look, as in an emoji.
pub fn as_printed(text: Str) -> Text { single_spaced(text.replace("\u{ad}", "")) }

// Returns the characters by which symbols are compared. Spaces go too. A control character stays,
// since the picture has a mark in its place, which a quote can name.
pub fn visible(text: Str) -> List<Char> {
  text.char_list().filter(char => not char.is_space() and not prints_nothing(char))
}

// Returns an enumeration as it's read. Spaces stay, since they part its lengths. Every control or
// format character goes, since a stray one would turn its check off unnoticed.
pub fn as_seen(enumeration: Str) -> Text {
  seen = enumeration.char_list().filter(char => {
    not prints_nothing(char) and unicode.category(char) is not (:control | :format)
  })

  single_spaced(text(seen))
}

fn single_spaced(text: Str) -> Text { unicode.words(text).join(" ") }

// Returns the letters of the text as they'd be written in the grid.
pub fn of(text: Str) -> List<Char> {
  folded = text_search.fold(unicode.nfd(unicode.fold_full(text)))
  unicode.upper(folded).char_list().filter(is_letter)
}

// Returns the letters of each word. Spaces and dashes part words, but an apostrophe doesn't.
pub fn by_word(text: Str) -> List<List<Char>> {
  words = unicode.split_where(text, char => char.is_space() or is_dash(char))
  words.map(word => of(word)).filter(word => not word.is_empty())
}

// Returns the size of each word in a clue's phrase. There a slash, a comma or an ellipsis parts
// words too, but the full stops of an abbreviation don't, and nor does the comma of 1,000.
pub fn word_sizes(phrase: Str) -> List<Size> {
  chars = phrase.replace("..", " ").char_list()
  var spaced = ""
  for at, char in chars {
    parts_words =
      char is '/' | ';' | ':' | '!' | '?' | '…' or char == ',' and not is_between_digits(chars, at)

    spaced.push_char(if parts_words { ' ' } else { char })
  }

  by_word(spaced).map(word => Size(word.size))
}

fn is_between_digits(chars: [Char], at: Size) -> Bool {
  0 < at < chars.size - 1 and unicode.is_digit(chars[at - 1]) and unicode.is_digit(chars[at + 1])
}

pub fn text(letters: [Char]) -> Text { letters.map(letter => "{letter}").join("") }

expect text(of("Café-au-lait, 4 o'clock!")) == "CAFEAULAIT4OCLOCK"
expect text(of("Straße")) == "STRASSE"
expect of(" ?! ").is_empty()

expect by_word("Jack-o'-lantern's\u{a0}top — ").map(word => text(word))
  == ["JACK", "O", "LANTERNS", "TOP"]

expect word_sizes("U.S. cat's...a/an;the:dog!so?if") == [2, 4, 1, 2, 3, 3, 2, 2]
