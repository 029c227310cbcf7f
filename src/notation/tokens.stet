// The parser's state, and how it reads keywords, numbers and words in capitals.
part of notation

const keyword_letters = ascii_set("abcdefghijklmnopqrstuvwxyz")
const digits = ascii_set("0123456789")

// `spent` has the words that have already given their letters to a source.
type Parser { input: scan.Scanner, clue: Clue, spent: List<Span> = [] }

// Skips to the next token, and returns its offset.
fn Parser.here(edit self) -> Size {
  _ = @input.skip_to_token()
  @input.offset()
}

fn Parser.eat(edit self, keyword: Str) -> Bool { @input.eat_keyword(keyword, keyword_letters) }

fn Parser.number(edit self, highest: Int) -> Size {
  at = @input.offset()
  written = copy @input.eat_while(digits)
  @in_range(at, written, highest)
}

fn Parser.in_range(self, at: Size, written: Str, highest: Int) -> Size {
  if written.parse_digits(10) is some(number) and 1 <= number <= highest { return number }
  fail @input.error_at(at, "expected a number from 1 to {highest}")
}

// Reads a word in capitals, and returns its letters as they'd be written in the grid.
fn Parser.capitals(edit self) -> List<Char> { letters.of(@capitals_as_typed()) }

// Reads a word such as RAT, I'LL or ICE-CREAM.
fn Parser.capitals_as_typed(edit self) -> Text {
  at = @here()
  word = copy @input.eat_chars_while(char => {
    letters.is_in_word(char) or letters.is_dash(char) or letters.is_typed_apostrophe(char)
  })

  if letters.of(word).is_empty() or word.char_list().any(unicode.is_lower) {
    fail @input.error_at(at, "expected letters in capitals")
  }

  word
}
