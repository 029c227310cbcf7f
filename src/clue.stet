// A clue, and the phrases in it that an explanation can be tied to.
import unicode
import ./letters

// A stretch of a clue's text, in bytes.
pub data Span { start: Size, end: Size }

pub fn Span.overlaps(self, other: Span) -> Bool { @start < other.end and other.start < @end }

type Word { span: Span, letters: List<Char> }

pub type Clue {
  pub readonly text: Text,
  // The total of the lengths in brackets at the clue's end, if it has them.
  pub readonly enumeration: Int?,
  words: List<Word>,
}

pub fn Clue.new(written: Str) -> Clue {
  text = unicode.words(written).join(" ")
  if split_enumeration(text) is some((body, total)) {
    return Clue { text, enumeration: total, words: words_in(body) }
  }

  Clue { text, enumeration: none, words: words_in(text) }
}

// Returns each place where the phrase stands in the clue as whole words, whatever their case,
// accents and punctuation.
pub fn Clue.find(self, phrase: Str) -> List<Span> {
  wanted = words_in(phrase).map(word => word.letters)
  var places = List<Span>()
  if wanted.is_empty() { return places }

  for first in 0..=@words.size - wanted.size {
    run = @words[first..first + wanted.size]
    if run.map(word => word.letters) == wanted {
      places.push(Span { start: run[0].span.start, end: run[run.size - 1].span.end })
    }
  }

  places
}

pub fn Clue.at(self, span: Span) -> Str { @text[span.start..span.end] }

// Any punctuation parts words here, so that "doctor" can be tied in "doctor's".
fn words_in(text: Str) -> List<Word> {
  var spans = List<Span>()
  for (start, char) in unicode.char_indices(text) {
    if not letters.is_in_word(char) { continue }
    end = start + char.utf8_size()
    if edit spans.last() is some(word) and word.end == start {
      word.end = end
    } else {
      spans.push(Span { start, end })
    }
  }

  spans.map(span => Word { span, letters: letters.of(text[span.start..span.end]) })
}

// Takes "(3,5)" or "(4-4)" off the end of a clue, and adds up its lengths.
fn split_enumeration(text: Str) -> (Str, Int)? {
  (body, bracketed) = text.cut_last('(')
  lengths = try (try bracketed).strip_suffix(")")
  var total = 0
  for length in unicode.split_where(lengths, char => char is ',' | '-' | '–') {
    total = try total.checked_add(try length.trim().parse_digits(10))
  }

  (body, total)
}
