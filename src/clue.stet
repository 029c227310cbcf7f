// A clue, and the phrases in it that an explanation can be tied to.
import unicode
import ./letters

// A stretch of a clue's text, in bytes.
pub data Span { start: Size, end: Size }

pub fn Span.overlaps(self, other: Span) -> Bool { @start < other.end and other.start < @end }

// A letter of the clue with its accents. It can stand for more than one in the grid, as ß does.
type Glyph { span: Span, letters: List<Char> }

pub type Clue {
  pub readonly text: Text,
  // The total of the lengths in brackets at the clue's end, if it has them.
  pub readonly enumeration: Int?,
  glyphs: List<Glyph>,
}

pub fn Clue.new(written: Str) -> Clue {
  text = unicode.words(written).join(" ")
  if split_enumeration(text) is some((body, total)) {
    return Clue { text, enumeration: total, glyphs: glyphs_in(body) }
  }

  Clue { text, enumeration: none, glyphs: glyphs_in(text) }
}

// Returns each place where the phrase stands in the clue, whatever its case, accents and
// punctuation. It has to start and end where a word does, except on a side where it has a hyphen:
// "mid-" and "-night" are both in "midnight".
pub fn Clue.find(self, phrase: Str) -> List<Span> {
  wanted = glyphs_in(phrase).map(glyph => glyph.letters)
  var places = List<Span>()
  if wanted.is_empty() { return places }

  for start in 0..=@glyphs.size - wanted.size {
    end = start + wanted.size
    if (phrase.starts_with("-") or @is_word_break(start))
        and (phrase.ends_with("-") or @is_word_break(end))
        and @glyphs[start..end].map(glyph => glyph.letters) == wanted {
      places.push(Span { start: @glyphs[start].span.start, end: @glyphs[end - 1].span.end })
    }
  }

  places
}

pub fn Clue.at(self, span: Span) -> Str { @text[span.start..span.end] }

// Any punctuation parts words here, so that "doctor" can be tied in "doctor's".
fn Clue.is_word_break(self, before: Size) -> Bool {
  before == 0 or before == @glyphs.size or @glyphs[before - 1].span.end < @glyphs[before].span.start
}

fn glyphs_in(text: Str) -> List<Glyph> {
  var glyphs = List<Glyph>(), start = 0
  for grapheme in unicode.graphemes(text) {
    span = Span { start, end: start + grapheme.size }
    given = letters.of(grapheme)
    if not given.is_empty() { glyphs.push(Glyph { span, letters: given }) }
    start = span.end
  }

  glyphs
}

// Takes "(3,5)", "(4,1'4)" or "(8, two words)" off the end of a clue, and adds up its lengths.
fn split_enumeration(text: Str) -> (Str, Int)? {
  (body, bracketed) = text.cut_last('(')
  inside = without_note(try (try bracketed).strip_suffix(")")).trim()
  if not (try inside.bytes.first()).is_digit() or not (try inside.bytes.last()).is_digit() {
    return none
  }

  pieces = unicode.split_where(inside, char => not letters.is_letter(char))
  var total = 0
  for length in pieces.filter(piece => not piece.is_empty()) {
    total = try total.checked_add(try length.parse_digits(10))
  }

  (body, total)
}

fn without_note(enumeration: Str) -> Str {
  (lengths, some(note)) = enumeration.cut_last(',') else return enumeration
  if note.ends_with("words") or note.ends_with("hyphenated") { lengths } else { enumeration }
}
