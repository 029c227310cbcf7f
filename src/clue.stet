// A clue, and the phrases in it that an explanation can be tied to.
import unicode
import ./letters

// A stretch of a clue's text, in bytes.
pub data Span { start: Size, end: Size }

pub fn Span.overlaps(self, other: Span) -> Bool { @start < other.end and other.start < @end }

// A letter as it's written in the grid, and where the clue has it. The two letters of ß or ﬁ have
// the same span.
type Glyph { span: Span, letter: Char }

const soft_hyphen = "\u{ad}"

pub type Clue {
  pub readonly text: Text,
  // The total of the lengths in brackets at the clue's end, if it has them.
  pub readonly enumeration: Int?,
  glyphs: List<Glyph>,
}

pub fn Clue.new(written: Str) -> Clue {
  text = unicode.words(written.replace(soft_hyphen, "")).join(" ")
  if split_enumeration(text) is some((body, total)) {
    return Clue { text, enumeration: total, glyphs: glyphs_in(body) }
  }

  Clue { text, enumeration: none, glyphs: glyphs_in(text) }
}

// Returns each place where the phrase stands in the clue, whatever its case, accents and
// punctuation. It has to start and end where a word does, except on a side where it has a hyphen:
// "mid-" and "-night" are both in "midnight".
pub fn Clue.find(self, phrase: Str) -> List<Span> {
  wanted = letters.of(phrase)
  var places = List<Span>()
  if wanted.is_empty() { return places }

  for start in 0..=@glyphs.size - wanted.size {
    end = start + wanted.size
    if @can_part(start, phrase.starts_with("-"))
        and @can_part(end, phrase.ends_with("-"))
        and @glyphs[start..end].map(glyph => glyph.letter) == wanted {
      places.push(Span { start: @glyphs[start].span.start, end: @glyphs[end - 1].span.end })
    }
  }

  places
}

pub fn Clue.at(self, span: Span) -> Str { @text[span.start..span.end] }

// Any punctuation parts words here, so that "doctor" can be tied in "doctor's".
// Nothing parts a ligature.
fn Clue.can_part(self, before: Size, even_in_word: Bool) -> Bool {
  if before == 0 or before == @glyphs.size { return true }
  (left, right) = (@glyphs[before - 1].span, @glyphs[before].span)
  left.end < right.start or even_in_word and left != right
}

fn glyphs_in(text: Str) -> List<Glyph> {
  var glyphs = List<Glyph>(), start = 0
  for grapheme in unicode.graphemes(text) {
    span = Span { start, end: start + grapheme.size }
    for letter in letters.of(grapheme) { glyphs.push(Glyph { span, letter }) }
    start = span.end
  }

  glyphs
}

// Takes "(3,5)", "(4,1'4)" or "(8, two words)" off the end of a clue, and adds up its lengths.
fn split_enumeration(text: Str) -> (Str, Int)? {
  (body, bracketed) = text.cut_last('(')
  inside = without_note(try (try bracketed).strip_suffix(")")).trim()
  if not (try inside.bytes.first()).is_digit() or not (try inside.bytes.last()).is_digit() {
    return none
  }

  pieces = unicode.split_where(inside, char => not letters.is_letter(char))
  var total = 0
  for length in pieces.filter(piece => not piece.is_empty()) {
    total = try total.checked_add(try length.parse_digits(10))
  }

  (body, total)
}

fn without_note(enumeration: Str) -> Str {
  (lengths, some(note)) = enumeration.cut_last(',') else return enumeration
  if note.ends_with("words") or note.ends_with("hyphenated") { lengths } else { enumeration }
}
