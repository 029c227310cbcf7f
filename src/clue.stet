// A clue, and the phrases in it that an explanation can be tied to.
import unicode
import ./enumeration { Enumeration }
import ./letters

// A stretch of a clue's text, in bytes.
pub data Span { start: Size, end: Size }

pub fn Span.overlaps(self, other: Span) -> Bool { @start < other.end and other.start < @end }

// A letter as it's written in the grid, and where the clue has it. The two letters of ß or ﬁ have
// the same span.
type Glyph { span: Span, letter: Char }

// What a reader sees as one character, be it a letter or a symbol, and where the text has it.
type Character { span: Span, shown: List<Char> }

fn Character.has_letters(self) -> Bool { not letters.of(letters.text(@shown)).is_empty() }

pub type Clue {
  pub readonly text: Text,
  pub readonly enumeration: Enumeration?,
  body_size: Size,  // How much of the text comes before the enumeration.
  glyphs: List<Glyph>,
}

pub fn Clue.new(written: Str) -> Clue {
  text = letters.as_printed(written)
  if enumeration.split_off(text) is some((body, lengths)) {
    return Clue { text, enumeration: lengths, body_size: body.size, glyphs: glyphs_in(body) }
  }

  Clue { text, enumeration: none, body_size: text.size, glyphs: glyphs_in(text) }
}

// Returns each place where the phrase stands in the clue. The enumeration is never searched.
pub fn Clue.find(self, phrase: Str) -> List<Span> {
  if letters.of(phrase).is_empty() { return @find_symbols(phrase) }
  places = @find_words(phrase)
  if phrase.char_list().any(letters.is_sign) { @with_signs(places, phrase) } else { places }
}

// Symbols have to be the very same characters, but for spaces. They may touch a word.
fn Clue.find_symbols(self, phrase: Str) -> List<Span> {
  (wanted, printed) = (characters_in(phrase), @characters())
  var places = List<Span>()
  if wanted.is_empty() { return places }

  for start in 0..=printed.size - wanted.size {
    run = printed[start..start + wanted.size]
    if every at, character in wanted { character.shown == run[at].shown } {
      places.push(Span { start: run[0].span.start, end: run[run.size - 1].span.end })
    }
  }

  places
}

// Words are found whatever their case, accents and punctuation. They have to start and end where a
// word does, except on a side with a hyphen: "mid-" and "-night" are both in "midnight".
fn Clue.find_words(self, phrase: Str) -> List<Span> {
  wanted = letters.of(phrase)
  var places = List<Span>()
  for start in 0..=@glyphs.size - wanted.size {
    end = start + wanted.size
    if @can_part(start, phrase.starts_with("-"))
        and @can_part(end, phrase.ends_with("-"))
        and @glyphs[start..end].map(glyph => glyph.letter) == wanted {
      places.push(Span { start: @glyphs[start].span.start, end: @glyphs[end - 1].span.end })
    }
  }

  places
}

// Widens each place to the signs at the phrase's ends, where the clue has them too.
fn Clue.with_signs(self, places: [Span], phrase: Str) -> List<Span> {
  (quoted, printed) = (characters_in(phrase), @characters())
  runs = quoted.split_where(character => character.has_letters())
  (lead, trail) = (runs[0].reversed(), runs[runs.size - 1])
  places.map(place => {
    before = printed[..printed.partition_point(character => character.span.end <= place.start)]
    after = printed[printed.partition_point(character => character.span.start < place.end)..]
    Span {
      start: furthest_sign(lead, before.last_items(lead.size).reversed())?.start else place.start,
      end: furthest_sign(trail, after)?.end else place.end,
    }
  })
}

// Both lists lead away from the words. Returns the last sign before they differ.
fn furthest_sign(quoted: [Character], printed: [Character]) -> Span? {
  var sign: Span? = none
  for at, character in printed.first_items(quoted.size) {
    if character.shown != quoted[at].shown { break }
    if character.shown.any(letters.is_sign) { sign = character.span }
  }

  sign
}

fn Clue.characters(self) -> List<Character> { characters_in(@text[..@body_size]) }

pub fn Clue.at(self, span: Span) -> Str { @text[span.start..span.end] }

// Any punctuation parts words here, so that "doctor" can be tied in "doctor's".
// Nothing parts a ligature.
fn Clue.can_part(self, before: Size, even_in_word: Bool) -> Bool {
  if before == 0 or before == @glyphs.size { return true }
  (left, right) = (@glyphs[before - 1].span, @glyphs[before].span)
  left.end < right.start or even_in_word and left != right
}

fn glyphs_in(text: Str) -> List<Glyph> {
  var glyphs = List<Glyph>()
  each_grapheme(text, (span, grapheme) => {
    for letter in letters.of(grapheme) { glyphs.push(Glyph { span, letter }) }
  })

  glyphs
}

// Glyphs can't be taken from these, since a few letters print nothing, such as the Hangul filler.
fn characters_in(text: Str) -> List<Character> {
  var characters = List<Character>()
  each_grapheme(text, (span, grapheme) => {
    shown = letters.visible(grapheme)
    if not shown.is_empty() { characters.push(Character { span, shown }) }
  })

  characters
}

fn each_grapheme(text: Str, visit: fn(Span, Str)) {
  var start = 0
  for grapheme in unicode.graphemes(text) {
    visit(Span { start, end: start + grapheme.size }, grapheme)
    start += grapheme.size
  }
}
