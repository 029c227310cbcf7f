// Reads the lengths in brackets at a clue's end, and checks an answer against them.
import unicode
import ./letters

// `breaks` has how many letters come before each word but the first, so (4,1'4) has a total of 9,
// and a break at 4.
pub data Enumeration { printed: Text, total: Int, breaks: List<Int> }

// Says how an answer with this many letters and these breaks doesn't fit. It may leave its breaks
// out, and an enumeration of one word says nothing about them.
pub fn Enumeration.contradictions(self, size: Size, breaks: [Int]) -> List<Text> {
  claim result.is_empty()
    == (size == @total and (@breaks.is_empty() or breaks.all(at => @breaks.has(at))))

  var faults = List<Text>()
  if size != @total {
    faults.push("the answer has {size.with_noun("letter", "letters")}, but the clue says {@total}")
  }

  if not @breaks.is_empty() and breaks.first_where(at => not @breaks.has(at)) is some(at) {
    faults.push("the answer has a break after letter {at}, but the clue says {@printed}")
  }

  faults
}

// Takes "(3,5)", "(4,1'4)" or "(8, two words)" off the end of a clue, and returns what's left too.
pub fn split_off(text: Str) -> (Str, Enumeration)? {
  (body, _) = text.cut_last('(')
  printed = letters.as_seen(text[body.size..])
  inside = without_note((try printed.trim_prefix("(").strip_suffix(")")).trim())
  if not (try inside.bytes.first()).is_digit() or not (try inside.bytes.last()).is_digit() {
    return none
  }

  var total = 0, breaks = List<Int>()
  for run in inside.char_list().chunks_by(is_mark) {
    if not is_mark(run[0]) {
      total = try total.checked_add(try letters.text(run).parse_digits(10))
    } else if not run.all(letters.is_apostrophe) {
      breaks.push(total)
    }
  }

  // A length of 0 is no word.
  breaks.dedup()
  breaks.retain(at => 0 < at < total)
  (body, Enumeration { printed, total, breaks })
}

// Unicode counts some apostrophes as letters.
fn is_mark(char: Char) -> Bool { not letters.is_letter(char) or letters.is_apostrophe(char) }

const note_endings: List<Text> = ["words", "letters", "hyphenated", "hyph."]

// Takes a note such as " two words" or "; 2 words" off the lengths, if they have one.
fn without_note(inside: Str) -> Str {
  (numbers, words) = unicode.split_suffix_where(inside, char => not unicode.is_digit(char))
  if not note_endings.any(ending => words.lower_ascii().ends_with(ending)) { return inside }

  lengths = if follows_count(words) { without_last_number(numbers) } else { numbers }
  if inside[lengths.size] is ' ' | ',' | ';' { lengths } else { inside }
}

// Whether a number directly before this text counts the words.
fn follows_count(text: Str) -> Bool {
  (word, _) = unicode.split_prefix_where(text.trim_prefix("-").trim_start(), letters.is_letter)
  word.equals_no_case_ascii("words")
}

// The marks before the number go with it.
fn without_last_number(numbers: Str) -> Str {
  (rest, _) = unicode.split_suffix_where(numbers, unicode.is_digit)
  unicode.split_suffix_where(rest, is_mark).0
}
