// Reads an explanation from its text. README.md describes the notation. This file reads the labels,
// and its parts read what follows them.
part notation/definitions, notation/operations, notation/selections, notation/sources
part notation/ties, notation/tokens

import scan
import unicode
import ./clue { Clue, Span }
import ./explanation {
  Action, Answer, Destination, Explanation, Heard, Lettered, Node, Operation, Piece, Refusal, Run,
  Shift, Source, SourceKind, TooLong,
}
import ./letters
import ./selection { Part, Selection, Stretch }

const spaces = ascii_set(" \t")
const first_label = "clue:"

fn scanner(text: Str) -> scan.Scanner { scan.new(text, scan.Comments { line: "#" }) }

// Whether a text that starts like this is an explanation, right or wrong. Returns none if that may
// depend on what follows.
pub fn is_explanation(start: Str) -> Bool? {
  var input = scanner(start)
  if input.eat_token(first_label) { return true }
  if input.remaining() < first_label.size { none } else { false }
}

// Fails with a Refusal, or with a TooLong that has yet to be worded as one.
pub fn parse(text: Str) -> Explanation {
  // The squares never contradict the clue's enumeration.
  claim if succeeds and result.clue.enumeration is some(enumeration) {
    result.answer.letters.size == enumeration.total
      and (enumeration.breaks.is_empty() or result.answer.breaks == enumeration.breaks)
  }

  var input = scanner(text)
  parse_explanation(edit input) catch scan.ParseError(error) {
    fail Refusal { at: error.offset, message: error.message }
  }
}

fn parse_explanation(edit input: scan.Scanner) -> Explanation {
  clue = Clue(parse_line(edit input, first_label).1)
  (answer_at, written) = parse_line(edit input, "answer:")
  var answer = Answer(written)
  if answer.letters.is_empty() { fail input.error_at(answer_at, "the answer has no letters") }
  if clue.enumeration is some(enumeration) {
    faults = enumeration.contradictions(answer.letters.size, answer.breaks)
    if not faults.is_empty() { fail input.error_at(answer_at, faults.join("\n  ")) }
    if not enumeration.breaks.is_empty() { answer.breaks = enumeration.breaks }
  }

  var parser = Parser { input, clue }
  definitions = parser.definitions()
  parser.input.expect_token("wordplay:")
  at = parser.here()
  wordplay = if parser.eat("none") {
    parser.only_defined(at, definitions, answer)
  } else {
    parser.sum()
  }

  parser.input.expect_end()
  Explanation {
    clue,
    answer,
    definitions: definitions.map(definition => definition.span),
    wordplay,
  }
}

// Returns the rest of a line that begins with the label, and its offset.
fn parse_line(edit input: scan.Scanner, label: Str) -> (Size, Text) {
  input.expect_token(label)
  input.skip_while(spaces)
  at = input.offset()
  (at, input.eat_until('\n'))
}
