// Tells the author why a wordplay doesn't work: it spells the wrong word, or one of its steps
// changes nothing or can't be carried out.
import unicode
import ./explanation { Lettered, Node, Refusal, Shift, Source, TooLong }
import ./letters
import ./reading { Reading, Step }
import ./ways
import ./weave { Mismatch, Thread }

// Points to the source of the first wrong letter, or to the node if it gave too few.
pub fn misspelled(mismatch: Mismatch, node: Node, word: [Char]) -> Refusal {
  square = mismatch.square
  needed = if word.get(square) is some(letter) {
    "letter {square + 1} of {letters.text(word)} is {letter}"
  } else {
    "{letters.text(word)} ends after letter {square}"
  }

  comparison = compared(word, mismatch.spelled, square)
  thread = mismatch.threads.get(square) else return Refusal {
    at: node.at,
    message: "{needed}, but the wordplay has run out\n{comparison}",
  }

  source = source_of(thread, node.sources())
  given = "the wordplay gives {mismatch.spelled[square]}, from {letters.text(source.letters)}"
  Refusal { at: source.at, message: "{needed}, but {given}\n{comparison}" }
}

fn source_of(thread: Thread, sources: [Source]) -> Source {
  claim any i in 0..sources.size {
    result == sources[i] and letters_in(sources[..i]) <= thread < letters_in(sources[..i + 1])
  }

  var end = 0
  for source in sources {
    end += source.letters.size
    if thread < end { return source }
  }

  panic("every thread has a source")
}

spec fn letters_in(sources: [Source]) -> Int { sources.sum(source => source.letters.size) }

fn compared(word: [Char], spelled: [Char], square: Size) -> Text {
  indent = " ".repeat(unicode.display_width(letters.text(word[..square])))
  "  wanted   {letters.text(word)}\n  closest  {letters.text(spelled)}\n           {indent}^"
}

// Points to an anagram or a move that's idle.
pub fn unchanged(step: Step) -> Refusal {
  verb = if step.operation.action is :anagram { "anagram" } else { "move" }
  word = letters.text(step.words[0])
  Refusal { at: step.operation.at, message: "this {verb} leaves {word} as it is" }
}

// Says why an action can't be carried out on any of these readings of its operands.
pub fn impossible(action: Lettered, operands: [Node], choices: [List<Reading>]) -> Refusal {
  words = choices[0].map(part => letters.text(part.letters))
  message = match action {
    :remove => "{words[0]} can't be deleted, as it isn't in {words[1]}"
    :replace => "{words[0]} can't be replaced, as it isn't in {words[2]}"
    :subtract => "{words[0]} can't be subtracted, as its letters aren't all in {words[1]}"
    :move(shift) => return immovable(shift, choices.map(parts => parts[0].letters))
    :replace_part(_) => panic("a part can be replaced in any letters")
  }

  Refusal { at: operands[0].at, message }
}

// If any of the words has the run, it can only be at the end that it's sent to.
fn immovable(shift: Shift, words: [List<Char>]) -> Refusal {
  holder = words.find_where(word => not ways.stretches(shift.run, word).is_empty())
  word = words[holder else 0]
  (piece, whole) = (letters.text(shift.run.letters(word)), letters.text(word))
  reason = if holder is none { "it isn't in" } else { "it's already at the {shift.to.name} of" }
  Refusal { at: shift.at, message: "{piece} can't be moved, as {reason} {whole}" }
}

pub fn too_long(fault: TooLong, piece: [Char], whole: [Char]) -> Refusal {
  reason = "it has to be shorter than {letters.text(whole)}"
  Refusal { at: fault.at, message: "{letters.text(piece)} can't be {fault.done}, as {reason}" }
}
