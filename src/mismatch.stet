// Tells the author where a wordplay parts from the word that it should spell.
import unicode
import ./explanation { Node, Refusal, Source }
import ./letters
import ./weave { Mismatch, Thread }

// Points to the source of the first wrong letter, or to the node if it gave too few.
pub fn refusal(mismatch: Mismatch, node: Node, word: [Char]) -> Refusal {
  square = mismatch.square
  needed = if word.get(square) is some(letter) {
    "letter {square + 1} of {letters.text(word)} is {letter}"
  } else {
    "{letters.text(word)} ends after letter {square}"
  }

  comparison = compared(word, mismatch.spelled, square)
  thread = mismatch.threads.get(square) else return Refusal {
    at: node.at,
    message: "{needed}, but the wordplay has run out\n{comparison}",
  }

  source = source_of(thread, node.sources())
  given = "the wordplay gives {mismatch.spelled[square]}, from {letters.text(source.letters)}"
  Refusal { at: source.at, message: "{needed}, but {given}\n{comparison}" }
}

fn source_of(thread: Thread, sources: [Source]) -> Source {
  claim any i in 0..sources.size {
    result == sources[i] and letters_in(sources[..i]) <= thread < letters_in(sources[..i + 1])
  }

  var end = 0
  for source in sources {
    end += source.letters.size
    if thread < end { return source }
  }

  panic("every thread has a source")
}

spec fn letters_in(sources: [Source]) -> Int { sources.sum(source => source.letters.size) }

fn compared(word: [Char], spelled: [Char], square: Size) -> Text {
  indent = " ".repeat(unicode.display_width(letters.text(word[..square])))
  "  wanted   {letters.text(word)}\n  closest  {letters.text(spelled)}\n           {indent}^"
}
