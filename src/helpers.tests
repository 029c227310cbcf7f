import ./anatomy { Anatomy }
import ./explanation { Refusal }
import ./picture

pub fn with_clue(clue: Str, answer: Str, wordplay: Str) -> Text {
  "clue: {clue}\nanswer: {answer}\nwordplay: {wordplay}"
}

// The text of an explanation whose clue has plenty of words to tie to.
pub fn written(answer: Str, wordplay: Str) -> Text {
  with_clue("Hint: a cat or dog in the bag, in fine arts", answer, wordplay)
}

// Shows a refusal with the start of the text that it points to.
pub fn pointed(text: Str, refusal: Refusal) -> Text {
  "{text[refusal.at..].first_bytes(8).cut('\n').0} <- {refusal.message}"
}

pub fn refusal_of(text: Str) -> Refusal? {
  _ = Anatomy(text) catch refusal { return refusal }
  none
}

// Returns the refusal's message.
pub fn complaint(text: Str) -> Text { refusal_of(text)?.message else "accepted" }

pub fn drawn(text: Str) -> Text { picture.draw(Anatomy(text)) }
