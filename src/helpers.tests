import ./explanation { Refusal }

// The text of an explanation whose clue has plenty of words to tie to.
pub fn written(answer: Str, wordplay: Str) -> Text {
  "clue: Hint: a cat or dog in the bag, in fine arts\nanswer: {answer}\nwordplay: {wordplay}"
}

// Shows a refusal with the start of the text that it points to.
pub fn pointed(text: Str, refusal: Refusal) -> Text {
  "{text[refusal.at..].first_bytes(8).cut('\n').0} <- {refusal.message}"
}
