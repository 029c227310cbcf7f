// Reads quotes, and ties each to its place in the clue.
part of notation

fn Parser.is_at_quote(edit self) -> Bool {
  _ = @here()
  @input.peek() is some('"' | '“')
}

// Reads words or symbols in quotes, and returns where they are in the clue. #2 straight after the
// quotes picks their second appearance.
fn Parser.tie(edit self) -> Span {
  at = @here()
  if not @input.eat("\"") and not @input.eat("“") {
    fail @input.error("expected words from the clue, in quotes")
  }

  phrase = copy @input.eat_chars_while(char => char is not ('"' | '”' | '\n'))
  if not @input.eat("\"") and not @input.eat("”") {
    fail @input.error_at(at, "these quotes aren't closed")
  }

  places = @clue.find(phrase)
  if places.is_empty() {
    if letters.visible(phrase).is_empty() { fail @input.error_at(at, "these quotes are empty") }
    fail @input.error_at(at, "\"{phrase}\" isn't in the clue")
  }

  if @eat_number_sign() { return places[@number(places.size) - 1] }
  if places.size > 1 {
    advice = "so say which, as in \"{phrase}\"#1"
    fail @input.error_at(at, "\"{phrase}\" is in the clue {places.size} times, {advice}")
  }

  places[0]
}

// Reads all the quotes that come next.
fn Parser.indicators(edit self, are_needed: Bool) -> List<Span> {
  var spans = List<Span>()
  if are_needed { spans.push(@tie()) }
  while @is_at_quote() { spans.push(@tie()) }
  spans
}

// A # that has no digit after it starts a comment.
fn Parser.eat_number_sign(edit self) -> Bool {
  var ahead = @input
  if not ahead.eat("#") or ahead.peek() is not some('0'..='9') { return false }
  @input = ahead
  true
}
