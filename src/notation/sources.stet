// Reads what gives letters to the wordplay: words of the clue, or what they stand for.
part of notation

fn Parser.source(edit self, at: Size, kind: SourceKind) -> Node {
  span = @tie()
  if @spent.any(other => other.overlaps(span)) {
    fail @input.error_at(at, "\"{@clue.at(span)}\" has words that another source already uses")
  }

  @spent.push(span)
  (given, heard): (List<Char>, Heard?) = if kind is :literal {
    (letters.of(@clue.at(span)), none)
  } else if kind is :homophone {
    @homophone(span)
  } else {
    (@capitals(), none)
  }

  if given.is_empty() {
    advice = "so say what it stands for, with synonym, abbreviation or homophone"
    fail @input.error_at(at, "\"{@clue.at(span)}\" has no letters, {advice}")
  }

  Node { at, size: given.size, form: :source(Source { at, kind, span, letters: given, heard }) }
}

// Reads what's heard, its indicators and then the letters. What's heard can be left out if it's the
// clue's own words. With no indicators, there are just the letters.
fn Parser.homophone(edit self, span: Span) -> (List<Char>, Heard?) {
  var word = unicode.upper(@clue.at(span))
  if not @is_at_quote() {
    word = @capitals_as_typed()
    if not @is_at_quote() { return (letters.of(word), none) }
  }

  indicators = @indicators(are_needed: true)
  (@capitals(), Heard { word, indicators })
}
