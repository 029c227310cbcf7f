// Reads a part of a word, such as `first 2` or `odd`, and finds its letters.
part of notation

fn Parser.part(edit self) -> Part? {
  for part in Part.all {
    if @eat(part.name) { return part }
  }

  none
}

fn expected_part() -> Text {
  "expected one of: {Part.all.map(part => part.name).join(", ")}"
}

// A part with the digits of its count, which can't be checked until its word has been read. `at` is
// where the count is, or would be.
type Counted { part: Part, at: Size, written: Text }

fn Parser.counted(edit self, part: Part) -> Counted {
  at = @here()
  Counted { part, at, written: if part.takes_count() { copy @input.eat_while(digits) } else { "" } }
}

// Reads first, middle or last and perhaps a count, if a part comes next.
fn Parser.unbroken_part(edit self) -> Counted? {
  at = @here()
  part = try @part()
  if not part.takes_count() {
    fail @input.error_at(at, "only first, middle or last can be used here")
  }

  @counted(part)
}

// Returns which of the operand's letters are in the part.
fn Parser.marks(self, counted: Counted, operand: Node) -> List<Bool> {
  Counted { part, at, written } = counted
  count: Size? = if written.is_empty() { none } else { @in_range(at, written, operand.size) }

  word_sizes: List<Size> = if not part.needs_words() {
    [operand.size]
  } else if operand.form is :source(source) and source.kind is :literal {
    letters.word_sizes(@clue.at(source.span))
  } else {
    fail @input.error_at(operand.at, "{part.name} can only be taken from words in quotes")
  }

  part.marks(count, word_sizes)
    else fail @input.error_at(at, "that many letters can't be the middle of {operand.size}")
}

fn Parser.stretch(self, counted: Counted, operand: Node) -> Stretch {
  marked = @marks(counted, operand)
  if not marked.has(false) {
    fail @input.error_at(operand.at, "this has too few letters to leave one untouched")
  }

  start = marked.find(true) else panic("the part has a letter")
  Stretch { start, end: start + marked.count(is_marked => is_marked) }
}
