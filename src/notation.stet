// Reads an explanation from its text. README.md describes the notation.
import scan
import unicode
import ./clue { Clue, Span }
import ./explanation {
  Action, Answer, Destination, Explanation, Heard, Lettered, Node, Operation, Refusal, Shift,
  Source, SourceKind, TooLong,
}
import ./letters
import ./selection { Part, Selection, Stretch }

const keyword_letters = ascii_set("abcdefghijklmnopqrstuvwxyz")
const digits = ascii_set("0123456789")
const spaces = ascii_set(" \t")
const first_label = "clue:"

fn scanner(text: Str) -> scan.Scanner { scan.new(text, scan.Comments { line: "#" }) }

// Whether a text that starts like this is an explanation, right or wrong. Returns none if that may
// depend on what follows.
pub fn is_explanation(start: Str) -> Bool? {
  var input = scanner(start)
  if input.eat_token(first_label) { return true }
  if input.remaining() < first_label.size { none } else { false }
}

pub fn parse(text: Str) -> Explanation {
  // The squares never contradict the clue's enumeration.
  claim if succeeds and result.clue.enumeration is some(enumeration) {
    result.answer.letters.size == enumeration.total
      and (enumeration.breaks.is_empty() or result.answer.breaks == enumeration.breaks)
  }

  var input = scanner(text)
  parse_explanation(edit input) catch scan.ParseError(error) {
    fail Refusal { at: error.offset, message: error.message }
  }
}

fn parse_explanation(edit input: scan.Scanner) -> Explanation {
  clue = Clue(parse_line(edit input, first_label).1)
  (answer_at, written) = parse_line(edit input, "answer:")
  var answer = Answer(written)
  if answer.letters.is_empty() { fail input.error_at(answer_at, "the answer has no letters") }
  if clue.enumeration is some(enumeration) {
    faults = enumeration.contradictions(answer.letters.size, answer.breaks)
    if not faults.is_empty() { fail input.error_at(answer_at, faults.join("\n  ")) }
    if not enumeration.breaks.is_empty() { answer.breaks = enumeration.breaks }
  }

  var parser = Parser { input, clue }, definitions = List<Definition>()
  while parser.input.eat_token("definition:") {
    definitions.push(Definition { at: parser.here(), span: parser.tie() })
  }

  parser.input.expect_token("wordplay:")
  at = parser.here()
  wordplay = if parser.eat("none") {
    parser.only_defined(at, definitions, answer)
  } else {
    parser.sum()
  }

  parser.input.expect_end()
  Explanation {
    clue,
    answer,
    definitions: definitions.map(definition => definition.span),
    wordplay,
  }
}

type Definition { at: Size, span: Span }

// With no wordplay, the answer's letters come from the first definition.
fn Parser.only_defined(self, at: Size, definitions: [Definition], answer: Answer) -> Node {
  claim succeeds
    == (not definitions.is_empty() and every i in 0..definitions.size {
      every j in 0..i { not definitions[j].span.overlaps(definitions[i].span) }
    })

  kind: SourceKind = match definitions.size {
    0 => fail @input.error_at(at, "a clue with no wordplay needs a definition")
    1 => :cryptic_definition
    2 => :double_definition
    else => :multiple_definition
  }

  for index, definition in definitions {
    if definitions[..index].any(other => other.span.overlaps(definition.span)) {
      words = @clue.at(definition.span)
      fail @input.error_at(
        definition.at,
        "\"{words}\" has words that another definition already uses",
      )
    }
  }

  source = Source { at, kind, span: definitions[0].span, letters: answer.letters }
  Node { at, size: answer.letters.size, form: :source(source) }
}

// Returns the rest of a line that begins with the label, and its offset.
fn parse_line(edit input: scan.Scanner, label: Str) -> (Size, Text) {
  input.expect_token(label)
  input.skip_while(spaces)
  at = input.offset()
  (at, input.eat_until('\n'))
}

// `spent` has the words that have already given their letters to a source.
type Parser { input: scan.Scanner, clue: Clue, spent: List<Span> = [] }

// Skips to the next token, and returns its offset.
fn Parser.here(edit self) -> Size {
  _ = @input.skip_to_token()
  @input.offset()
}

fn Parser.eat(edit self, keyword: Str) -> Bool { @input.eat_keyword(keyword, keyword_letters) }

fn Parser.is_at_quote(edit self) -> Bool {
  _ = @here()
  @input.peek() is some('"' | '“')
}

// Reads a term, or several with + between them.
fn Parser.sum(edit self) -> Node {
  first = @term()
  at = @here()
  var operands: List<Node> = [first]
  while @input.eat_token("+") { operands.push(@term()) }
  if operands.size == 1 { return operands.remove(0) }
  Node.of_operation(Operation { at, action: :by_position(:join), indicators: [] }, operands)
}

fn Parser.sum_after(edit self, keyword: Str) -> Node {
  if not @eat(keyword) { fail @input.error("expected {keyword}") }
  @sum()
}

fn Parser.term(edit self) -> Node {
  at = @here()
  if @is_at_quote() { return @source(at, :literal) }

  name = copy @input.eat_word(keyword_letters)
  if SourceKind.from_name(name) is some(kind) and kind.is_keyword { return @source(at, kind) }
  verb = Verb.from_name(name) else {
    kinds = SourceKind.all.filter(kind => kind.is_keyword)
    names = kinds.map(kind => kind.name) + Verb.all.map(verb => verb.name)
    fail @input.error_at(at, "expected words in quotes, or one of: {names.join(", ")}")
  }

  @operation(at, verb)
}

fn Parser.source(edit self, at: Size, kind: SourceKind) -> Node {
  span = @tie()
  if @spent.any(other => other.overlaps(span)) {
    fail @input.error_at(at, "\"{@clue.at(span)}\" has words that another source already uses")
  }

  @spent.push(span)
  (given, heard): (List<Char>, Heard?) = if kind is :literal {
    (letters.of(@clue.at(span)), none)
  } else if kind is :homophone {
    @homophone(span)
  } else {
    (@capitals(), none)
  }

  if given.is_empty() {
    advice = "so say what it stands for, with synonym, abbreviation or homophone"
    fail @input.error_at(at, "\"{@clue.at(span)}\" has no letters, {advice}")
  }

  Node { at, size: given.size, form: :source(Source { at, kind, span, letters: given, heard }) }
}

// Reads what's heard, its indicators and then the letters. What's heard can be left out if it's the
// clue's own words. With no indicators, there are just the letters.
fn Parser.homophone(edit self, span: Span) -> (List<Char>, Heard?) {
  var word = unicode.upper(@clue.at(span))
  if not @is_at_quote() {
    word = @capitals_as_typed()
    if not @is_at_quote() { return (letters.of(word), none) }
  }

  indicators = @indicators(are_needed: true)
  (@capitals(), Heard { word, indicators })
}

// An operation that reworks its letters hides their order from the answer.
table Verb | reworks: Bool {
  join     | false
  reverse  | false
  insert   | false
  anagram  | true
  delete   | true
  keep     | true
  hidden   | true
  replace  | true
  move     | true
  subtract | true
}

fn Parser.operation(edit self, at: Size, verb: Verb) -> Node {
  indicators = @indicators(are_needed: verb is not :join)
  @input.expect_token("(")
  (action, operands) = match verb {
    :join => @joined()
    :reverse => @single(:by_position(:reverse))
    :insert => @insertion()
    :anagram => @single(:anagram)
    :delete => if @part() is some(part) { @selection(part, false) } else { @taking_out(:remove) }
    :keep => @selection(@part() else fail @input.error(expected_part()), true)
    :hidden => @hiding_place()
    :replace => @replacement()
    :move => @movement()
    :subtract => @taking_out(:subtract)
  }

  @input.expect_token(")")
  if verb.reworks and operands.filter_map(open_anagram).first() is some(open) {
    fail @input.error_at(open, "this anagram doesn't go straight to the answer, so add = LETTERS")
  }

  var node = Node.of_operation(Operation { at, action, indicators }, operands)
  if not @input.eat_token("=") { return node }

  (stated_at, stated) = (@here(), @capitals())
  if node.stated is some(hidden) and hidden != stated {
    fail @input.error_at(stated_at, "the hidden word is {letters.text(hidden)}")
  }

  node.stated = stated
  node
}

// Finds an anagram whose order only an outer operation could settle.
fn open_anagram(node: Node) -> Size? {
  :operation(operation, operands) = node.form else return none
  if node.stated is not none { return none }
  if operation.action is :anagram { node.at } else { operands.filter_map(open_anagram).first() }
}

fn Parser.single(edit self, action: Action) -> (Action, List<Node>) { (action, [@sum()]) }

fn Parser.joined(edit self) -> (Action, List<Node>) {
  var operands: List<Node> = [@term()]
  @input.expect_token("+")
  operands.push(@term())
  while @input.eat_token("+") { operands.push(@term()) }
  (:by_position(:join), operands)
}

// Reads "A into B" or "B around A", and then perhaps "after N".
fn Parser.insertion(edit self) -> (Action, List<Node>) {
  first = @sum()
  is_into = @eat("into")
  if not is_into and not @eat("around") { fail @input.error("expected into or around") }
  second = @sum()
  (inner, outer) = if is_into { (first, second) } else { (second, first) }
  if outer.size < 2 {
    fail @input.error_at(outer.at, "nothing can go inside a single letter")
  }

  if not @eat("after") { return (:by_position(:insert(none)), [inner, outer]) }

  _ = @here()
  (:by_position(:insert(@number(outer.size - 1))), [inner, outer])
}

// Reads "A from B", for a deletion or a subtraction.
fn Parser.taking_out(edit self, action: Lettered) -> (Action, List<Node>) {
  (piece, whole) = (@sum(), @sum_after("from"))
  if piece.size >= whole.size {
    if action is :remove {
      fail @input.error_at(piece.at, "this would leave no letters")
    }

    fail TooLong { at: piece.at, piece: :wordplay(piece), done: "subtracted", whole }
  }

  (:by_letters(action), [piece, whole])
}

fn Parser.part(edit self) -> Part? {
  for part in Part.all {
    if @eat(part.name) { return part }
  }

  none
}

fn expected_part() -> Text {
  "expected one of: {Part.all.map(part => part.name).join(", ")}"
}

// A part with the digits of its count, which can't be checked until its word has been read. `at` is
// where the count is, or would be.
type Counted { part: Part, at: Size, written: Text }

fn Parser.counted(edit self, part: Part) -> Counted {
  at = @here()
  Counted { part, at, written: if part.takes_count() { copy @input.eat_while(digits) } else { "" } }
}

// Reads what follows a part's name: perhaps a count, and then "of A".
fn Parser.selection(edit self, part: Part, keeps_part: Bool) -> (Action, List<Node>) {
  counted = @counted(part)
  operand = @sum_after("of")
  marked = @marks(counted, operand)
  if not marked.has(true) or not marked.has(false) {
    fail @input.error_at(operand.at, "this has too few letters to keep some and delete others")
  }

  (:by_position(:select(Selection { part, marked, keeps_part })), [operand])
}

// Returns which of the operand's letters are in the part.
fn Parser.marks(self, counted: Counted, operand: Node) -> List<Bool> {
  Counted { part, at, written } = counted
  count: Size? = if written.is_empty() { none } else { @in_range(at, written, operand.size) }

  word_sizes: List<Size> = if not part.needs_words() {
    [operand.size]
  } else if operand.form is :source(source) and source.kind is :literal {
    letters.word_sizes(@clue.at(source.span))
  } else {
    fail @input.error_at(operand.at, "{part.name} can only be taken from words in quotes")
  }

  part.marks(count, word_sizes)
    else fail @input.error_at(at, "that many letters can't be the middle of {operand.size}")
}

// Reads "A with B in C", where a part can stand instead of A.
fn Parser.replacement(edit self) -> (Action, List<Node>) {
  if @unbroken_part() is some(counted) {
    (fresh, whole) = (@sum_after("with"), @sum_after("in"))
    return (:by_letters(:replace_part(@stretch(counted, whole))), [fresh, whole])
  }

  (piece, fresh, whole) = (@sum(), @sum_after("with"), @sum_after("in"))
  if piece.size >= whole.size {
    fail TooLong { at: piece.at, piece: :wordplay(piece), done: "replaced", whole }
  }

  (:by_letters(:replace), [piece, fresh, whole])
}

// Reads "WORD in A" or a part "of A", and then perhaps "to start" or "to end".
fn Parser.movement(edit self) -> (Action, List<Node>) {
  at = @here()
  if @unbroken_part() is some(counted) {
    whole = @sum_after("of")
    part = @stretch(counted, whole)
    return (
      :by_letters(:move(Frozen.of(Shift { at, run: :part(part), to: @destination() }))),
      [whole],
    )
  }

  (piece, whole) = (@capitals(), @sum_after("in"))
  if piece.size >= whole.size {
    fail TooLong { at, piece: :written(piece), done: "moved", whole }
  }

  (:by_letters(:move(Frozen.of(Shift { at, run: :spelling(piece), to: @destination() }))), [whole])
}

fn Parser.destination(edit self) -> Destination {
  if not @eat("to") { return :anywhere }
  if @eat("start") { return :start }
  if @eat("end") { return :end }
  fail @input.error("expected start or end")
}

// Reads first, middle or last and perhaps a count, if a part comes next.
fn Parser.unbroken_part(edit self) -> Counted? {
  at = @here()
  part = try @part()
  if not part.takes_count() {
    fail @input.error_at(at, "only first, middle or last can be used here")
  }

  @counted(part)
}

fn Parser.stretch(self, counted: Counted, operand: Node) -> Stretch {
  marked = @marks(counted, operand)
  if not marked.has(false) {
    fail @input.error_at(operand.at, "this has too few letters to leave one untouched")
  }

  start = marked.find(true) else panic("the part has a letter")
  Stretch { start, end: start + marked.count(is_marked => is_marked) }
}

// Reads "WORD in A".
fn Parser.hiding_place(edit self) -> (Action, List<Node>) {
  at = @here()
  word = @capitals()
  operand = @sum_after("in")
  if word.size >= operand.size {
    fail @input.error_at(at, "this is too long to be hidden there")
  }

  (:by_position(:hidden(word)), [operand])
}

// Reads words or symbols in quotes, and returns where they are in the clue. #2 straight after the
// quotes picks their second appearance.
fn Parser.tie(edit self) -> Span {
  at = @here()
  if not @input.eat("\"") and not @input.eat("“") {
    fail @input.error("expected words from the clue, in quotes")
  }

  phrase = copy @input.eat_chars_while(char => char is not ('"' | '”' | '\n'))
  if not @input.eat("\"") and not @input.eat("”") {
    fail @input.error_at(at, "these quotes aren't closed")
  }

  places = @clue.find(phrase)
  if places.is_empty() {
    if letters.visible(phrase).is_empty() { fail @input.error_at(at, "these quotes are empty") }
    fail @input.error_at(at, "\"{phrase}\" isn't in the clue")
  }

  if @eat_number_sign() { return places[@number(places.size) - 1] }
  if places.size > 1 {
    advice = "so say which, as in \"{phrase}\"#1"
    fail @input.error_at(at, "\"{phrase}\" is in the clue {places.size} times, {advice}")
  }

  places[0]
}

// Reads all the quotes that come next.
fn Parser.indicators(edit self, are_needed: Bool) -> List<Span> {
  var spans = List<Span>()
  if are_needed { spans.push(@tie()) }
  while @is_at_quote() { spans.push(@tie()) }
  spans
}

// A # that has no digit after it starts a comment.
fn Parser.eat_number_sign(edit self) -> Bool {
  var ahead = @input
  if not ahead.eat("#") or ahead.peek() is not some('0'..='9') { return false }
  @input = ahead
  true
}

fn Parser.number(edit self, highest: Int) -> Size {
  at = @input.offset()
  written = copy @input.eat_while(digits)
  @in_range(at, written, highest)
}

fn Parser.in_range(self, at: Size, written: Str, highest: Int) -> Size {
  if written.parse_digits(10) is some(number) and 1 <= number <= highest { return number }
  fail @input.error_at(at, "expected a number from 1 to {highest}")
}

// Reads a word in capitals, and returns its letters as they'd be written in the grid.
fn Parser.capitals(edit self) -> List<Char> { letters.of(@capitals_as_typed()) }

// Reads a word such as RAT, I'LL or ICE-CREAM.
fn Parser.capitals_as_typed(edit self) -> Text {
  at = @here()
  word = copy @input.eat_chars_while(char => {
    letters.is_in_word(char) or letters.is_dash(char) or letters.is_typed_apostrophe(char)
  })

  if letters.of(word).is_empty() or word.char_list().any(unicode.is_lower) {
    fail @input.error_at(at, "expected letters in capitals")
  }

  word
}
