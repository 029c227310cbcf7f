// The grammar of a wordplay, and of what each operation has in its brackets.
part of notation

// Reads a term, or several with + between them.
fn Parser.sum(edit self) -> Node {
  first = @term()
  at = @here()
  var operands: List<Node> = [first]
  while @input.eat_token("+") { operands.push(@term()) }
  if operands.size == 1 { return operands.remove(0) }
  Node.of_operation(Operation { at, action: :by_position(:join), indicators: [] }, operands)
}

fn Parser.sum_after(edit self, keyword: Str) -> Node {
  if not @eat(keyword) { fail @input.error("expected {keyword}") }
  @sum()
}

fn Parser.term(edit self) -> Node {
  at = @here()
  if @is_at_quote() { return @source(at, :literal) }

  name = copy @input.eat_word(keyword_letters)
  if SourceKind.from_name(name) is some(kind) and kind.is_keyword { return @source(at, kind) }
  verb = Verb.from_name(name) else {
    kinds = SourceKind.all.filter(kind => kind.is_keyword)
    names = kinds.map(kind => kind.name) + Verb.all.map(verb => verb.name)
    fail @input.error_at(at, "expected words in quotes, or one of: {names.join(", ")}")
  }

  @operation(at, verb)
}

// An operation that reworks its letters hides their order from the answer.
table Verb | reworks: Bool {
  join     | false
  reverse  | false
  insert   | false
  anagram  | true
  delete   | true
  keep     | true
  hidden   | true
  replace  | true
  move     | true
  subtract | true
}

fn Parser.operation(edit self, at: Size, verb: Verb) -> Node {
  indicators = @indicators(are_needed: verb is not :join)
  @input.expect_token("(")
  (action, operands) = match verb {
    :join => @joined()
    :reverse => @single(:by_position(:reverse))
    :insert => @insertion()
    :anagram => @single(:anagram)
    :delete => if @part() is some(part) { @selection(part, false) } else { @taking_out(:remove) }
    :keep => @selection(@part() else fail @input.error(expected_part()), true)
    :hidden => @hiding_place()
    :replace => @replacement()
    :move => @movement()
    :subtract => @taking_out(:subtract)
  }

  @input.expect_token(")")
  if verb.reworks and operands.filter_map(open_anagram).first() is some(open) {
    fail @input.error_at(open, "this anagram doesn't go straight to the answer, so add = LETTERS")
  }

  var node = Node.of_operation(Operation { at, action, indicators }, operands)
  if not @input.eat_token("=") { return node }

  (stated_at, stated) = (@here(), @capitals())
  if node.stated is some(hidden) and hidden != stated {
    fail @input.error_at(stated_at, "the hidden word is {letters.text(hidden)}")
  }

  node.stated = stated
  node
}

// Finds an anagram whose order only an outer operation could settle.
fn open_anagram(node: Node) -> Size? {
  :operation(operation, operands) = node.form else return none
  if node.stated is not none { return none }
  if operation.action is :anagram { node.at } else { operands.filter_map(open_anagram).first() }
}

fn Parser.single(edit self, action: Action) -> (Action, List<Node>) { (action, [@sum()]) }

fn Parser.joined(edit self) -> (Action, List<Node>) {
  var operands: List<Node> = [@term()]
  @input.expect_token("+")
  operands.push(@term())
  while @input.eat_token("+") { operands.push(@term()) }
  (:by_position(:join), operands)
}

// Reads "A into B" or "B around A", and then perhaps "after N".
fn Parser.insertion(edit self) -> (Action, List<Node>) {
  first = @sum()
  is_into = @eat("into")
  if not is_into and not @eat("around") { fail @input.error("expected into or around") }
  second = @sum()
  (inner, outer) = if is_into { (first, second) } else { (second, first) }
  if outer.size < 2 {
    fail @input.error_at(outer.at, "nothing can go inside a single letter")
  }

  if not @eat("after") { return (:by_position(:insert(none)), [inner, outer]) }

  _ = @here()
  (:by_position(:insert(@number(outer.size - 1))), [inner, outer])
}

// Reads "A from B", for a deletion or a subtraction.
fn Parser.taking_out(edit self, action: Lettered) -> (Action, List<Node>) {
  (piece, whole) = (@sum(), @sum_after("from"))
  if piece.size >= whole.size {
    if action is :remove {
      fail @input.error_at(piece.at, "this would leave no letters")
    }

    fail too_long(piece.at, :wordplay(Frozen.of(piece)), "subtracted", whole)
  }

  (:by_letters(action), [piece, whole])
}

// Reads what follows a part's name: perhaps a count, and then "of A".
fn Parser.selection(edit self, part: Part, keeps_part: Bool) -> (Action, List<Node>) {
  counted = @counted(part)
  operand = @sum_after("of")
  marked = @marks(counted, operand)
  if not marked.has(true) or not marked.has(false) {
    fail @input.error_at(operand.at, "this has too few letters to keep some and delete others")
  }

  (:by_position(:select(Selection { part, marked, keeps_part })), [operand])
}

// Reads "WORD in A".
fn Parser.hiding_place(edit self) -> (Action, List<Node>) {
  at = @here()
  word = @capitals()
  operand = @sum_after("in")
  if word.size >= operand.size {
    fail @input.error_at(at, "this is too long to be hidden there")
  }

  (:by_position(:hidden(word)), [operand])
}

// Reads "A with B in C", where a part can stand instead of A.
fn Parser.replacement(edit self) -> (Action, List<Node>) {
  if @unbroken_part() is some(counted) {
    (fresh, whole) = (@sum_after("with"), @sum_after("in"))
    return (:by_letters(:replace_part(@stretch(counted, whole))), [fresh, whole])
  }

  (piece, fresh, whole) = (@sum(), @sum_after("with"), @sum_after("in"))
  if piece.size >= whole.size {
    fail too_long(piece.at, :wordplay(Frozen.of(piece)), "replaced", whole)
  }

  (:by_letters(:replace), [piece, fresh, whole])
}

// Reads "WORD in A" or a part "of A", and then perhaps "to start" or "to end".
fn Parser.movement(edit self) -> (Action, List<Node>) {
  at = @here()
  if @unbroken_part() is some(counted) {
    whole = @sum_after("of")
    return (@moving(at, :part(@stretch(counted, whole))), [whole])
  }

  (piece, whole) = (@capitals(), @sum_after("in"))
  if piece.size >= whole.size { fail too_long(at, :written(piece), "moved", whole) }
  (@moving(at, :spelling(piece)), [whole])
}

fn Parser.moving(edit self, at: Size, take run: Run) -> Action {
  :by_letters(:move(Frozen.of(Shift { at, run, to: @destination() })))
}

fn Parser.destination(edit self) -> Destination {
  if not @eat("to") { return :anywhere }
  if @eat("start") { return :start }
  if @eat("end") { return :end }
  fail @input.error("expected start or end")
}

fn too_long(at: Size, take piece: Piece, done: Str, take whole: Node) -> TooLong {
  TooLong { at, piece, done, whole: Frozen.of(whole) }
}
