// A slow model of the notation, which makes up a wordplay and tries every way to read it. It shares
// no code with the program. Its words are mostly of A, B and C, so that letters often repeat.
import random

// A letter, the position in the clue of the word that it came from, and its place in that source.
pub data Strand { letter: Char, position: Int, index: Int }

// What an operation is called, and the strands that it leaves.
pub data Step { title: Text, row: List<Strand> }

// One way to make all of a wordplay's choices. `idle` has a complaint for each anagram or move that
// spells what it was given.
pub data Reading {
  row: List<Strand>,
  steps: List<Step> = [],
  crossings: Int = 0,
  idle: List<Complaint> = [],
}

// A wordplay, with the least tangled readings for each row that it can give, and for each set of
// idle steps that it can give it with. `position` is that of its first word in the clue.
pub data Sample { text: Text, position: Int, readings: List<Reading> }

// A refusal, with the part of the wordplay that it points to the start of.
pub data Complaint { about: Text, message: Text }

pub fn Sample.size(self) -> Int { @readings[0].row.size }

pub fn Sample.spellings_of(self, word: Str) -> List<Reading> {
  @readings.filter(reading => spelling(reading.row) == word)
}

// Returns the readings that may be drawn.
pub fn Sample.least_tangled(self, word: Str) -> List<Reading> {
  readings = @spellings_of(word).filter(reading => reading.idle.is_empty())
  fewest = readings.map(reading => reading.crossings).min()
  readings.filter(reading => reading.crossings == fewest)
}

// Returns the first idle step that's written, in the readings of the word that have the fewest.
fn Sample.first_idle(self, word: Str) -> List<Complaint> {
  readings = @spellings_of(word)
  fewest = readings.map(reading => reading.idle.size).min()
  idle = readings.filter(reading => reading.idle.size == fewest).flat_map(reading => reading.idle)
  first = idle.filter_map(complaint => @text.find_bytes(complaint.about)).min()
  idle.filter(complaint => @text.find_bytes(complaint.about) == first)
}

pub fn spelling(row: [Strand]) -> Text {
  var word = ""
  for strand in row { word.push_char(strand.letter) }
  word
}

pub fn tangles(entries: [Int]) -> Int {
  var total = 0
  for i in 0..entries.size {
    for j in i + 1..entries.size { total += Int(entries[i] > entries[j]) }
  }

  total
}

type Kind = join | reverse | insert | anagram | remove | select | hidden | replace | move | subtract

// The first operand is the one that's worked on, and the last is what's put in or taken out.
type Operation =
  | join
  | reverse
  | insert(after: Int?)
  | anagram
  | remove
  | select(title: Text, kept: List<Int>)
  | hidden(size: Int)
  | replace  // The old letters are the second operand.
  | replace_part(List<Int>)
  | move(word: Text, to: Text)
  | move_part(List<Int>, to: Text)
  | subtract

fn outcomes(operation: Operation, rows: [List<Strand>]) -> List<List<Strand>> {
  (x, y) = (rows[0], rows[rows.size - 1])
  match operation {
    :join => [rows.flat_map(row => row)]
    :reverse => [x.reversed()]
    :insert(after) =>
      indexes(x.size)[1..].filter(at => at == (after else at)).map(at => x[..at] + y + x[at..])
    :anagram => orders(x)
    :remove => indexes(x.size - y.size + 1)
      .filter(at => spelling(x[at..at + y.size]) == spelling(y))
      .map(at => x[..at] + x[at + y.size..])
    :select(_, kept) => [kept.map(at => x[at])]
    :hidden(size) => indexes(x.size - size + 1).map(at => copy x[at..at + size])
    :replace => runs(x, spelling(rows[1])).map(run => replaced(x, run, y))
    :replace_part(part) => [replaced(x, part, y)]
    :move(word, to) => runs(x, word).flat_map(run => moved(x, run, to))
    :move_part(part, to) => moved(x, part, to)
    :subtract => subtracted(x, y)
  }
}

// Returns the indexes of each run that spells the word.
fn runs(row: [Strand], word: Str) -> List<List<Int>> {
  indexes(row.size - word.size + 1)
    .map(start => indexes(word.size).map(at => start + at))
    .filter(run => spelling(run.map(at => row[at])) == word)
}

fn replaced(row: [Strand], run: [Int], fresh: [Strand]) -> List<Strand> {
  var result = List<Strand>()
  for at, strand in row {
    if at == run[0] { result.extend(fresh) }
    if not run.has(at) { result.push(strand) }
  }

  result
}

// `to` is "start", "end" or empty.
fn moved(row: [Strand], run: [Int], to: Str) -> List<List<Strand>> {
  piece = run.map(at => row[at])
  rest = row.filter(strand => not piece.has(strand))
  indexes(rest.size + 1).map(at => rest[..at] + piece + rest[at..]).filter(result => {
    result != row
      and (to != "start" or result.starts_with(piece))
      and (to != "end" or result.ends_with(piece))
  })
}

// Takes out any copy of the piece's first letter, and then does the same for the rest.
fn subtracted(row: [Strand], piece: [Strand]) -> List<List<Strand>> {
  if piece.is_empty() { return [copy row] }
  rows = row
    .filter(strand => strand.letter == piece[0].letter)
    .flat_map(lost => subtracted(row.filter(strand => strand != lost), piece[1..]))
  Set.of(rows).keys()
}

fn prefixed(prefix: Str, to: Str) -> Text {
  if to.is_empty() { "" } else { "{prefix}{to}" }
}

fn letters_at(word: Str, part: [Int]) -> Text { part.map(at => "{Char(word[at])}").join("") }

fn title(operation: Operation, words: [Text], outcome: Str) -> Text {
  match operation {
    :join => "Join {words.join(" + ")}"
    :reverse => "Reverse {words[0]}"
    :insert(_) => "Put {words[1]} inside {words[0]}"
    :anagram => "Rearrange {words[0]}"
    :remove => "Take {words[1]} out of {words[0]}"
    :select(name, _) => name
    :hidden(_) => "Find {outcome} hidden"
    :replace => "Replace {words[1]} with {words[2]} in {words[0]}"
    :replace_part(part) => "Replace {letters_at(words[0], part)} with {words[1]} in {words[0]}"
    :move(word, to) => "Move {word} in {words[0]}{prefixed(" to the ", to)}"
    :move_part(part, to) => title(:move(letters_at(words[0], part), to), words, outcome)
    :subtract => "Take the letters of {words[1]} out of {words[0]}"
  }
}

fn indexes(size: Int) -> List<Int> { List.filled_by(size, at => Int(at)) }

fn orders(row: [Strand]) -> List<List<Strand>> {
  if row.is_empty() { return [[]] }
  var all = List<List<Strand>>()
  for at, last in row {
    for order in orders(row[..at] + row[at + 1..]) { all.push(order + [last]) }
  }

  all
}

fn readings_of(text: Str, operation: Operation, operands: [Sample]) -> List<Reading> {
  var choices: List<List<Reading>> = [[]]
  var best = Map<(List<Strand>, List<Complaint>), List<Reading>>()
  for operand in operands {
    choices = choices.flat_map(parts => operand.readings.map(reading => parts + [reading]))
  }

  for parts in choices {
    drawn = indexes(parts.size).sorted_by(at => operands[at].position).map(at => parts[at])
    entering = drawn.flat_map(part => part.row)
    for row in outcomes(operation, parts.map(part => part.row)) {
      entries = row.map(strand => Int(entering.find(strand) else panic("it came from nowhere")))
      crossings = parts.sum(part => part.crossings) + tangles(entries)
      words = parts.map(part => spelling(part.row))
      var idle = parts.flat_map(part => part.idle)
      verb = text.cut(' ').0
      if (verb == "anagram" or verb == "move") and spelling(row) == words[0] {
        idle.push(Complaint { about: text, message: "this {verb} leaves {words[0]} as it is" })
      }

      edit rivals = best.get_or_insert((row, idle), [])
      if rivals.any(rival => rival.crossings < crossings) { continue }

      rivals.retain(rival => rival.crossings == crossings)
      step = Step { title: title(operation, words, spelling(row)), row }
      steps = drawn.flat_map(part => part.steps) + [step]
      rivals.push(Reading { row, steps, crossings, idle })
    }
  }

  best.values().flat_map(rivals => rivals)
}

const clue_words = 20
const most_letters = 8
const longest_anagram = 6
const word_breaks = [" ", ", ", "-", "—", "/", ",", "...", "…"]

pub type Maker {
  rng: random.Rng,
  clue: List<Text>,
  unused: List<Int>,
  sources: Map<Int, Sample> = Map(),
  // Whether to make one mistake inside the wordplay, and then each fair way to refuse it.
  pub is_careless: Bool = false,
  pub readonly slip: List<Complaint> = [],
}

pub fn Maker.new(seed: u64) -> Maker {
  unused = indexes(clue_words)
  Maker { rng: random.new(seed), clue: unused.map(position => "w{position}"), unused }
}

// A Maker has enough words in its clue for just one wordplay.
pub fn makers(seed: u64, count: Size) -> List<Maker> {
  List.filled_by(count, index => Maker(seed *% u64(count) +% u64(index)))
}

pub fn Maker.wordplay(edit self) -> Sample { @sample(3, most_letters, false) }

pub fn Maker.explanation(self, sample: Sample, answer: Str) -> Text {
  "clue: {@clue.join(" ")} so\nanswer: {answer}\nwordplay: {sample.text}"
}

pub fn Maker.possible_word(edit self, sample: Sample) -> Text {
  spelling(sample.readings[@rng.below(sample.readings.size)].row)
}

// Returns a word that the sample can spell with an idle step, whether or not it needs one.
pub fn Maker.idle_word(edit self, sample: Sample) -> Text? {
  @rng.choice(sample.readings.filter(reading => not reading.idle.is_empty()))
    .map(reading => spelling(reading.row))
}

// Returns a word that the sample can spell, a near miss, a word of that size, and one of any size.
pub fn Maker.answers(edit self, sample: Sample) -> List<Text> {
  word = @possible_word(sample)
  at = @rng.below(word.size)
  near_miss = "{word[..at]}{@word(1)}{word[at + 1..]}"
  [word, near_miss, @word(sample.size()), @word(1 + @rng.below(most_letters))]
}

// Returns the refusal of each reading that's as near to the word as any. There are none if the
// sample can spell it with no idle step.
pub fn Maker.complaints(self, sample: Sample, word: Str) -> List<Complaint> {
  if not sample.spellings_of(word).is_empty() { return sample.first_idle(word) }
  fewest = sample.readings.map(reading => wrong_squares(reading.row, word).size).min()
  sample.readings.filter_map(reading => {
    wrong = wrong_squares(reading.row, word)
    if wrong.size == fewest {
      @complaint(sample, reading.row, word, try wrong.first())
    } else {
      none
    }
  })
}

fn wrong_squares(row: [Strand], word: Str) -> List<Int> {
  spelled = spelling(row)
  indexes(max(spelled.size, word.size)).filter(at => spelled.get(at) != word.get(at))
}

fn Maker.complaint(self, sample: Sample, row: [Strand], word: Str, square: Int) -> Complaint {
  comparison = "\n  wanted   {word}\n  closest  {spelling(row)}\n{"^".pad_start(12 + square)}"
  needed = if square < word.size {
    "letter {square + 1} of {word} is {Char(word[square])}"
  } else {
    "{word} ends after letter {word.size}"
  }

  strand = row.get(square) else return Complaint {
    about: sample.text,
    message: "{needed}, but the wordplay has run out{comparison}",
  }

  culprit = @sources.get(strand.position) else panic("it came from nowhere")
  given = "{strand.letter}, from {spelling(culprit.readings[0].row)}"
  Complaint { about: culprit.text, message: "{needed}, but the wordplay gives {given}{comparison}" }
}

fn Maker.word(edit self, size: Int) -> Text {
  List.filled_by(size, _ => ["A", "A", "B", "B", "C"][@rng.below(5)]).join("")
}

fn Maker.one_in(edit self, chances: Int) -> Bool { @rng.below(chances) == 0 }

fn Maker.position(edit self) -> Int { @unused.remove(@rng.below(@unused.size)) }

// Returns the position of a source from its words in the clue.
pub fn position_of(words: Str) -> Int { words[1..].to_int() else Int(words[0] - 'd') }

fn Maker.source(edit self, text: Str, position: Int, word: Str) -> Sample {
  row = indexes(word.size).map(index => Strand { letter: Char(word[index]), position, index })
  made = Sample { text, position, readings: [Reading { row }] }
  @sources[position] = made
  made
}

fn Maker.synonym(edit self, room: Int) -> Sample {
  (position, word) = (@position(), @word(1 + @rng.below(min(room, 5))))
  @source("synonym \"w{position}\" {word}", position, word)
}

// Makes a wordplay of at most `room` letters. If `is_reworked`, its anagrams have to be stated.
fn Maker.sample(edit self, depth: Int, room: Int, is_reworked: Bool) -> Sample {
  if depth == 0 or room < 2 { return @synonym(room) }
  kind = Kind.all[@rng.below(Kind.all.size)]
  if kind is :select and room >= 6 and @one_in(4) { return @part_of_words() }

  is_stated = kind is :hidden or kind is :anagram and is_reworked or @one_in(8)
  reworks = is_reworked and not is_stated or kind is not (:join | :reverse | :insert)
  a = @sample(depth - 1, room, reworks)
  size = a.size()
  if kind is :join | :insert and size == room
      or kind is not :join and size < 2
      or kind is :anagram and size > longest_anagram {
    return a
  }

  made = match kind {
    :join => @joined([a, @sample(depth - 1, room - size, reworks)], room)
    :reverse => operated("reverse \"so\" ({a.text})", :reverse, [a])
    :insert => @inserted(a, @sample(depth - 1, room - size, reworks))
    :anagram => operated("anagram \"so\" ({a.text})", :anagram, [a])
    :remove => @removed(a, @sample(@rng.below(2), min(size - 1, 2), reworks)) else return a
    :select => @part_of(a)
    :hidden => return @hidden(a)
    :replace => @replacing(a, room) else return a
    :move => @moving(a) else return a
    :subtract => @subtracting(a, @sample(@rng.below(2), min(size - 1, 4), reworks)) else return a
  }

  if not is_stated { return made }
  word = @stated_word(made, 1 + @rng.below(made.size() + 1))
  @stating(made, "{made.text} = {word}", word)
}

fn operated(text: Str, operation: Operation, operands: [Sample]) -> Sample {
  position = operands.map(operand => operand.position).sorted()[0]
  Sample { text, position, readings: readings_of(text, operation, operands) }
}

fn Maker.may_slip(self) -> Bool { @is_careless and @slip.is_empty() }

fn Maker.stated_word(edit self, open: Sample, careless_size: Int) -> Text {
  if @may_slip() and @one_in(2) { @word(careless_size) } else { @possible_word(open) }
}

// After a slip, the rest of the wordplay is built as if nothing had been stated.
fn Maker.stating(edit self, open: Sample, text: Str, word: Str) -> Sample {
  var stated = Sample { ..open, text }
  readings = open.spellings_of(word)
  if readings.is_empty() { @slip = @complaints(stated, word) } else { stated.readings = readings }
  stated
}

fn Maker.joined(edit self, take pair: List<Sample>, room: Int) -> Sample {
  var operands = pair
  spare = room - operands.sum(operand => operand.size())
  if spare > 0 and @one_in(2) { operands.push(@synonym(spare)) }
  operated("join ({operands.map(operand => operand.text).join(" + ")})", :join, operands)
}

fn Maker.inserted(edit self, outer: Sample, inner: Sample) -> Sample {
  var text = "{inner.text} into {outer.text}"
  if @one_in(2) { text = "{outer.text} around {inner.text}" }
  after: Int? = if @one_in(3) { 1 + @rng.below(outer.size() - 1) } else { none }
  if after is some(point) { text.add(" after {point}") }
  operated("insert \"so\" ({text})", :insert(after), [outer, inner])
}

fn Maker.removed(edit self, whole: Sample, piece: Sample) -> Sample? {
  made = operated("delete \"so\" ({piece.text} from {whole.text})", :remove, [whole, piece])
  if not made.readings.is_empty() { return made }
  stand_in: Operation = :hidden(whole.size() - piece.size())
  @lacking(made.text, "can't be deleted, as it isn't in", stand_in, [whole, piece])
}

fn Maker.subtracting(edit self, whole: Sample, piece: Sample) -> Sample? {
  made = operated("subtract \"so\" ({piece.text} from {whole.text})", :subtract, [whole, piece])
  if not made.readings.is_empty() { return made }
  stand_in: Operation = :hidden(whole.size() - piece.size())
  @lacking(made.text, "can't be subtracted, as its letters aren't all in", stand_in, [whole, piece])
}

// Replaces a part of the whole, or the letters of another wordplay.
fn Maker.replacing(edit self, whole: Sample, room: Int) -> Sample? {
  spare = room - whole.size()
  if @one_in(2) {
    part = @unbroken_part(whole)
    fresh = @sample(@rng.below(2), spare + part.letters.size, true)
    text = "replace \"so\" ({part.text} with {fresh.text} in {whole.text})"
    return operated(text, :replace_part(part.letters), [whole, fresh])
  }

  piece = @sample(@rng.below(2), min(whole.size() - 1, 2), true)
  fresh = @sample(@rng.below(2), spare + piece.size(), true)
  text = "replace \"so\" ({piece.text} with {fresh.text} in {whole.text})"
  made = operated(text, :replace, [whole, piece, fresh])
  if not made.readings.is_empty() { return made }
  stand_in: Operation = :replace_part(indexes(piece.size()))
  @lacking(text, "can't be replaced, as it isn't in", stand_in, [whole, piece, fresh])
}

// Moves a part of the whole, or some letters that it may not have.
fn Maker.moving(edit self, whole: Sample) -> Sample? {
  to = ["", "", "start", "end"][@rng.below(4)]
  part: Part? = if @one_in(2) { @unbroken_part(whole) } else { none }
  word = @word(1 + @rng.below(min(whole.size() - 1, 3)))
  named = if part is some(named_part) { "{named_part.text} of" } else { "{word} in" }
  inside = "{named} {whole.text}{prefixed(" to ", to)}"
  text = "move \"so\" ({inside})"
  made = operated(
    text,
    part.map(run => Operation.move_part(run.letters, to)) else :move(word, to),
    [whole],
  )
  if not made.readings.is_empty() { return made }
  if not @may_slip() { return none }

  spellings = whole.readings.map(reading => spelling(reading.row))
  holders = spellings.filter(held => part is not none or held.contains(word))
  messages = if holders.is_empty() {
    spellings.map(held => "{word} can't be moved, as it isn't in {held}")
  } else {
    holders.map(held => {
      piece = part.map(run => letters_at(held, run.letters)) else word
      "{piece} can't be moved, as it's already at the {to} of {held}"
    })
  }

  @slip = messages.map(message => Complaint { about: inside, message })
  Sample { ..whole, text }
}

// Makes a slip of an operation whose first operand hasn't the letters of its second, or else gives
// the operation up.
fn Maker.lacking(
  edit self,
  text: Str,
  reason: Str,
  stand_in: Operation,
  operands: [Sample],
) -> Sample? {
  (whole, piece) = (operands[0], operands[1])
  if not @may_slip() {
    // The other operands are left out of the wordplay, along with any slip in them.
    @slip.retain(complaint => not operands[1..].any(other => other.text.contains(complaint.about)))
    return none
  }

  @slip = piece.readings.flat_map(a => whole.readings.map(b => Complaint {
    about: piece.text,
    message: "{spelling(a.row)} {reason} {spelling(b.row)}",
  }))

  // The rest of the wordplay is built on any letters that are the right number.
  operated(text, stand_in, operands)
}

fn Maker.hidden(edit self, cover: Sample) -> Sample {
  runs = operated("", :hidden(1 + @rng.below(cover.size() - 1)), [cover])
  word = @stated_word(runs, runs.size())
  @stating(runs, "hidden \"so\" ({word} in {cover.text})", word)
}

// A part as it's written, as a caption names it, and by the indexes of its letters.
type Part { text: Text, name: Text, letters: List<Int> }

fn Maker.part_of(edit self, word: Sample) -> Sample {
  parts = @parts(word)
  @selected(parts[@rng.below(parts.size)], word)
}

fn Maker.unbroken_part(edit self, word: Sample) -> Part {
  parts = @parts(word).filter(part => not ["ends", "odd", "even"].has(part.text))
  parts[@rng.below(parts.size)]
}

fn Maker.parts(edit self, word: Sample) -> List<Part> {
  all = indexes(word.size())
  count = 1 + @rng.below(all.size - 1)
  [
    counted("first", "", all.first_items(1)),
    counted("first", " {count}", all.first_items(count)),
    counted("last", "", all.last_items(1)),
    counted("last", " {count}", all.last_items(count)),
    counted("middle", "", peeled(all, 2)),
    counted("middle", " {peeled(all, count).size}", peeled(all, count)),
    Part { text: "ends", name: "outer", letters: [0, all.size - 1] },
    Part { text: "odd", name: "odd", letters: all.chunks(2).map(pair => pair[0]) },
    Part { text: "even", name: "even", letters: all.chunks(2).filter_map(pair => pair.get(1)) },
  ].filter(part => 0 < part.letters.size < all.size)
}

fn counted(name: Str, count: Str, letters: [Int]) -> Part {
  Part {
    text: name + count,
    name: if letters.size == 1 { name } else { "{name} {letters.size}" },
    letters,
  }
}

// Takes a letter off each end until at most so many are left.
fn peeled(all: [Int], most: Int) -> List<Int> {
  if all.size <= most { all } else { peeled(all[1..all.size - 1], most) }
}

// Takes the initials or the finals of a phrase in the clue. No other phrase has its first letter.
fn Maker.part_of_words(edit self) -> Sample {
  position = @position()
  var words: List<Text> = ["{Char(u8(Int('D') + position))}{@word(1 + @rng.below(2))}"]
  for _ in 0..@rng.below(3) { words.push(@word(1 + @rng.below(3))) }
  @clue[position] = words.join(word_breaks[@rng.below(word_breaks.size)]).lower_ascii()

  starts = indexes(words.size + 1).map(count => Int(words[..count].join("").size))
  part = if @one_in(2) {
    Part { text: "initials", name: "initial", letters: starts[..words.size] }
  } else {
    Part { text: "finals", name: "final", letters: starts[1..].map(start => start - 1) }
  }

  @selected(part, @source("\"{words.join(" ")}\"", position, words.join("")))
}

fn Maker.selected(edit self, part: Part, word: Sample) -> Sample {
  keeps = @one_in(2)
  verb = if keeps { "Keep" } else { "Delete" }
  name = "{verb} the {part.name} {if part.letters.size == 1 { "letter" } else { "letters" }}"
  kept = indexes(word.size()).filter(at => part.letters.has(at) == keeps)
  operated("{verb.lower_ascii()} \"so\" ({part.text} of {word.text})", :select(name, kept), [word])
}
