// Compares the search with a slow model, which tries every insertion point, every run to delete and
// every order of an anagram. Its words use only A, B and C, so that letters often repeat.
import random
import ./explanation { Explanation, Refusal }
import ./layout { Layout }
import ./notation
import ./search

// A wordplay, with each word that it can spell and the fewest crossings that takes. `position` is
// that of its first word in the clue.
type Sample { text: Text, size: Int, position: Int, spellings: Map<Text, Int> }

// A letter, and where its thread enters an operation.
type Strand = (Char, Int)

type Kind = join | reverse | insert | anagram | remove | behead | alternate

const clue_words = 16
const most_letters = 6

type Maker { rng: random.Rng, unused: List<Int> }

fn Maker.word(edit self, size: Int) -> Text {
  List.filled_by(size, _ => ["A", "A", "B", "B", "C"][@rng.below(5)]).join("")
}

fn Maker.source(edit self, room: Int) -> Sample {
  position = @unused.remove(@rng.below(@unused.size))
  word = @word(1 + @rng.below(min(room, 4)))
  spellings = Map.of_pairs([(copy word, 0)])
  Sample { text: "synonym \"w{position}\" {word}", size: word.size, position, spellings }
}

// Makes a wordplay of at most `room` letters. If `is_reworked`, its anagrams have to be stated.
fn Maker.sample(edit self, depth: Int, room: Int, is_reworked: Bool) -> Sample {
  if depth == 0 or room < 2 { return @source(room) }
  kind = Kind.all[@rng.below(Kind.all.size)]
  reworks = is_reworked or kind is :anagram | :remove | :behead | :alternate
  var operands: List<Sample> = [@sample(depth - 1, room, reworks)]
  size = operands[0].size
  if kind is :join | :insert and size == room or kind is not :join and size < 2 {
    return operands.remove(0)
  }

  if kind is :join | :insert { operands.push(@sample(depth - 1, room - size, reworks)) }
  if kind is :remove {
    operands.push(@sample(@rng.below(2), min(size - 1, 2), reworks))
  }

  var made = operated(kind, operands)
  if made.spellings.is_empty() { return operands.remove(0) }
  if kind is :anagram and is_reworked or @rng.below(8) == 0 {
    word = made.spellings.keys()[@rng.below(made.spellings.size)]
    made.spellings.retain((other, _) => other == word)
    made.text.add(" = {word}")
  }

  made
}

fn operated(kind: Kind, operands: [Sample]) -> Sample {
  (a, b) = (operands[0], operands[operands.size - 1])
  text = match kind {
    :join => "join ({a.text} + {b.text})"
    :reverse => "reverse \"so\" ({a.text})"
    :insert => "insert \"so\" ({a.text} around {b.text})"
    :anagram => "anagram \"so\" ({a.text})"
    :remove => "delete \"so\" ({b.text} from {a.text})"
    :behead => "delete \"so\" (first of {a.text})"
    :alternate => "keep \"so\" (odd of {a.text})"
  }

  var spellings = Map<Text, Int>(), size = 0
  others = if operands.size == 2 { b.spellings } else { Map.of_pairs([(copy "", 0)]) }
  for first, first_crossings in a.spellings {
    for second, second_crossings in others {
      (x, y) = (strands(first, a.position), strands(second, b.position))
      for outcome in outcomes(kind, x, y) {
        total = first_crossings + second_crossings + tangles(outcome.map(strand => strand.1))
        edit fewest = spellings.get_or_insert(spelling(outcome), total)
        fewest = min(fewest, total)
        size = outcome.size
      }
    }
  }

  Sample { text, size, position: min(a.position, b.position), spellings }
}

fn strands(word: Str, position: Int) -> List<Strand> {
  List.filled_by(word.size, at => (Char(word[at]), position * 100 + at))
}

fn spelling(row: [Strand]) -> Text { row.map(strand => "{strand.0}").join("") }

fn outcomes(kind: Kind, x: List<Strand>, y: List<Strand>) -> List<List<Strand>> {
  var rows = List<List<Strand>>()
  match kind {
    :join => rows.push(x + y)
    :reverse => rows.push(x.reversed())
    :insert => for at in 1..x.size { rows.push(x[..at] + y + x[at..]) }
    :anagram => rows = orders(x)
    :remove => for at in 0..=x.size - y.size {
      if spelling(x[at..at + y.size]) == spelling(y) { rows.push(x[..at] + x[at + y.size..]) }
    }
    :behead => rows.push(x[1..])
    :alternate => rows.push(List.filled_by((x.size + 1) / 2, at => x[2 * at]))
  }

  rows
}

fn orders(row: [Strand]) -> List<List<Strand>> {
  if row.is_empty() { return [[]] }
  var all = List<List<Strand>>()
  for at, last in row {
    for order in orders(row[..at] + row[at + 1..]) { all.push(order + [last]) }
  }

  all
}

fn tangles(entries: [Int]) -> Int {
  var total = 0
  for i in 0..entries.size {
    for j in i + 1..entries.size { total += Int(entries[i] > entries[j]) }
  }

  total
}

fn explained(sample: Sample, answer: Str) -> Explanation {
  clue = List.filled_by(clue_words, position => "w{position}").join(" ")
  notation.parse("clue: {clue} so\nanswer: {answer}\nwordplay: {sample.text}")
}

// Returns the crossings in what would be drawn, or none if the explanation is refused.
fn drawn_crossings(sample: Sample, answer: Str) -> Int? {
  explanation = explained(sample, answer)
  solution = search.solve(explanation) catch Refusal(_) { return none }
  solution.weave.stages.sum(stage => {
    tangles(stage.kept.map(thread => Int(stage.taken.find(thread) else panic("it wasn't taken"))))
  })
}

test "just the answers that can be spelled are accepted, with the fewest crossings" (seed: u64) {
  var maker = Maker { rng: random.new(seed), unused: [] }
  for _ in 0..4 {
    maker.unused = List.filled_by(clue_words, at => Int(at))
    sample = maker.sample(3, most_letters, false)
    possible = sample.spellings.keys()
    answers = [
      possible[maker.rng.below(possible.size)],
      maker.word(sample.size),
      maker.word(1 + maker.rng.below(most_letters)),
    ]

    for answer in answers {
      expect (sample.text, answer, drawn_crossings(sample, answer))
        == (sample.text, answer, sample.spellings.get(answer))
    }
  }
}

// Returns where the thread is at a height, or none if it has ended or is partway through a curve.
fn x_at(track: layout.Track, y: Int) -> Int? {
  at = try track.points.find_where(point => point.y >= y)
  (above, below) = (track.points[max(at - 1, 0)], track.points[at])
  if below.y == y or above.x == below.x { below.x } else { none }
}

test "on the page, threads keep apart at each row of letters and cross that few times" (seed: u64) {
  var maker = Maker { rng: random.new(seed), unused: List.filled_by(clue_words, at => Int(at)) }
  sample = maker.sample(3, most_letters, false)
  answer = sample.spellings.keys()[maker.rng.below(sample.spellings.size)]
  explanation = explained(sample, answer)
  page = Layout(explanation, search.solve(explanation))

  var above = page.tracks[0].points[0].y, crossings = 0
  for band in page.bands {
    row = band.bottom - layout.overhang
    passes = page.tracks.filter_map(track => (try x_at(track, above), try x_at(track, row)))
    below = passes.sorted().map(pass => pass.1)
    crossings += tangles(below)
    xs = below.sorted()
    expect every at in 1..xs.size { xs[at] - xs[at - 1] >= layout.pitch }
    expect xs.all(x => page.bounds.left < x < page.bounds.right)
    above = row
  }

  expect sample.spellings.get(answer) == crossings
}
