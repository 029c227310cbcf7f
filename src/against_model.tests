// Compares the program with the slow model, on wordplays that the model makes up.
import ./anatomy { Anatomy }
import ./caption
import ./explanation { Refusal }
import ./layout { Layout }
import ./model { Complaint, Maker, Reading, Step, Strand, spelling, tangles }

const wordplays_per_seed = 20

// Returns what would be drawn, in the model's terms.
fn drawn_steps(text: Str) -> List<Step> {
  Anatomy { explanation, solution } = Anatomy(text)
  strands = solution.sources.flat_map(source => {
    position = model.position_of(explanation.clue.at(source.span))
    List.filled_by(source.letters.size, index => {
      Strand { letter: source.letters[index], position, index }
    })
  })

  List.filled_by(solution.steps.size, at => Step {
    title: caption.of(solution.steps[at], explanation.clue).title,
    row: solution.weave.stages[at].kept.map(thread => strands[thread]),
  })
}

// Says what's wrong, unless the text is drawn as one of these readings, or is refused if there are
// none. That covers each step's caption, and which copy of a letter it puts where.
fn misdrawn(text: Str, readings: [Reading]) -> Text? {
  steps = drawn_steps(text) catch Refusal(refusal) {
    return if readings.is_empty() { none } else { "{text}\ngot {refusal}" }
  }

  if readings.any(reading => reading.steps == steps) { none } else { "{text}\nhas steps {steps}" }
}

test "just the answers that can be spelled are accepted, with the fewest crossings" (seed: u64) {
  var makers = model.makers(seed, wordplays_per_seed)
  for edit maker in makers {
    sample = maker.wordplay()
    for answer in maker.answers(sample) {
      expect misdrawn(maker.explanation(sample, answer), sample.least_tangled(answer)) == none
    }
  }
}

// Says what's wrong, unless the text gets one of these refusals, or is accepted if there are none.
fn misjudged(text: Str, complaints: [Complaint]) -> Text? {
  fair = complaints.map(complaint => Refusal {
    at: text.find_bytes(complaint.about) else panic("it's a part of the wordplay"),
    message: complaint.message,
  })

  _ = Anatomy(text) catch refusal {
    return if fair.has(refusal) { none } else { "{text}\ngot {refusal}, and not one of {fair}" }
  }

  if fair.is_empty() { none } else { "{text}\nwas accepted" }
}

test "a refusal is at the first wrong letter of a reading that has the fewest" (seed: u64) {
  var makers = model.makers(seed, wordplays_per_seed)
  for edit maker in makers {
    sample = maker.wordplay()
    for answer in maker.answers(sample) {
      expect misjudged(maker.explanation(sample, answer), maker.complaints(sample, answer)) == none
    }
  }
}

test "an idle anagram or move is avoided if it can be, and else the first is refused" (seed: u64) {
  var makers = model.makers(seed, wordplays_per_seed)
  for edit maker in makers {
    sample = maker.wordplay()
    answer = maker.idle_word(sample) else continue
    text = maker.explanation(sample, answer)
    expect misdrawn(text, sample.least_tangled(answer)) == none
    expect misjudged(text, maker.complaints(sample, answer)) == none
  }
}

test "a word that's stated, hidden or worked on but isn't there is refused where it is" (
  seed: u64,
) {
  var makers = model.makers(seed, wordplays_per_seed)
  for edit maker in makers {
    maker.is_careless = true
    sample = maker.wordplay()
    answer = maker.possible_word(sample)
    complaints = if maker.slip.is_empty() { maker.complaints(sample, answer) } else { maker.slip }
    expect misjudged(maker.explanation(sample, answer), complaints) == none
  }
}

// Returns where the thread is at a height, or none if it has ended or is partway through a curve.
fn x_at(track: layout.Track, y: Int) -> Int? {
  at = try track.points.find_where(point => point.y >= y)
  (above, below) = (track.points[max(at - 1, 0)], track.points[at])
  if below.y == y or above.x == below.x { below.x } else { none }
}

// Returns an explanation that has a picture, and how often its threads should cross.
fn drawable(seed: u64) -> (Text, Int) {
  var maker = Maker(seed)
  sample = maker.wordplay()
  answer = maker.possible_word(sample)
  readings = sample.least_tangled(answer)
  if readings.is_empty() { return drawable(seed +% 1) }
  (maker.explanation(sample, answer), readings[0].crossings)
}

test "on the page, threads keep apart at each row of letters and cross that few times" (seed: u64) {
  (text, fewest) = drawable(seed)
  page = Layout(Anatomy(text))

  var above = page.tracks[0].points[0].y, crossings = 0
  for band in page.bands {
    row = band.bottom - layout.overhang
    passes = page.tracks.filter_map(track => (try x_at(track, above), try x_at(track, row)))
    below = passes.sorted().map(pass => pass.1)
    crossings += tangles(below)
    xs = below.sorted()
    expect every at in 1..xs.size { xs[at] - xs[at - 1] >= layout.pitch }
    expect xs.all(x => page.bounds.left < x < page.bounds.right)
    above = row
  }

  expect crossings == fewest
}

test "the model's wordplays have every operation and every part" {
  var texts = "", makers = model.makers(0, 1000)
  for edit maker in makers { texts.add(maker.wordplay().text) }

  wanted = [
    "join", "reverse", "into", "around", "after 1", "after 3", "anagram", "from", "hidden", "keep",
    "first of", "first 2", "last of", "last 2", "middle of", "middle 1", "middle 2", "ends", "odd",
    "even", "initials", "finals", " = ", "first with", "middle 2 with", "last 2 with", ") with",
    "to start", "to end", "subtract",
  ]
  expect texts.contains(`move "so" (AB in`) and texts.contains(`move "so" (last 2 of`)
  expect wanted.filter(phrase => not texts.contains(phrase)) == []
}

test "the model's idle steps are of both kinds, and some can be avoided" {
  var messages = "", avoided = 0, makers = model.makers(0, 1000)
  for edit maker in makers {
    sample = maker.wordplay()
    answer = maker.idle_word(sample) else continue
    for complaint in maker.complaints(sample, answer) { messages.add(complaint.message) }
    if sample.least_tangled(answer) is [best, ..] {
      avoided += Int(sample.spellings_of(answer).any(other => other.crossings < best.crossings))
    }
  }

  expect messages.contains("this anagram leaves") and messages.contains("this move leaves")
  expect avoided > 0
}

test "the model's slips get every kind of refusal" {
  var messages = "", makers = model.makers(0, 200)
  for edit maker in makers {
    maker.is_careless = true
    _ = maker.wordplay()
    for complaint in maker.slip { messages.add(complaint.message) }
  }

  wanted = [
    "is A, but the wordplay gives",
    "ends after",
    "has run out",
    "can't be deleted",
    "can't be replaced",
    "can't be moved, as it isn't",
    "already at the start",
    "already at the end",
    "can't be subtracted",
  ]
  expect wanted.filter(phrase => not messages.contains(phrase)) == []
}
