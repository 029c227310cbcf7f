// Places the clue, a card for each source, a band for each step, and the answer's squares, from top
// to bottom. All sizes are in pixels. The clue starts at x = 0, and other things may be left of it.
import ./anatomy { Anatomy }
import ./caption { Caption }
import ./clue { Clue, Span }
import ./explanation { Source }
import ./metrics
import ./reading { Step }
import ./weave { Stage }

pub const clue_font = 28
pub const caption_font = 17
pub const label_font = 14

// The distance between neighbouring letters, which is also the size of a square.
pub const pitch = 38
pub const clue_baseline = 96
pub const card_top = 158

// How far a card or a step's panel reaches below the middle of its letters.
pub const overhang = 22

// How far a step's number pushes its caption to the right.
pub const caption_indent = 32

pub const badge_radius = 10
pub const definition_label = "definition"

// What a homophone sounds like is written at the top of its card, with this gap before its cue.
pub const heard_gap = 8

const source_row = 202
const heard_height = 24
const card_gap = 12
const mark_gap = 2
const panel_gap = 6
const margin = 28

// Deleted threads end this far into a band. The others wait for twice as long before they move, so
// that none runs over an ending.
const ending_depth = 24

pub data Point { x: Int, y: Int }
pub data Extent { left: Int, right: Int }

pub fn Extent.width(self) -> Int { @right - @left }
pub fn Extent.middle(self) -> Int { (@left + @right).floor_div(2) }

fn around(middle: Int, width: Int) -> Extent {
  Extent { left: middle - width / 2, right: middle - width / 2 + width }
}

// A thread runs through each of its `points`, and finishes at the last, in a square or as a deleted
// letter. On the way it shows its letter at each of its `tiles`.
pub data Track { points: List<Point>, tiles: List<Point>, fate: Fate }
pub type Fate = square(Size) | deleted(step: Size)

pub data Band { top: Int, bottom: Int, panel: Extent, caption: Caption }

// Words of the clue that call for some steps, with each step's number above them. A homophone isn't
// a step, so it has no number.
pub data Indicator { words: Extent, badges: List<Badge> }
pub data Badge { step: Size, x: Int }

// There's a card for each source, a band for each step, and a track for each thread.
pub data Layout {
  bounds: Extent,
  height: Int,
  caption_left: Int,
  indicators: List<Indicator>,
  definition_labels: List<Extent>,
  cards: List<Extent>,
  bands: List<Band>,
  tracks: List<Track>,
  squares: List<Point>,
  definition: Text,
  definition_at: Point,
}

pub fn in_clue(clue: Clue, span: Span) -> Extent {
  left = clue_width(clue.text[..span.start])
  Extent { left, right: left + clue_width(clue.at(span)) }
}

// The clue's words are set wide apart, to leave room for the marks around them.
fn clue_width(text: Str) -> Int { metrics.width(text, clue_font) + 4 * text.count(" ") }

pub fn Layout.new(solved: Anatomy) -> Layout {
  Anatomy { explanation, solution } = solved
  clue = explanation.clue
  cards = place_cards(clue, solution.sources)
  has_heard = solution.sources.any(source => source.heard is not none)
  var loom = Loom { row: source_row + if has_heard { heard_height } else { 0 } }
  var bands = List<Band>()
  for index, source in solution.sources { loom.start(cards[index].middle(), source.letters.size) }
  for index, stage in solution.weave.stages {
    bands.push(loom.pass(index, stage, caption.of(solution.steps[index], clue)))
  }

  squares = loom.finish(solution.weave.squares, bands.is_empty())
  definition = caption.quoted(clue, explanation.definitions, " and ")
  definition_at = Point { x: (squares[0].x + squares[squares.size - 1].x) / 2, y: loom.row + 52 }
  defined = around(definition_at.x, metrics.width(definition, caption_font))

  gutter = bands.map(band => caption_width(band.caption) + margin).max() else 0
  left = min(min(0, defined.left), cards[0].left - gutter)
  clue_right = clue_width(clue.text)
  right = max(max(clue_right, defined.right), cards[cards.size - 1].right)

  indicators = place_indicators(clue, solution.steps, solution.sources)
  label_width = metrics.width(definition_label, label_font)
  definition_labels = place_marks(clue, explanation.definitions, label_width)
  badges = indicators.flat_map(indicator => indicator.badges)
  var bounds = Extent { left: left - margin, right: right + margin }
  for mark in definition_labels + badges.map(badge => around(badge.x, 2 * badge_radius)) {
    bounds = Extent { left: min(bounds.left, mark.left), right: max(bounds.right, mark.right) }
  }

  Layout {
    bounds,
    height: margin + if definition.is_empty() { loom.row + overhang } else { definition_at.y },
    caption_left: left,
    indicators,
    definition_labels,
    cards,
    bands,
    tracks: loom.tracks(),
    squares,
    definition,
    definition_at,
  }
}

fn caption_width(caption: Caption) -> Int {
  widest = max(metrics.width(caption.title, caption_font), metrics.width(caption.cue, caption_font))
  caption_indent + widest
}

fn place_indicators(clue: Clue, steps: [Step], sources: [Source]) -> List<Indicator> {
  var calls = Set<(Span, Size)>()
  for index, step in steps {
    for span in step.operation.indicators { calls.add((span, index)) }
  }

  places = place_marks(clue, calls.map(call => call.0), 2 * badge_radius)
  var indicators = Map<Span, Indicator>()
  for at, (span, step) in calls.keys() {
    edit indicator =
      indicators.get_or_insert(span, Indicator { words: in_clue(clue, span), badges: [] })
    indicator.badges.push(Badge { step, x: places[at].middle() })
  }

  for span in sources.flat_map(source => source.heard?.indicators else []) {
    if not indicators.has(span) {
      indicators[span] = Indicator { words: in_clue(clue, span), badges: [] }
    }
  }

  indicators.values()
}

// Puts a mark over each span, as near as it can to the middle. Spans may overlap, but marks don't.
fn place_marks(clue: Clue, spans: [Span], width: Int) -> List<Extent> {
  var marks = spans.map(span => around(in_clue(clue, span).middle(), width))
  order = List.filled_by(marks.size, at => at).sorted_by(at => marks[at].left)
  for rank, place in set_apart(order.map(at => marks[at]), mark_gap) { marks[order[rank]] = place }
  marks
}

// Puts each card as near as it can to its words.
fn place_cards(clue: Clue, sources: [Source]) -> List<Extent> {
  ideal = sources.map(source => {
    var width = max(source.letters.size * pitch, metrics.width(source.kind.label, label_font) + 8)
    if source.heard is some(heard) {
      width = max(width, heard_width(caption.of_heard(heard, clue)) + 16)
    }

    around(in_clue(clue, source.span).middle(), width + 8)
  })

  set_apart(ideal, card_gap)
}

// The cue is in italics, whose quotation marks are wider.
fn heard_width(heard: Caption) -> Int {
  cue = metrics.width(heard.cue, caption_font) + 4 * heard.cue.count("“")
  metrics.width(heard.title, caption_font) + heard_gap + cue
}

// Returns where what's heard ends, when it and its cue are centred on the card.
pub fn heard_end(card: Extent, heard: Caption) -> Int {
  around(card.middle(), heard_width(heard)).left + metrics.width(heard.title, caption_font)
}

// Keeps the extents in their order. Pushing them apart to the right leaves no overlap, and nor does
// pushing them to the left, so the average of the two has none either.
fn set_apart(ideal: [Extent], gap: Int) -> List<Extent> {
  var rightward = ideal.map(extent => extent.left), leftward = ideal.map(extent => extent.left)
  for at in 1..ideal.size {
    rightward[at] = max(rightward[at], rightward[at - 1] + ideal[at - 1].width() + gap)
  }

  for at in reverse 1..ideal.size {
    leftward[at - 1] = min(leftward[at - 1], leftward[at] - gap - ideal[at - 1].width())
  }

  List.filled_by(ideal.size, at => {
    left = (rightward[at] + leftward[at]).floor_div(2)
    Extent { left, right: left + ideal[at].width() }
  })
}

// The threads as far as they've been laid out. `row` is the height of the latest letters.
type Loom { row: Int, strands: List<Strand> = [] }
type Strand { points: List<Point>, tiles: List<Point>, fate: Fate? = none }

fn Strand.x(self) -> Int { @points[@points.size - 1].x }
fn Strand.drop_to(edit self, y: Int) { @points.push(Point { x: @x(), y }) }

// Returns the x of each letter in a word that's centred on `middle`.
fn spread(middle: Int, size: Size) -> List<Int> {
  List.filled_by(size, at => middle + at * pitch - (size - 1) * pitch / 2)
}

fn Loom.start(edit self, middle: Int, size: Size) {
  for x in spread(middle, size) {
    point = Point { x, y: @row }
    @strands.push(Strand { points: [point], tiles: [point] })
  }
}

// A step's result is centred under what it takes, and is never wider. So it can't meet the threads
// that pass by on either side.
fn Loom.pass(edit self, step: Size, stage: Stage, take caption: Caption) -> Band {
  taken = stage.taken.map(thread => @strands[thread].x())
  panel = Extent { left: taken[0] - pitch / 2 - 4, right: taken[taken.size - 1] + pitch / 2 + 4 }
  top = @row + overhang + panel_gap
  for thread in stage.ended {
    @strands[thread].drop_to(top + ending_depth)
    @strands[thread].fate = :deleted(step)
  }

  // Threads that travel far or cross get more height, so that the eye can follow them.
  places = spread(panel.middle(), stage.kept.size)
  var travel = 0
  for at, thread in stage.kept {
    travel = max(travel, (places[at] - @strands[thread].x()).abs())
  }

  turn = if stage.ended.is_empty() { top } else { top + 2 * ending_depth - 8 }
  is_tangled = not stage.kept.map(thread => @strands[thread].x()).is_sorted()
  arrival = turn + 16 + travel.isqrt() * if is_tangled { 10 } else { 5 }
  @row = arrival + pitch / 2
  for at, thread in stage.kept {
    edit strand = @strands[thread]
    strand.drop_to(turn)
    strand.points.push(Point { x: places[at], y: arrival })
    strand.drop_to(@row)
    strand.tiles.push(Point { x: places[at], y: @row })
  }

  Band { top, bottom: @row + overhang, panel, caption }
}

// The squares take the place of the last step's tiles, or else go below the only source.
fn Loom.finish(edit self, threads: [Size], has_no_steps: Bool) -> List<Point> {
  if has_no_steps { @row += 2 * pitch + overhang }
  var squares = List<Point>()
  for square, thread in threads {
    edit strand = @strands[thread]
    if has_no_steps { strand.drop_to(@row) } else { _ = strand.tiles.pop() }
    strand.fate = :square(square)
    squares.push(Point { x: strand.x(), y: @row })
  }

  squares
}

fn Loom.tracks(self) -> List<Track> {
  @strands.map(strand => {
    fate = strand.fate else panic("a weave has no loose threads")
    Track { points: strand.points, tiles: strand.tiles, fate }
  })
}
