// Draws a solved explanation as SVG.
import markup
import ./anatomy { Anatomy }
import ./caption { Caption }
import ./clue { Clue, Span }
import ./explanation { Explanation, Source }
import ./layout { Band, Extent, Indicator, Layout, Point, Track, clue_baseline, clue_font, pitch }
import ./palette { Palette, Shade }

const paper = "#fffdf8"
const panel = "#f4f0e6"
const rule = "#e4ded0"
const muted = "#6f695d"
const ink = "#22201c"
const deleted_ink = "#c2261c"
const serif = "'Times New Roman', 'Liberation Serif', Times, serif"
const sans = "Helvetica, Arial, 'Liberation Sans', sans-serif"

const words_top = clue_baseline - 26
const words_bottom = clue_baseline + 10

pub fn draw(solved: Anatomy) -> Text {
  Anatomy { explanation, solution } = solved
  page = Layout(solved)
  colors = Palette(solution.sources.map(source => Size(source.letters.size)))
  clue = explanation.clue

  var parts = List<Html>()
  for index, band in page.bands { parts.push(step(index, band, page)) }
  for index, source in solution.sources {
    parts.push(card(source, clue, page, page.cards[index], colors.sources[index]))
  }

  for indicator in page.indicators { parts.push(outlined(indicator)) }
  for index, span in explanation.definitions {
    parts.push(definition_bracket(layout.in_clue(clue, span), page.definition_labels[index]))
  }

  parts.push(clue_words(clue))
  for index, track in page.tracks {
    parts.push(thread(solution.weave.letters[index], track, colors.threads[index]))
  }

  parts.push(grid(explanation, page))

  answer = explanation.answer.words().join(" ")
  summary = page.bands.map(band => "{band.caption.title}.").join(" ")
  (left, width, height) = (page.bounds.left, page.bounds.width(), page.height)
  svg: Html = """
    <svg xmlns="http://www.w3.org/2000/svg" role="img" width="{width}"
      height="{height}" viewBox="{left} 0 {width} {height}" font-family="{sans}" fill="{ink}"
      text-anchor="middle">
    <title>{clue.text}: {answer}</title>
    <desc>{summary}</desc>
    <rect x="{left}" width="{width}" height="{height}" fill="{paper}"/>
    {parts}</svg>

    """
  svg.xml()
}

// Each word is held to its measured width, so that the marks line up with it in any font.
fn clue_words(clue: Clue) -> Html {
  var words = List<Html>(), start = 0
  for word in clue.text.split(' ') {
    place = layout.in_clue(clue, Span { start, end: start + word.size })
    words.push("""
      <text x="{place.left}" y="{clue_baseline}" textLength="{place.width()}"
        lengthAdjust="spacingAndGlyphs">{word}</text>

      """)
    start += word.size + 1
  }

  "<g class='clue' font-family='{serif}' font-size='{clue_font}' text-anchor='start'>\n{words}</g>\n"
}

// A ribbon that starts behind a source's words, and widens into the card that holds its letters.
fn card(source: Source, clue: Clue, page: Layout, place: Extent, shade: Shade) -> Html {
  words = layout.in_clue(clue, source.span)
  (left, right) = (words.left - 2, words.right + 2)
  row = page.tracks[0].points[0].y
  (top, bottom) = (layout.card_top, row + layout.overhang)
  bend = (words_bottom + top) / 2
  outline = [
    "M{left} {words_top}H{right}V{words_bottom}",
    "C{right} {bend} {place.right} {bend} {place.right} {top}",
    "V{bottom - 8}q0 8 -8 8H{place.left + 8}q-8 0 -8 -8V{top}",
    "C{place.left} {bend} {left} {bend} {left} {words_bottom}Z",
  ].join("")

  heard: Html = source.heard.map(sound => heard_words(caption.of_heard(sound, clue), place)) else ""
  """
    <g class="source"><path d="{outline}" fill="{shade.wash}" stroke="{shade.ink}" stroke-opacity="0.4"/>
    {heard}<text x="{place.middle()}" y="{row - 28}" font-family="{serif}" font-size="{layout.label_font}"
      font-style="italic" fill="{muted}">{source.kind.label}</text></g>

    """
}

// The two are set away from the gap between them, so that they can't meet in any font.
fn heard_words(heard: Caption, place: Extent) -> Html {
  (x, y) = (layout.heard_end(place, heard), layout.card_top + 18)
  """
    <g class="heard" font-family="{serif}" font-size="{layout.caption_font}">
    <text x="{x}" y="{y}" text-anchor="end">{heard.title}</text>
    <text x="{x + layout.heard_gap}" y="{y}" text-anchor="start" font-style="italic"
      fill="{muted}">{heard.cue}</text></g>

    """
}

// Outlines an indicator, under the numbers of the steps that it calls for.
fn outlined(indicator: Indicator) -> Html {
  words = indicator.words
  numbers = indicator.badges.map(at => badge(at.step, Point { x: at.x, y: words_top - 10 }))
  """
    <rect class="indicator" x="{words.left - 2}" y="{words_top}" width="{words.width() + 4}"
      height="{words_bottom - words_top}" rx="6" fill="none" stroke="{muted}" stroke-dasharray="3 2"/>
    {numbers}
    """
}

fn badge(step_index: Size, at: Point) -> Html {
  """
    <circle cx="{at.x}" cy="{at.y}" r="{layout.badge_radius}"/>
    <text x="{at.x}" y="{at.y + 4}" font-size="12" font-weight="bold" fill="{paper}">{step_index + 1}</text>

    """
}

// The label is above the steps' numbers, since a whole clue can be both definition and wordplay.
fn definition_bracket(words: Extent, label: Extent) -> Html {
  y = words_top - 26
  """
    <g class="definition">
    <path d="M{words.left} {words_top}V{y}H{words.right}V{words_top}" fill="none" stroke="{muted}"/>
    <path d="M{words.left} {words_bottom - 2}H{words.right}" stroke="{ink}" stroke-width="2"/>
    <text x="{label.middle()}" y="{y - 7}" font-family="{serif}" font-size="{layout.label_font}"
      font-style="italic" fill="{muted}">{layout.definition_label}</text></g>

    """
}

fn step(index: Size, band: Band, page: Layout) -> Html {
  x = page.caption_left + layout.caption_indent
  y = band.top + 26
  number = badge(index, Point { x: page.caption_left + 10, y: y - 6 })
  """
    <g class="step">
    <path d="M{page.caption_left} {band.top}H{band.panel.left + 10}" stroke="{rule}"/>
    <rect x="{band.panel.left}" y="{band.top}" width="{band.panel.width()}"
      height="{band.bottom - band.top}" rx="10" fill="{panel}" stroke="{rule}"/>
    {number}<g font-family="{serif}" font-size="{layout.caption_font}" text-anchor="start">
    <text x="{x}" y="{y}">{band.caption.title}</text>
    <text x="{x}" y="{y + 22}" font-style="italic" fill="{muted}">{band.caption.cue}</text></g></g>

    """
}

// One unbroken line, with a pale edge that shows which of two crossing threads is on top.
fn thread(letter: Char, track: Track, shade: Shade) -> Html {
  line = path_through(track.points)
  end = track.points[track.points.size - 1]
  tiles = track.tiles.map(at => tile(letter, at, shade))
  (fate, ending) = match track.fate {
    :square(index) => ("fills square {index + 1}", square(letter, end, shade))
    :deleted(index) => ("is deleted in step {index + 1}", struck_out(letter, end))
  }

  """
    <g class="thread"><title>{letter} {fate}</title>
    <path d="{line}" fill="none" stroke="{panel}" stroke-width="6"/>
    <path class="line" d="{line}" fill="none" stroke="{shade.ink}" stroke-width="3"/>
    {tiles}{ending}</g>

    """
}

fn path_through(points: [Point]) -> Text {
  var path = "M{points[0].x} {points[0].y}"
  for at in 1..points.size {
    (from, to) = (points[at - 1], points[at])
    bend = (from.y + to.y) / 2
    path.add(
      if from.x == to.x { "V{to.y}" } else { "C{from.x} {bend} {to.x} {bend} {to.x} {to.y}" }
    )
  }

  path
}

fn tile(letter: Char, at: Point, shade: Shade) -> Html {
  """
    <circle cx="{at.x}" cy="{at.y}" r="14" fill="{paper}" stroke="{shade.ink}" stroke-width="2"/>
    <text x="{at.x}" y="{at.y + 6}" font-size="16" font-weight="bold">{letter}</text>

    """
}

fn struck_out(letter: Char, at: Point) -> Html {
  """
    <g class="deleted">
    <path d="M{at.x - 15} {at.y - 15}l30 30m0 -30l-30 30" stroke="{deleted_ink}" stroke-width="3"/>
    <circle cx="{at.x}" cy="{at.y}" r="12" fill="{deleted_ink}"/>
    <text x="{at.x}" y="{at.y + 5}" font-size="15" font-weight="bold" fill="{paper}">{letter}</text></g>

    """
}

fn square(letter: Char, at: Point, shade: Shade) -> Html {
  """
    <g class="square"><rect x="{at.x - pitch / 2}" y="{at.y - pitch / 2}" width="{pitch}"
      height="{pitch}" fill="{shade.wash}" stroke="{ink}"/>
    <text x="{at.x}" y="{at.y + 8}" font-size="23" font-weight="bold">{letter}</text></g>

    """
}

// The frame around the squares, with a heavy bar after each word, and the definition below.
fn grid(explanation: Explanation, page: Layout) -> Html {
  (left, top) = (page.squares[0].x - pitch / 2, page.squares[0].y - pitch / 2)
  var bars = List<Html>()
  for letters_before in explanation.answer.breaks {
    x = left + letters_before * pitch
    bars.push("<path class='bar' d='M{x} {top}v{pitch}' stroke='{ink}' stroke-width='5'/>\n")
  }

  """
    <rect x="{left}" y="{top}" width="{page.squares.size * pitch}" height="{pitch}" fill="none"
      stroke="{ink}" stroke-width="2"/>
    {bars}<text x="{page.definition_at.x}" y="{page.definition_at.y}" font-family="{serif}"
      font-size="{layout.caption_font}" font-style="italic" fill="{muted}">{page.definition}</text>

    """
}
