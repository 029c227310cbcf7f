import scan
import ./helpers { drawn, written }
import ./metrics

fn fates(svg: Str) -> List<Text> {
  svg.split_text(`<g class="thread"><title>`).list()[1..].map(rest => copy rest.cut('<').0)
}

test "there's a thread for every source letter, which fills a square or is struck out" {
  svg = drawn(written("TC-DOG", `reverse "or" (delete "the" ("a" from "cat")) + "dog"`))
  expect fates(svg) == [
    "A is deleted in step 1",
    "C fills square 2",
    "A is deleted in step 1",
    "T fills square 1",
    "D fills square 3",
    "O fills square 4",
    "G fills square 5",
  ]
  expect svg.count(`class="square"`) == 5 and svg.count(`class="deleted"`) == 2
  expect svg.count(`class="step"`) == 3 and svg.count(`class="indicator"`) == 2
  expect svg.count("class='bar'") == 1
  expect svg.contains("<desc>Take A out of CAT. Reverse CT. Join TC + DOG.</desc>")
}

test "a word that calls for two steps is outlined once" {
  svg = drawn(written("TACGOD", `reverse "or" ("cat") + reverse "or" ("dog")`))
  expect svg.count(`class="indicator"`) == 1
}

test "a clue can't put markup or a forbidden character in the picture" {
  svg = drawn(
    "clue: <script>&\u{1} cat\nanswer: CAT\ndefinition: \"script cat\"\nwordplay: \"cat\""
  )
  expect svg.contains("&lt;script&gt;&amp;\u{fffd}")
  expect not svg.contains("<script") and not svg.contains("\u{1}")
}

test "a hyphen that doesn't break the line still parts the answer's words" {
  expect drawn(written("CAT\u{2011}DOG", `"cat" + "dog"`)).count("class='bar'") == 1
}

// Returns the x of each element that has this in it, from left to right.
fn xs_of(svg: Str, mark: Str) -> List<Int> {
  elements = svg.split_text(mark).list()
  elements[..elements.size - 1]
    .map(before => {
      tag = before.cut_last('<').1 else panic("the mark is in an element")
      tag.split('"').get(1)?.to_int() else panic("its first attribute is its x")
    })
    .sorted()
}

fn numbers_over_clue(svg: Str) -> List<Int> { xs_of(svg, " cy=\"{words_top - 10}\"") }

test "one step's number doesn't hide another's" {
  svg = drawn(written("CAT", `reverse "dog in the" (reverse "in"#1 ("cat"))`))
  [left, right] = numbers_over_clue(svg) else panic("there are two steps")
  expect right - left >= 20
}

type Word = Int where 0 <= it < 4

// Quotes the clue's words from one to the other.
fn phrase(ends: (Word, Word)) -> Text {
  words = ["I", "a", "go", "upside"][min(ends.0, ends.1)..=max(ends.0, ends.1)]
  "\"{words.join(" ")}\""
}

fn are_clear(xs: [Int], width: Int, svg: Str) -> Bool {
  view = svg.cut_text("viewBox=\"").1 else panic("a picture has a viewBox")
  [left, _, size, ..] = view.cut('"').0.words().filter_map(number => number.to_int())
    else panic("a viewBox has four numbers")

  xs.all(x => left <= x - width / 2 and x + width / 2 <= left + size)
    and (every at in 1..xs.size { xs[at] - xs[at - 1] >= width })
}

test "every mark over the clue is on the page, and clear of the others" (
  cues: List<(Word, Word)>,
  definitions: List<(Word, Word)>,
) {
  var wordplay = `synonym "I" X`
  for cue in cues { wordplay = "reverse {phrase(cue)} ({wordplay})" }
  defined = definitions.map(ends => "definition: {phrase(ends)}\n").join("")
  svg = drawn("clue: I a go upside\nanswer: X\n{defined}wordplay: {wordplay}")

  (numbers, labels) = (numbers_over_clue(svg), xs_of(svg, ">definition</text>"))
  expect numbers.size == cues.size and labels.size == definitions.size
  expect are_clear(numbers, 20, svg)
  expect are_clear(labels, metrics.width("definition", layout.label_font), svg)
}

// Returns the letters in the squares from left to right, with a | wherever a bar stands.
fn grid_of(svg: Str) -> Text {
  var marks = List<(Int, Text)>()
  for rest in svg.split_text(`<g class="square"><rect x="`).list()[1..] {
    left = rest.cut('"').0.to_int() else panic("a square has an x")
    letter = rest.cut_text("</text>").0.cut_last('>').1 else panic("a square has a letter")
    marks.push((left + pitch / 2, letter))
  }

  for rest in svg.split_text("class='bar' d='M").list()[1..] {
    marks.push((rest.cut(' ').0.to_int() else panic("a bar has an x"), "|"))
  }

  marks.sorted().map(mark => mark.1).join("")
}

// Returns the answer's squares, or else the line at which it's refused, and why.
fn under(enumeration: Str, answer: Str) -> Text {
  text =
    "clue: It {enumeration}\nanswer: {answer}\nwordplay: synonym \"it\" {answer.replace(" ", "")}"
  grid_of(drawn(text)) catch refusal {
    "line {scan.position(text, refusal.at).line}: {refusal.message}"
  }
}

test "an answer with a break that its enumeration doesn't have is refused" {
  expect under("(5,3)", "ICE CREAM")
    == "line 2: the answer has a break after letter 3, but the clue says (5,3)"
}

test "an answer that's written as one word gets its enumeration's bars" {
  expect under("(3,5)", each("ICECREAM", "ICE CREAM")) == "ICE|CREAM"
  expect under("(4,1'4)", each("COUPDETAT", "COUP D'ETAT")) == "COUP|DETAT"
}

// What an enumeration or an answer has between two letters.
table Gap    | mark: Str | parts_words: Bool {
  nothing    | ""        | false
  apostrophe | "'"       | false
  space      | " "       | true
  dash       | "-"       | true
}

fn with_gaps(gaps: [Gap; 3], mark: fn(Gap) -> Text) -> Text {
  "A{mark(gaps[0])}B{mark(gaps[1])}C{mark(gaps[2])}D"
}

fn enumeration_with(gaps: [Gap; 3]) -> Text {
  var lengths = "", length = 1
  for gap in gaps {
    if gap is not :nothing { lengths.add("{replace(edit length, 0)}{gap.mark}") }
    length += 1
  }

  "({lengths}{length})"
}

test "the bars are the enumeration's if it has several words, and otherwise the answer's" {
  promised = [each(Gap.all), each(Gap.all), each(Gap.all)]
  typed = [each(Gap.all), each(Gap.all), each(Gap.all)]
  enumeration = enumeration_with(promised)
  grid = under(enumeration, with_gaps(typed, gap => gap.mark))

  deciding = if promised.any(gap => gap.parts_words) { promised } else { typed }
  if any at in 0..3 { typed[at].parts_words and not deciding[at].parts_words } {
    expect grid.starts_with("line 2: ") and grid.ends_with(enumeration)
  } else {
    expect grid == with_gaps(deciding, gap => if gap.parts_words { "|" } else { "" })
  }
}

test "any mark between two lengths parts words, but for an apostrophe" {
  note = each("", ", two words", ", hyphenated")
  for mark in [",", ", ", " ", "-", " – ", "\u{2011}", ".", ";", "/", "+", "' ", ",’"] {
    expect under("(2{mark}3{note})", "ABCDE") == "AB|CDE"
    expect under("(2{mark}3{note})", "A BCDE").ends_with("(2{mark}3{note})")
  }

  for mark in ["'", "’", "‘", "ʼ", "′"] { expect under("(2,1{mark}2{note})", "ABCDE") == "AB|CDE" }
}

test "with one length or none, the answer's own breaks give the bars" {
  enumeration = each("", "(8)", "(8, two words)", "(8, 2 words)", "(8, hyphenated)", "[5,3]")
  expect under(enumeration, "ICE-CREAM") == "ICE|CREAM"
  expect under(enumeration, "ICECREAM") == "ICECREAM"
}

test "a note after the lengths doesn't spoil the enumeration" {
  enumeration = each("(3,5 two words)", "(3,5 hyphenated)", "(3,5; 2 words)")
  expect under(enumeration, each("ICE CREAM", "ICECREAM")) == "ICE|CREAM"
  expect under(enumeration, "ICE") == "line 2: the answer has 3 letters, but the clue says 8"
}

test "one length is checked though a note follows it" {
  expect under(each("(5 letters)", "(5 Letters)", "(5, Two Words)", "(5,hyph.)"), "CARE")
    == "line 2: the answer has 4 letters, but the clue says 5"
}

test "an enumeration that was pasted with an invisible character is still checked" {
  unseen = each("\u{200b}", "\u{200e}", "\u{202c}", "\u{2060}", "\u{feff}")
  expect under("(5,3){unseen}", "ICE CREAM")
    == "line 2: the answer has a break after letter 3, but the clue says (5,3)"
  expect under("(3,5){unseen}", "ICECREAM") == "ICE|CREAM"
  expect under("(1{unseen}0)", "KNIGHTHOOD") == "KNIGHTHOOD"
}

test "a length of 0 is no word" {
  expect under(each("(0,3,5)", "(3,0,5)", "(3,5,0)"), "ICECREAM") == "ICE|CREAM"
  expect under("(8,0)", "ICE CREAM") == "ICE|CREAM"
}

test "only a homophone's own letters have threads, and its indicator is outlined once" {
  svg = drawn(written("SUP", `reverse "or" (homophone "cat" PUSS "or" "hint" PUS)`))
  expect fates(svg) == ["P fills square 3", "U fills square 2", "S fills square 1"]
  expect svg.contains(">PUSS</text>") and svg.contains(">“or” … “Hint”</text>")
  expect svg.count(`class="indicator"`) == 2 and numbers_over_clue(svg).size == 1
}

// Returns the text of the first element that has this just before it.
fn text_after(svg: Str, mark: Str) -> Text {
  (svg.cut_text(mark).1 else panic("it's in the picture")).cut('<').0.replace("&#39;", "'")
}

fn heard_in(svg: Str) -> Text { text_after(svg, `text-anchor="end">`) }

test "what's heard keeps its apostrophe or its accent" {
  (heard, answer) = each(("I'LL", "AISLE"), ("WE’LL", "WHEEL"), ("ROSÉ", "ROSAY"))
  svg = drawn("""
    clue: The writer will, we hear, get a passage (5)
    answer: {answer}
    definition: "a passage"
    wordplay: homophone "The writer will" {heard} "we hear" {answer}
    """)
  expect heard_in(svg) == heard and grid_of(svg) == answer
}

// What a word in capitals can be typed with, and what each gives the squares.
table Key    | typed: Str | letters: Str {
  plain      | "A"        | "A"
  digit      | "4"        | "4"
  acute      | "É"        | "E"
  combining  | "N\u{303}" | "N"
  stroke     | "Ø"        | "O"
  ligature   | "Æ"        | "AE"
  apostrophe | "'"        | ""
  curly      | "’"        | ""
  modifier   | "ʼ"        | ""
  hyphen     | "-"        | ""
  en_dash    | "–"        | ""
}

test "what's heard is shown as it was typed, and only bare letters have threads" (
  before: List<Key>,
  after: List<Key>,
) {
  keys = before + [Key.plain] + after
  (typed, letters) = (keys.map(key => key.typed).join(""), keys.map(key => key.letters).join(""))
  svg = drawn(written(letters, "homophone \"cat\" {typed} \"or\" {typed}"))
  expect heard_in(svg) == typed
  expect grid_of(svg) == letters and fates(svg).size == letters.size
}

test "a sign at the end of a quote is printed with its words" {
  laugh = drawn("""
    clue: 50% of hare is a laugh (2)
    answer: HA
    definition: "a laugh"
    wordplay: keep "50%" (first 2 of "hare")
    """)
  language = drawn("clue: C++, say (8)\nanswer: LANGUAGE\ndefinition: \"C++\"\nwordplay: none")
  expect laugh.contains(">“50%”</text>") and language.contains(">“C++”</text>")
}
