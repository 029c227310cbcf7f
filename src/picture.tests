import ./helpers { drawn, grid_of, written }
import ./metrics

fn fates(svg: Str) -> List<Text> {
  svg.split_text(`<g class="thread"><title>`).list()[1..].map(rest => copy rest.cut('<').0)
}

test "there's a thread for every source letter, which fills a square or is struck out" {
  svg = drawn(written("TC-DOG", `reverse "or" (delete "the" ("a" from "cat")) + "dog"`))
  expect fates(svg) == [
    "A is deleted in step 1",
    "C fills square 2",
    "A is deleted in step 1",
    "T fills square 1",
    "D fills square 3",
    "O fills square 4",
    "G fills square 5",
  ]
  expect svg.count(`class="square"`) == 5 and svg.count(`class="deleted"`) == 2
  expect svg.count(`class="step"`) == 3 and svg.count(`class="indicator"`) == 2
  expect svg.count("class='bar'") == 1
  expect svg.contains("<desc>Take A out of CAT. Reverse CT. Join TC + DOG.</desc>")
}

test "a word that calls for two steps is outlined once" {
  svg = drawn(written("TACGOD", `reverse "or" ("cat") + reverse "or" ("dog")`))
  expect svg.count(`class="indicator"`) == 1
}

test "a clue can't put markup or a forbidden character in the picture" {
  svg = drawn(
    "clue: <script>&\u{1} cat\nanswer: CAT\ndefinition: \"script cat\"\nwordplay: \"cat\""
  )
  expect svg.contains("&lt;script&gt;&amp;\u{fffd}")
  expect not svg.contains("<script") and not svg.contains("\u{1}")
}

test "a hyphen that doesn't break the line still parts the answer's words" {
  expect drawn(written("CAT\u{2011}DOG", `"cat" + "dog"`)).count("class='bar'") == 1
}

// Returns the x of each element that has this in it, from left to right.
fn xs_of(svg: Str, mark: Str) -> List<Int> {
  elements = svg.split_text(mark).list()
  elements[..elements.size - 1]
    .map(before => {
      tag = before.cut_last('<').1 else panic("the mark is in an element")
      tag.split('"').get(1)?.to_int() else panic("its first attribute is its x")
    })
    .sorted()
}

fn numbers_over_clue(svg: Str) -> List<Int> { xs_of(svg, " cy=\"{words_top - 10}\"") }

test "one step's number doesn't hide another's" {
  svg = drawn(written("CAT", `reverse "dog in the" (reverse "in"#1 ("cat"))`))
  [left, right] = numbers_over_clue(svg) else panic("there are two steps")
  expect right - left >= 20
}

type Word = Int where 0 <= it < 4

// Quotes the clue's words from one to the other.
fn phrase(ends: (Word, Word)) -> Text {
  words = ["I", "a", "go", "upside"][min(ends.0, ends.1)..=max(ends.0, ends.1)]
  "\"{words.join(" ")}\""
}

fn are_clear(xs: [Int], width: Int, svg: Str) -> Bool {
  view = svg.cut_text("viewBox=\"").1 else panic("a picture has a viewBox")
  [left, _, size, ..] = view.cut('"').0.words().filter_map(number => number.to_int())
    else panic("a viewBox has four numbers")

  xs.all(x => left <= x - width / 2 and x + width / 2 <= left + size)
    and (every at in 1..xs.size { xs[at] - xs[at - 1] >= width })
}

test "every mark over the clue is on the page, and clear of the others" (
  cues: List<(Word, Word)>,
  definitions: List<(Word, Word)>,
) {
  var wordplay = `synonym "I" X`
  for cue in cues { wordplay = "reverse {phrase(cue)} ({wordplay})" }
  defined = definitions.map(ends => "definition: {phrase(ends)}\n").join("")
  svg = drawn("clue: I a go upside\nanswer: X\n{defined}wordplay: {wordplay}")

  (numbers, labels) = (numbers_over_clue(svg), xs_of(svg, ">definition</text>"))
  expect numbers.size == cues.size and labels.size == definitions.size
  expect are_clear(numbers, 20, svg)
  expect are_clear(labels, metrics.width("definition", layout.label_font), svg)
}

test "only a homophone's own letters have threads, and its indicator is outlined once" {
  svg = drawn(written("SUP", `reverse "or" (homophone "cat" PUSS "or" "hint" PUS)`))
  expect fates(svg) == ["P fills square 3", "U fills square 2", "S fills square 1"]
  expect svg.contains(">PUSS</text>") and svg.contains(">“or” … “Hint”</text>")
  expect svg.count(`class="indicator"`) == 2 and numbers_over_clue(svg).size == 1
}

// Returns the text of the first element that has this just before it.
fn text_after(svg: Str, mark: Str) -> Text {
  (svg.cut_text(mark).1 else panic("it's in the picture")).cut('<').0.replace("&#39;", "'")
}

fn heard_in(svg: Str) -> Text { text_after(svg, `text-anchor="end">`) }

test "what's heard keeps its apostrophe or its accent" {
  (heard, answer) = each(("I'LL", "AISLE"), ("WE’LL", "WHEEL"), ("ROSÉ", "ROSAY"))
  svg = drawn("""
    clue: The writer will, we hear, get a passage (5)
    answer: {answer}
    definition: "a passage"
    wordplay: homophone "The writer will" {heard} "we hear" {answer}
    """)
  expect heard_in(svg) == heard and grid_of(svg) == answer
}

// What a word in capitals can be typed with, and what each gives the squares.
table Key    | typed: Str | letters: Str {
  plain      | "A"        | "A"
  digit      | "4"        | "4"
  acute      | "É"        | "E"
  combining  | "N\u{303}" | "N"
  stroke     | "Ø"        | "O"
  ligature   | "Æ"        | "AE"
  apostrophe | "'"        | ""
  curly      | "’"        | ""
  modifier   | "ʼ"        | ""
  hyphen     | "-"        | ""
  en_dash    | "–"        | ""
}

test "what's heard is shown as it was typed, and only bare letters have threads" (
  before: List<Key>,
  after: List<Key>,
) {
  keys = before + [Key.plain] + after
  (typed, letters) = (keys.map(key => key.typed).join(""), keys.map(key => key.letters).join(""))
  svg = drawn(written(letters, "homophone \"cat\" {typed} \"or\" {typed}"))
  expect heard_in(svg) == typed
  expect grid_of(svg) == letters and fates(svg).size == letters.size
}

test "a sign at the end of a quote is printed with its words" {
  laugh = drawn("""
    clue: 50% of hare is a laugh (2)
    answer: HA
    definition: "a laugh"
    wordplay: keep "50%" (first 2 of "hare")
    """)
  language = drawn("clue: C++, say (8)\nanswer: LANGUAGE\ndefinition: \"C++\"\nwordplay: none")
  expect laugh.contains(">“50%”</text>") and language.contains(">“C++”</text>")
}
