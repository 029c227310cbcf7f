// What a quote names in the clue, from the explanation's text to the stretches that are marked.
import unicode
import ./anatomy { Anatomy }
import ./clue { Span }
import ./explanation { Refusal }
import ./helpers { with_clue }
import ./letters
import ./notation

// Shows each source as the clue has it, with the letters that it gives, or else the refusal.
fn sources(clue: Str, answer: Str, wordplay: Str) -> Text {
  solved = Anatomy(with_clue(clue, answer, wordplay)) catch refusal { return refusal.message }
  solved.solution.sources
    .map(source => "[{solved.explanation.clue.at(source.span)}]{letters.text(source.letters)}")
    .join(" ")
}

const hand = `abbreviation "Husband" H + synonym "&" AND`

test "a symbol can stand for letters, even if it touches a word" {
  expect sources("Husband & worker (4)", "HAND", hand) == "[Husband]H [&]AND"

  pocket = `abbreviation "£" L + abbreviation "5" V around abbreviation "old" O`
  love = "insert \"pocketing\" ({pocket}) + abbreviation \"earl\" E"
  expect sources("£5 pocketing old earl's affection (4)", "LOVE", love)
    == "[£]L [5]V [old]O [earl]E"
}

test "a source can be a part of a word, or the second copy of one" {
  expect sources(
    "In at midnight, in for a drink (3)",
    "GIN",
    `keep "mid-" (middle of "-night") + "in"#2`,
  ) == "[night]NIGHT [in]IN"
}

test "a symbol can be an indicator" {
  expect sources("Listen? Not a sound (6)", "SILENT", `anagram "?" ("Listen")`) == "[Listen]LISTEN"
}

test "a symbol is refused as words are" {
  expect sources("Husband & wife & worker (4)", "HAND", hand)
    == `"&" is in the clue 2 times, so say which, as in "&"#1`
  expect sources("Money for R&D (5)", "RDAND", `"R&D" + synonym "&" AND`)
    == `"&" has words that another source already uses`

  dessert = `synonym "diamonds" ICE + anagram "," ("Race") + abbreviation "male" M`
  expect sources("Race off after diamonds with male dessert (3,5)", "ICE CREAM", dessert)
    == `"," isn't in the clue`
}

test "any symbol can be a definition, an indicator or a source, touching a word or not" {
  ascii = `!#$%&'()*+,-./:;<=>?@[\]^_{|}~`.char_list().map(char => "{char}")
  symbol = each(ascii + ["`", "£", "€", "½", "…", "—", "’", "“", "ʼ", "©", "≠", "🇬🇧", "👩‍🔬", "?!"])
  (gap, kind) = (each("", " "), each("synonym", "abbreviation", "homophone"))
  Anatomy { explanation, solution } = Anatomy("""
    clue: a{gap}{symbol}{gap}b (1,1)
    answer: YX
    definition: "{symbol}"
    wordplay: reverse "{symbol}" ({kind} "{symbol}"#1 XY)
    """)

  start = 1 + gap.size
  span = Span { start, end: start + symbol.size }
  expect explanation.definitions == [span] and solution.steps[0].operation.indicators == [span]
  expect solution.sources.map(source => source.span) == [span]
}

// Returns where the first source is, in a clue whose enumeration has symbols of its own.
fn first_span(body: Str, wordplay: Str) -> Span {
  notation.parse(with_clue("{body} (1,1)", "XY", wordplay)).wordplay.sources()[0].span
}

// Returns the clue with brackets around what a quote marks, or else the refusal.
fn marked(body: Str, quote: Str) -> Text {
  span = first_span(body, "synonym {quote} XY") catch Refusal(refusal) { return refusal.message }
  "{body[..span.start]}[{body[span.start..span.end]}]{body[span.end..]}"
}

table Piece | text: Str {
  letter    | "a"
  digit     | "5"
  space     | " "
  pound     | "£"
  euro      | "€"
  ampersand | "&"
  plus      | "+"
  flat      | "♭"
  comma     | ","
  bracket   | ")"
}

fn typed(pieces: [Piece]) -> Text { pieces.map(piece => piece.text).join("") }

// Returns the pieces as a clue has them, with single spaces between its words.
fn tidied(pieces: [Piece]) -> List<Piece> {
  words = pieces.split_where(piece => piece is :space).filter(word => not word.is_empty())
  words.flat_map(word => [Piece.space] + word).list()[min(1, words.size)..]
}

fn unspaced(pieces: [Piece]) -> List<Piece> { pieces.filter(piece => piece is not :space) }

fn bracketed(clue: [Piece], start: Int, end: Int) -> Text {
  "{typed(clue[..start])}[{typed(clue[start..end])}]{typed(clue[end..])}"
}

// Tries every stretch of the clue.
fn symbol_places(clue: [Piece], quote: [Piece]) -> List<Text> {
  var places = List<Text>()
  for start in 0..clue.size {
    for end in start + 1..=clue.size {
      if clue[start] is not :space
          and clue[end - 1] is not :space
          and unspaced(clue[start..end]) == unspaced(quote) {
        places.push(bracketed(clue, start, end))
      }
    }
  }

  places
}

// Says what's wrong, unless the quote names just these places, in this order.
fn mistied(clue: [Piece], quote: [Piece], places: [Text]) -> Text? {
  (body, quoted) = (typed(clue), "\"{typed(quote)}\"")
  unnumbered = match places {
    [] => "{quoted} isn't in the clue"
    [only] => only
    else => "{quoted} is in the clue {places.size} times, so say which, as in {quoted}#1"
  }

  wanted = [unnumbered] + places
  got = List.filled_by(wanted.size, n => marked(body, if n == 0 { quoted } else { "{quoted}#{n}" }))
  if got == wanted { none } else { "{quoted} gave {got}, and not {wanted}" }
}

fn is_letter(piece: Piece) -> Bool { piece is :letter | :digit }

test "symbols are tied wherever the clue has them, and nowhere else" (pieces: [Piece; 12]) {
  clue = tidied(pieces)
  for size in 1..=3 {
    for run in pieces.filter(piece => not is_letter(piece)).chunks(size) {
      if unspaced(run).is_empty() { continue }
      expect mistied(clue, run, symbol_places(clue, run)) == none
    }
  }
}

// Returns each way to tie a few neighbouring pieces, with the bytes that it marks.
fn ties_to(pieces: [Piece]) -> Map<Text, Span> {
  var ties = Map<Text, Span>()
  for quote in pieces.chunks(1).list() + pieces.chunks(3).list() {
    for number in 1..=2 {
      tie = "\"{typed(quote)}\"#{number}"
      ties[tie] = first_span(typed(pieces), "synonym {tie} XY") catch _ { continue }
    }
  }

  ties
}

test "two sources are refused just when they share a character" (pieces: [Piece; 6]) {
  ties = ties_to(pieces)
  for left, a in ties {
    for right, b in ties {
      outcome = sources("{typed(pieces)} (1,1)", "XY", "synonym {left} X + synonym {right} Y")
      if any at in a.start..a.end { b.start <= at < b.end } {
        expect outcome.ends_with("another source already uses")
      } else {
        expect outcome.contains("]X") and outcome.contains("]Y")
      }
    }
  }
}

test "a symbol is only itself, and never a part of what's printed as one character" {
  (body, quote) = each(("it’s", "'"), ("so…", "..."), ("e\u{301}", "\u{301}"), ("👩‍🔬", "👩"))
  expect marked(body, "\"{quote}\"") == "\"{quote}\" isn't in the clue"
}

test "what can't be seen makes no difference to a symbol" {
  expect marked("I ❤\u{fe0f} it", `"❤"`) == "I [❤\u{fe0f}] it"
  expect marked("So?!", "\"?\u{a0}\u{ad}!\"") == "So[?!]"
}

test "a quote has to have something in it, and a bare one has to have letters" {
  blank = each("", " ", "\t\u{a0}", "\u{200b}")
  expect marked("a \u{200b} b", "\"{blank}\"") == "these quotes are empty"
  expect sources("£ on cat", "CAT", each(`"£" + "cat"`, `literal "£" + "cat"`))
    == `"£" has no letters, so say what it stands for, with synonym, abbreviation or homophone`
}

test "a currency sign is marked with its number" {
  expect marked("Got £5 back", `"£5"`) == "Got [£5] back"
  expect marked("Got 5 € back", `"5 €"`) == "Got [5 €] back"
  expect sources("£5 (2)", "L5", `abbreviation "£" L + "£5"`)
    == `"£5" has words that another source already uses`
}

test "a percent sign is marked with its number, and no other source can have it" {
  expect marked("50% of hare", `"50%"`) == "[50%] of hare"
  expect sources("50% (6)", "HALFPC", `synonym "50%" HALF + abbreviation "%" PC`)
    == `"%" has words that another source already uses`
}

fn is_sign(piece: Piece) -> Bool { piece is :pound | :euro | :ampersand | :plus | :flat }

// Tries every stretch of whole words, and widens each to the furthest signs that the quote
// has in the same places.
fn word_places(clue: [Piece], quote: [Piece]) -> List<Text> {
  first = quote.find_where(is_letter) else panic("it has a letter")
  last = quote.find_last_where(is_letter) else panic("it has a letter")
  (lead, trail) = (unspaced(quote[..first]), unspaced(quote[last + 1..]))

  var places = List<Text>()
  for start in 0..clue.size {
    if not is_letter(clue[start]) or start > 0 and is_letter(clue[start - 1]) { continue }
    for end in start + 1..=clue.size {
      if not is_letter(clue[end - 1]) or end < clue.size and is_letter(clue[end]) { continue }
      if clue[start..end].filter(is_letter) != quote.filter(is_letter) { continue }

      var left = start, right = end
      for at in reverse 0..start {
        if is_sign(clue[at]) and lead.ends_with(unspaced(clue[at..start])) { left = at }
      }

      for at in end..clue.size {
        if is_sign(clue[at]) and trail.starts_with(unspaced(clue[end..=at])) { right = at + 1 }
      }

      places.push(bracketed(clue, left, right))
    }
  }

  places
}

test "words are marked with just the signs that the quote and the clue both have" (
  pieces: [Piece; 8],
  stray: Piece,
) {
  clue = tidied(pieces)
  for start in 0..pieces.size {
    for end in start + 1..=pieces.size {
      run = copy pieces[start..end]
      if not run.any(is_letter) { continue }
      for quote in [run, unspaced(run), [stray] + run, run + [stray]] {
        expect mistied(clue, quote, word_places(clue, quote)) == none
      }
    }
  }
}

test "every sign is marked, and no other punctuation is" {
  for code in 0x21..0x20000 {
    char = Char.of(u32(code)) else continue
    if not unicode.is_punctuation_or_symbol(char) or char is '"' | '”' { continue }
    is_marked = char is '%' | '#' | '&' | '@' or unicode.category(char).label is "Sc" | "Sm" | "So"
    sum = "{char}5{char}"
    wanted = if is_marked { "[{sum}]" } else { "{char}[5]{char}" }

    // A skin tone is a part of the character before it.
    is_skin_tone = char is '\u{1f3fb}'..='\u{1f3ff}'
    expect marked(sum, "\"{sum}\"") == if is_skin_tone { "{char}[5{char}]" } else { wanted }
  }
}
