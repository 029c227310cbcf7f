import ./anatomy { Anatomy }
import ./explanation { Refusal }
import ./layout
import ./letters
import ./picture

pub fn with_clue(clue: Str, answer: Str, wordplay: Str) -> Text {
  "clue: {clue}\nanswer: {answer}\nwordplay: {wordplay}"
}

// The text of an explanation whose clue has plenty of words to tie to.
pub fn written(answer: Str, wordplay: Str) -> Text {
  with_clue("Hint: a cat or dog in the bag, in fine arts", answer, wordplay)
}

// Shows a refusal with the start of the text that it points to.
pub fn pointed(text: Str, refusal: Refusal) -> Text {
  "{text[refusal.at..].first_bytes(8).cut('\n').0} <- {refusal.message}"
}

pub fn refusal_of(text: Str) -> Refusal? {
  _ = Anatomy(text) catch refusal { return refusal }
  none
}

pub fn pointed_refusal(text: Str) -> Text { pointed(text, refusal_of(text) else return "accepted") }

// Returns the refusal's message.
pub fn complaint(text: Str) -> Text { refusal_of(text)?.message else "accepted" }

pub fn drawn(text: Str) -> Text { picture.draw(Anatomy(text)) }

// Returns the letters in the squares from left to right, with a | wherever a bar stands.
pub fn grid_of(svg: Str) -> Text {
  var marks = List<(Int, Text)>()
  for rest in svg.split_text(`<g class="square"><rect x="`).list()[1..] {
    left = rest.cut('"').0.to_int() else panic("a square has an x")
    letter = rest.cut_text("</text>").0.cut_last('>').1 else panic("a square has a letter")
    marks.push((left + layout.pitch / 2, letter))
  }

  for rest in svg.split_text("class='bar' d='M").list()[1..] {
    marks.push((rest.cut(' ').0.to_int() else panic("a bar has an x"), "|"))
  }

  marks.sorted().map(mark => mark.1).join("")
}

// Generated words have few different letters, so that they often repeat.
pub type Tile = a | b | c

pub fn spelling(tiles: [Tile]) -> List<Char> { letters.of(tiles.map(tile => tile.name).join("")) }
