import ./helpers { written }

test "a lone source stands under its words, and drops straight into the squares" {
  layout = Layout(Anatomy(written("CAT", `"cat"`)))
  words = in_clue(Clue("Hint: a cat"), Span { start: 8, end: 11 })
  expect layout.cards.map(card => card.middle()) == [words.middle()]
  expect layout.squares.map(square => square.x - words.middle()) == [-pitch, 0, pitch]
  expect layout.tracks.map(track => track.fate) == [:square(0), :square(1), :square(2)]
}

test "cards that would overlap are pushed apart" {
  cards = Layout(Anatomy(written("ACATOR", `"a" + "cat" + "or"`))).cards
  expect cards[1].left - cards[0].right == card_gap and cards[2].left - cards[1].right == card_gap
}

test "a deleted letter stops inside its step's panel, before the others move" {
  layout = Layout(Anatomy(written("TC", `reverse "or" (delete "the" (middle of "cat"))`)))
  expect layout.tracks.map(track => track.fate) == [:square(1), :deleted(0), :square(0)]
  [_, end] = layout.tracks[1].points else panic("it should drop once")
  band = layout.bands[0]
  expect band.top < end.y < band.bottom and band.panel.left < end.x < band.panel.right
  expect layout.tracks[0].points[1].x == end.x - pitch and layout.tracks[0].points[1].y > end.y
}
