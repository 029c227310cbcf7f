import ./helpers { Tile, spelling }
import ./letters
import ./route

fn matched(fodder: Str, word: Str) -> List<Size> { matching(letters.of(fodder), letters.of(word)) }

fn nearest(fodder: Str, wanted: Str) -> Text {
  pattern: List<Char?> = wanted.char_list().map(char => if char == '?' { none } else { char })
  letters.text(nearest_word(letters.of(fodder), pattern))
}

test "repeated letters keep their order" {
  expect matched("BANANA", "BANANA") == [0, 1, 2, 3, 4, 5]
  expect matched("BANANA", "NNAAAB") == [5, 2, 0, 3, 1, 4]
  expect matched("", "") == []
}

test "spare letters fill the places that can't be matched" {
  expect nearest("LISTEN", "SILENT") == "SILENT"
  expect nearest("LISTEN", "SALENT") == "SILENT"
  expect nearest("LISTEN", "TEST??") == "TESLIN"
}

// Tries every way to match the rest of the fodder.
fn fewest_crossings(fodder: [Char], word: [Char], places: [Size]) -> Int {
  if places.size == fodder.size { return route.crossings(places) }
  var fewest = Int.max_value()
  for place, letter in word {
    if letter == fodder[places.size] and not places.has(place) {
      fewest = min(fewest, fewest_crossings(fodder, word, places + [place]))
    }
  }

  fewest
}

test "no other matching has fewer crossings" (tiles: [(Tile, u8); 7]) {
  fodder = spelling(tiles.map(tile => tile.0))
  word = spelling(tiles.sorted_by(tile => tile.1).map(tile => tile.0))
  places = matching(fodder, word)
  expect places.sorted() == [0, 1, 2, 3, 4, 5, 6]
  expect places.map(place => word[place]) == fodder
  expect route.crossings(places) == fewest_crossings(fodder, word, [])
}
