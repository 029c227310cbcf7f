import ./anagram
import ./helpers { Tile, spelling }
import ./route

fn words_left(piece: [Char], whole: [Char], aim: Aim) -> List<List<Char>> {
  choices(piece, whole, aim).map(marks => route.follow(route.keeping(marks), whole).0)
}

// Tries every set of the whole's letters.
fn every_word(piece: [Char], whole: [Char]) -> List<List<Char>> {
  var words: List<List<Char>> = [[]]
  for letter in whole {
    words = words.flat_map(word => [word, word + [letter]].list())
  }

  Set.of(words.filter(word => (word + piece).sorted() == whole.sorted())).keys()
}

test "with no aim, each word that can be left is offered once" (
  whole: [Tile; 8],
  piece: [Tile; 3],
) {
  expect words_left(spelling(piece), spelling(whole), :unknown).sorted()
    == every_word(spelling(piece), spelling(whole)).sorted()
}

// Each tile has a key that shuffles it. The first four in that order are subtracted.
test "with an aim, no word that can be left is better" (tiles: [(Tile, u8); 11], guess: [Tile; 7]) {
  whole = spelling(tiles.map(tile => tile.0))
  shuffled = spelling(tiles.sorted_by(tile => tile.1).map(tile => tile.0))
  (piece, answer) = (shuffled[..4], copy shuffled[4..])
  words = every_word(piece, whole)

  [fodder] = words_left(piece, whole, :rearranged(answer, false)) else panic("one is best")
  expect words.has(fodder)
  expect words.map(word => route.crossings(anagram.matching(word, answer))).min()
    == route.crossings(anagram.matching(fodder, answer))

  wanted = spelling(guess)
  [closest] =
    words_left(piece, whole, :spelled(wanted.map(letter => some(letter)))) else panic("one is best")
  expect words.has(closest)
  expect words.map(word => differences(word, wanted)).min() == differences(closest, wanted)
}

test "an anagram that must change its word is also offered the best word that isn't its answer" (
  tiles: [(Tile, u8); 11],
  pick: u8,
) {
  whole = spelling(tiles.map(tile => tile.0))
  piece = spelling(tiles.sorted_by(tile => tile.1).map(tile => tile.0)[..4])
  words = every_word(piece, whole)
  answer = words[Int(pick) % words.size]

  offered = words_left(piece, whole, :rearranged(answer, true))
  expect offered.has(answer) and offered.size == min(words.size, 2)
  expect offered.all(word => words.has(word))
  expect fewest_crossings_to_change(offered, answer) == fewest_crossings_to_change(words, answer)
}

fn fewest_crossings_to_change(words: [List<Char>], answer: [Char]) -> Int? {
  others = words.filter(word => word != answer)
  others.map(word => route.crossings(anagram.matching(word, answer))).min()
}

fn differences(a: [Char], b: [Char]) -> Int {
  List.filled_by(a.size, at => Int(a[at] != b[at])).sum()
}
