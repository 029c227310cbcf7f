// Decides which letter of an anagram goes where.

// Returns the place in the word for each letter of the fodder. The copies of a repeated letter keep
// their order, since uncrossing two of them never adds a crossing with a third thread.
pub fn matching(fodder: [Char], word: [Char]) -> List<Size> {
  require fodder.size == word.size

  var free: List<Char?> = word.map(letter => some(letter)), places = List<Size>()
  for letter in fodder {
    place = free.find(letter) else panic("the word is an anagram of the fodder")
    free[place] = none
    places.push(place)
  }

  places
}

// Returns an anagram of the fodder that has as many of the wanted letters as it can. Spare letters
// fill the other places, so that a near miss can be shown.
pub fn nearest_word(fodder: [Char], wanted: [Char?]) -> List<Char> {
  require fodder.size == wanted.size

  var spare = copy fodder, found = List<Char?>()
  for letter in wanted {
    index = spare.find_where(other => letter == other)
    found.push(index.map(at => spare.remove(at)))
  }

  found.map(letter => letter else spare.remove(0))
}
