// Decides which letter of an anagram goes where.
import ./route { crossed_pairs }

// Returns the place in the word for each letter of the fodder. The copies of a repeated letter keep
// their order, since uncrossing two of them never adds a crossing with a third thread.
pub fn matching(fodder: [Char], word: [Char]) -> List<Size> {
  require fodder.size == word.size
  claim is_matching(fodder, word, result)

  // No other way to match the letters has fewer crossings.
  claim every other: List<Size> {
    if is_matching(fodder, word, other) { crossed_pairs(result) <= crossed_pairs(other) }
  } by {
    leftmost_is_best(fodder, word, result, other, 0)
  }

  var free: List<Char?> = word.map(letter => some(letter)), places = List<Size>()
  for done, letter in fodder {
    invariant places.size == done and free.size == word.size
    invariant every at in 0..word.size {
      free[at] == if places.has(at) { none } else { some(word[at]) }
    }

    // This is the property that `leftmost_is_best` needs.
    invariant sends_letters(fodder, word, places) and takes_leftmost(fodder, word, places)

    place = free.find(letter) else panic("the word is an anagram of the fodder")
    free[place] = none
    places.push(place)
  }

  proof pigeonhole_in_range(places, place => place, 0, word.size)
  places
}

// Each letter goes to a place of its own that holds that letter, and no place is left empty.
spec fn is_matching(fodder: [Char], word: [Char], places: [Size]) -> Bool {
  places.size == fodder.size
    and sends_letters(fodder, word, places)
    and every place in 0..word.size { places.has(place) }
}

spec fn sends_letters(fodder: [Char], word: [Char], places: [Size]) -> Bool {
  places.size <= fodder.size and every i in 0..places.size {
    places[i] < word.size and word[places[i]] == fodder[i] and not places[..i].has(places[i])
  }
}

// Each letter takes the leftmost place that's still free for it.
spec fn takes_leftmost(fodder: [Char], word: [Char], places: [Size]) -> Bool {
  every i in 0..min(places.size, fodder.size) {
    every place in 0..min(places[i], word.size) {
      if word[place] == fodder[i] { places[..i].has(place) }
    }
  }
}

// Where another matching first differs from ours, two copies of a letter cross. Uncrossing them
// makes it agree for one more letter, and no worse.
proof fn leftmost_is_best(fodder: [Char], word: [Char], ours: [Size], other: [Size], agreed: Int) {
  require is_matching(fodder, word, ours), takes_leftmost(fodder, word, ours)
  require is_matching(fodder, word, other)
  require 0 <= agreed <= ours.size, ours[..agreed] == other[..agreed]
  decreases ours.size - agreed
  claim crossed_pairs(ours) <= crossed_pairs(other)

  if agreed == ours.size { return }
  prove other.has(ours[agreed])
  if other[agreed] == ours[agreed] {
    leftmost_is_best(fodder, word, ours, other, agreed + 1)
  } else if other.find(ours[agreed]) is some(later) {
    uncrossing(other, agreed, later)
    leftmost_is_best(fodder, word, ours, other.swapped(agreed, later), agreed + 1)
  }
}

proof fn uncrossing(places: [Size], i: Int, j: Int) {
  require 0 <= i < j < places.size, places[i] > places[j]
  decreases places.size
  claim crossed_pairs(places.swapped(i, j)) <= crossed_pairs(places)

  last = places.size - 1
  if j < last {
    uncrossing(places[..last], i, j)
  } else {
    moving_left(places[..last], places.swapped(i, j)[..last], i)
  }
}

// Moving one thread's end to the left can only make it cross threads whose ends it passes.
proof fn moving_left(from: [Size], to: [Size], i: Int) {
  require 0 <= i < from.size, to.size == from.size, to[i] < from[i]
  require every k in 0..from.size { k == i or to[k] == from[k] }
  decreases from.size
  claim crossed_pairs(to) + to.count(place => place > from[i])
    <= crossed_pairs(from) + from.count(place => place > to[i])

  last = from.size - 1
  if i < last { moving_left(from[..last], to[..last], i) } else { prove to[..last] == from[..last] }
}

// Returns an anagram of the fodder that has as many of the wanted letters as it can. Spare letters
// fill the other places, so that a near miss can be shown.
pub fn nearest_word(fodder: [Char], wanted: [Char?]) -> List<Char> {
  require fodder.size == wanted.size

  var spare = copy fodder, found = List<Char?>()
  for letter in wanted {
    index = spare.find_where(other => letter == other)
    found.push(index.map(at => spare.remove(at)))
  }

  found.map(letter => letter else spare.remove(0))
}
