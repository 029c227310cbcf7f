// The parts of a word that a clue can keep or delete by position.

pub table Part | label: Str {
  first        | "first"
  last         | "last"
  middle       | "middle"
  ends         | "outer"
  odd          | "odd"
  even         | "even"
  initials     | "initial"
  finals       | "final"
}

// `marked` says which letters are in the part. Either they or the others are deleted.
pub data Selection { part: Part, marked: List<Bool>, keeps_part: Bool }

pub fn Selection.kept(self) -> List<Bool> { @marked.map(is_marked => is_marked == @keeps_part) }

// The letters of a word from `start` up to `end`, which `first`, `middle` or `last` can name.
pub data Stretch { start: Size, end: Size }

pub fn Part.takes_count(self) -> Bool { self is :first | :last | :middle }

pub fn Part.needs_words(self) -> Bool { self is :initials | :finals }

// Marks the part in words of these sizes. Returns none if that many letters can't be centred.
pub fn Part.marks(self, count: Size?, word_sizes: [Size]) -> List<Bool>? {
  claim (result is none)
    == (self is :middle and count is some(wanted) and (word_sizes.sum() + wanted) % 2 == 1)
  claim if result is some(marked) {
    marked.size == word_sizes.sum()
      and every at in 0..marked.size { marked[at] == @covers(count, word_sizes, at) }
  }

  size = word_sizes.sum()
  width = count else if self is :middle and size % 2 == 0 { 2 } else { 1 }
  if self is :middle and (size - width) % 2 != 0 { return none }

  margin = (size - width) / 2
  var marks = List<Bool>()
  for word, word_size in word_sizes {
    invariant marks.size == word_sizes[..word].sum()

    proof no_break_inside(word_sizes, word)
    for in_word in 0..word_size {
      invariant marks.size == word_sizes[..word].sum() + in_word
      invariant every at in 0..marks.size { marks[at] == @covers(count, word_sizes, at) }

      at = marks.size
      marks.push(match self {
        :first => at < width
        :last => at >= size - width
        :middle => margin <= at < margin + width
        :ends => at == 0 or at == size - 1
        :odd => at % 2 == 0
        :even => at % 2 == 1
        :initials => in_word == 0
        :finals => in_word == word_size - 1
      })
    }
  }

  marks
}

// What each part's name means, by how many letters stand before a letter and how many after it.
pub spec fn Part.covers(self, count: Size?, word_sizes: [Size], before: Int) -> Bool {
  after = word_sizes.sum() - before - 1
  match self {
    :first => before < (count else 1)
    :last => after < (count else 1)
    :middle => max(before - after, after - before) < (count else 2)
    :ends => before == 0 or after == 0
    :odd => (before + 1) % 2 == 1
    :even => (before + 1) % 2 == 0
    :initials => is_break(word_sizes, before)
    :finals => is_break(word_sizes, before + 1)
  }
}

// Whether the first so many letters are some whole words.
spec fn is_break(word_sizes: [Size], letters: Int) -> Bool {
  any words in 0..=word_sizes.size { word_sizes[..words].sum() == letters }
}

proof fn no_break_inside(word_sizes: [Size], word: Int) {
  require 0 <= word < word_sizes.size
  claim every words in 0..=word_sizes.size {
    if words <= word {
      word_sizes[..words].sum() <= word_sizes[..word].sum()
    } else {
      word_sizes[..words].sum() >= word_sizes[..word + 1].sum()
    }
  }
}
