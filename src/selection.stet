// The parts of a word that a clue can keep or delete by position.

pub table Part | label: Str {
  first        | "first"
  last         | "last"
  middle       | "middle"
  ends         | "outer"
  odd          | "odd"
  even         | "even"
  initials     | "initial"
  finals       | "final"
}

// `marked` says which letters are in the part. Either they or the others are deleted.
pub data Selection { part: Part, marked: List<Bool>, keeps_part: Bool }

pub fn Selection.kept(self) -> List<Bool> { @marked.map(is_marked => is_marked == @keeps_part) }

pub fn Part.takes_count(self) -> Bool { self is :first | :last | :middle }

pub fn Part.needs_words(self) -> Bool { self is :initials | :finals }

// Marks the part in words of these sizes. Returns none if that many letters can't be centred.
pub fn Part.marks(self, count: Size?, word_sizes: [Size]) -> List<Bool>? {
  size = word_sizes.sum()
  width = count else if self is :middle and size % 2 == 0 { 2 } else { 1 }
  if self is :middle and (size - width) % 2 != 0 { return none }

  margin = (size - width) / 2
  var marks = List<Bool>()
  for word_size in word_sizes {
    for in_word in 0..word_size {
      at = marks.size
      marks.push(match self {
        :first => at < width
        :last => at >= size - width
        :middle => margin <= at < margin + width
        :ends => at == 0 or at == size - 1
        :odd => at % 2 == 0
        :even => at % 2 == 1
        :initials => in_word == 0
        :finals => in_word == word_size - 1
      })
    }
  }

  marks
}
