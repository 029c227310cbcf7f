// Decides which copies of its letters a subtraction takes out.

// The choices that have been made for the whole's first letters. `marks` says which were kept.
type Partial { marks: List<Bool> = [], kept: List<Char> = [], still_to_keep: List<Char> }

// Returns which of the whole's letters to keep, once for each word that can be left. There are no
// choices if the whole hasn't all the letters of the piece.
pub fn choices(piece: [Char], whole: [Char]) -> List<List<Bool>> {
  var rest = copy whole
  for letter in piece {
    index = rest.find(letter) else return []
    rest.remove(index)
  }

  var partials: List<Partial> = [Partial { still_to_keep: rest }]
  for at, letter in whole {
    later_copies = whole[at + 1..].count(other => other == letter)
    var next = Map<List<Char>, Partial>()
    for partial in partials {
      for option in partial.options(letter, later_copies) {
        if not next.has(option.kept) { next[copy option.kept] = option }
      }
    }

    partials = next.values()
  }

  partials.map(partial => partial.marks)
}

// A letter can be kept if it's still needed, and taken out if its later copies are enough.
fn Partial.options(self, letter: Char, later_copies: Size) -> List<Partial> {
  var options = List<Partial>()
  if @still_to_keep.find(letter) is some(index) {
    options.push(Partial {
      marks: @marks + [true],
      kept: @kept + [letter],
      still_to_keep: @still_to_keep[..index] + @still_to_keep[index + 1..],
    })
  }

  if @still_to_keep.count(other => other == letter) <= later_copies {
    options.push(Partial { ..self, marks: @marks + [false] })
  }

  options
}
