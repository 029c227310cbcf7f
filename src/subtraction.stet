// Decides which copies of its letters a subtraction takes out.

// What's known of where the result goes. It can leave far too many words to try them all in turn.
pub type Aim =
  | unknown
  | spelled(List<Char?>)  // Each place should have this letter, if there is one.
  // An anagram sends each letter to its first free copy in this word. If it has to change their
  // order, letters that are in order already may not do.
  | rearranged(word: List<Char>, must_change: Bool)

// The choices that have been made for the whole's first letters. `marks` says which were kept.
type Partial {
  marks: List<Bool> = [],
  kept: List<Char> = [],
  still_to_keep: List<Char>,
  cost: Int = 0,
}

// Returns which of the whole's letters to keep: the best choice for the aim, or if that's unknown,
// one for each word that can be left. There are none if the whole hasn't all the piece's letters.
// If the best is in order and its anagram must change it, the next best is returned too.
pub fn choices(piece: [Char], whole: [Char], aim: Aim) -> List<List<Bool>> {
  rest = without(whole, piece)
  if rest.size + piece.size != whole.size { return [] }

  still_to_keep = if aim is :rearranged(word, _) { in_order_of(word, rest) } else { rest }
  var partials: List<Partial> = [Partial { still_to_keep }]
  for at, letter in whole {
    later_copies = whole[at + 1..].count(other => other == letter)
    var next = Map<(List<Char>, Bool), Partial>()
    for partial in partials {
      for option in partial.options(letter, later_copies, aim) {
        // What the later letters cost doesn't depend on the order of those that have been kept.
        letters = if aim is :unknown { option.kept } else { option.still_to_keep }
        key = (letters, aim is :rearranged(_, true) and option.cost == 0)
        if next.get(key) is some(rival) and rival.cost <= option.cost { continue }
        next[copy key] = option
      }
    }

    partials = next.values()
  }

  partials.map(partial => partial.marks)
}

// A letter can be kept if it's still needed, and taken out if its later copies are enough.
fn Partial.options(self, letter: Char, later_copies: Size, aim: Aim) -> List<Partial> {
  var options = List<Partial>()
  if @still_to_keep.find(letter) is some(index) {
    cost = match aim {
      :unknown => 0
      :spelled(wanted) => Int(wanted[@kept.size] is some(right) and right != letter)
      :rearranged(_, _) => index  // It crosses each later letter that ends up before it.
    }

    options.push(Partial {
      marks: @marks + [true],
      kept: @kept + [letter],
      still_to_keep: @still_to_keep[..index] + @still_to_keep[index + 1..],
      cost: @cost + cost,
    })
  }

  if @still_to_keep.count(other => other == letter) <= later_copies {
    options.push(Partial { ..self, marks: @marks + [false] })
  }

  options
}

// Takes the first copy of each letter out of the word, if it has one left.
pub fn without(word: [Char], taken: [Char]) -> List<Char> {
  var rest = copy word
  for letter in taken {
    if rest.find(letter) is some(index) { rest.remove(index) }
  }

  rest
}

// Orders the letters as their first copies are in the word. Those that it lacks come last.
fn in_order_of(word: [Char], letters: [Char]) -> List<Char> {
  var spare = copy letters
  found = word.filter_map(letter => spare.find(letter).map(index => spare.remove(index)))
  found + spare
}
