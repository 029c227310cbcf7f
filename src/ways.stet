// The routes that an action may take, for its operands in their written order. Each is proved to do
// just what the action says.
import ./anagram
import ./explanation {
  Action, Destination, Lettered, Positional, Run, is_moved, is_replaced, joined,
}
import ./route { Route, is_sound, picked, sends }
import ./selection { Selection, Stretch }
import ./subtraction { Aim }

// Whether following the route makes of these words something that the action can give.
pub spec fn carries_out(way: [Size?], action: Action, words: [List<Char>]) -> Bool {
  is_sound(way) and every spelled: List<Char> {
    if sends(way, joined(words), spelled) { action.gives(words, spelled) }
  }
}

pub spec fn have_sizes(words: [List<Char>], sizes: [Size]) -> Bool {
  words.size == sizes.size and every i in 0..words.size { words[i].size == sizes[i] }
}

// Returns the routes for operands of these sizes, whatever they spell.
pub fn by_position(action: Positional, sizes: [Size]) -> List<Route> {
  claim every way in result {
    every words: List<List<Char>> {
      if have_sizes(words, sizes) { carries_out(way, :by_position(action), words) }
    }
  }

  // An open insertion can start its inner letters at any point inside the outer ones.
  claim if action is :insert(none) and sizes is [inner, outer] and inner > 0 {
    every point in 1..outer { result[point - 1][0] == point }
  }

  match (action, sizes) {
    (:join, _) => [route.straight(sizes.sum())]
    (:reverse, [size]) => [route.reversal(size)]
    (:insert(some(point)), [inner, outer]) => [inserting(inner, outer, point)]
    (:insert(none), [inner, outer]) =>
      List.filled_by(outer - 1, index => inserting(inner, outer, index + 1))
    (:select(selection), [_]) => [selecting(selection)]
    (:hidden(word), [size]) =>
      List.filled_by(size - word.size + 1, start => uncovering(word, size, start))
    (:reverse | :insert(_) | :select(_) | :hidden(_), _) =>
      panic("the notation gives each action its operands")
  }
}

// Returns the routes for operands that spell these words. There are none if the letters that the
// action names aren't there, or have nowhere to go. A subtraction only offers what suits the aim.
pub fn by_letters(action: Lettered, words: [List<Char>], aim: Aim) -> List<Route> {
  claim every way in result { carries_out(way, :by_letters(action), words) }

  match (action, words) {
    (:remove, [piece, whole]) => runs_of(piece, whole).map(run => removing(piece, whole, run))
    (:subtract, [piece, whole]) =>
      subtraction.choices(piece, whole, aim).map(marks => subtracting(piece, whole, marks))
    (:replace, [piece, fresh, whole]) =>
      runs_of(piece, whole).map(run => replacing(piece, fresh, whole, run))
    (:replace_part(part), [fresh, whole]) => [replacing([], fresh, whole, part)]
    (:move(shift), [word]) =>
      stretches(shift.run, word).flat_map(run => moving(word, run, shift.to))
    (:remove | :subtract | :replace | :replace_part(_) | :move(_), _) =>
      panic("the notation gives each action its operands")
  }
}

// An anagram has too many routes to list, so it's given the one that leads to a word.
pub fn rearranging(fodder: List<Char>, word: [Char]) -> Route {
  claim carries_out(result, :anagram, [fodder]) by {
    prove every spelled: List<Char> {
      if sends(result, fodder, spelled) { is_permutation(spelled, fodder) }
    } by {
      route.only_reorders(result, fodder, spelled)
    }
  }

  anagram.matching(fodder, word).map(place => some(place))
}

// Returns each place where the word has the run.
pub fn stretches(run: Run, word: [Char]) -> List<Stretch> {
  match run {
    :spelling(piece) => runs_of(piece, word)
    :part(part) => [part]
  }
}

// Returns each place where the whole has the piece. They may overlap.
fn runs_of(piece: [Char], whole: [Char]) -> List<Stretch> {
  claim every run in result {
    run.end == run.start + piece.size
      and run.end <= whole.size
      and whole[run.start..run.end] == piece
  }

  claim every start in 0..=whole.size - piece.size {
    if whole[start..start + piece.size] == piece { result.any(run => run.start == start) }
  }

  var runs = List<Stretch>()
  for start in 0..=whole.size - piece.size {
    end = start + piece.size
    if whole[start..end] == piece { runs.push(Stretch { start, end }) }
  }

  runs
}

fn inserting(inner: Size, outer: Size, point: Size) -> Route {
  claim every words: List<List<Char>> {
    if have_sizes(words, [inner, outer]) {
      carries_out(result, :by_position(:insert(none)), words)
        and carries_out(result, :by_position(:insert(point)), words)
    }
  } by {
    prove every spelled: List<Char> {
      if sends(result, joined(words), spelled) {
        spelled == words[1][..point] + words[0] + words[1][point..]
      }
    }
  }

  route.insertion(inner, outer, point)
}

fn selecting(selection: Selection) -> Route {
  claim every words: List<List<Char>> {
    if words.size == 1 { carries_out(result, :by_position(:select(selection)), words) }
  } by {
    route.keeps_picked(selection.kept(), result, joined(words))
  }

  route.keeping(selection.kept())
}

fn uncovering(word: List<Char>, size: Size, start: Size) -> Route {
  require start + word.size <= size
  claim every words: List<List<Char>> {
    if have_sizes(words, [size]) { carries_out(result, :by_position(:hidden(word)), words) }
  } by {
    route.keeps_runs(result, joined(words), start, start + word.size, size)
  }

  route.keeping(List.filled_by(size, at => start <= at < start + word.size))
}

// The piece's own threads end too, with the run of letters that they cancel.
fn removing(piece: [Char], whole: [Char], run: Stretch) -> Route {
  require run.start <= run.end <= whole.size
  claim is_sound(result) and every spelled: List<Char> {
    if sends(result, piece + whole, spelled) { spelled == whole[..run.start] + whole[run.end..] }
  } by {
    route.keeps_runs(
      result,
      piece + whole,
      piece.size,
      piece.size + run.start,
      piece.size + run.end,
    )
  }

  (start, end) = (piece.size + run.start, piece.size + run.end)
  route.keeping(
    List.filled_by(piece.size + whole.size, at => piece.size <= at < start or at >= end)
  )
}

// `named` has the letters of the operand that names the run, if one does.
fn replacing(named: [Char], fresh: [Char], whole: [Char], run: Stretch) -> Route {
  require run.end - run.start < whole.size
  claim is_sound(result) and every spelled: List<Char> {
    if sends(result, named + fresh + whole, spelled) {
      is_replaced(whole, run.start, run.end, fresh, spelled)
    }
  }

  route.replacement(named.size, fresh.size, whole.size, run.start, run.end)
}

// Returns a route for each place that the run can go to, other than its own.
fn moving(word: [Char], run: Stretch, to: Destination) -> List<Route> {
  claim every way in result { moves(way, word, run, to) }

  others = word.size - (run.end - run.start)
  (first, last) = match to {
    :anywhere => (0, others)
    :start => (0, 0)
    :end => (others, others)
  }

  var routes = List<Route>()
  for place in first..last + 1 {
    if place != run.start { routes.push(shifting(word, run, place)) }
  }

  routes
}

spec fn moves(way: [Size?], word: [Char], run: Stretch, to: Destination) -> Bool {
  is_sound(way) and every spelled: List<Char> {
    if sends(way, word, spelled) { is_moved(word, run.start, run.end, to, spelled) }
  }
}

fn shifting(word: [Char], run: Stretch, place: Size) -> Route {
  require run.start <= run.end <= word.size, place + (run.end - run.start) <= word.size
  spec rest = word[..run.start] + word[run.end..]
  claim is_sound(result) and every spelled: List<Char> {
    if sends(result, word, spelled) {
      spelled == rest[..place] + word[run.start..run.end] + rest[place..]
    }
  }

  route.shift(word.size, run.start, run.end, place)
}

// Keeps the whole's marked letters. The piece's threads end, with those that they cancel.
fn subtracting(piece: [Char], whole: [Char], marks: [Bool]) -> Route {
  require piece.size < whole.size
  claim is_sound(result) and every spelled: List<Char> {
    if sends(result, piece + whole, spelled) {
      spelled == picked(marks, whole) and is_permutation(spelled + piece, whole)
    }
  }

  alone = route.keeping(marks)
  if route.follow(alone, whole).1.sorted() != piece.sorted() {
    panic("a subtraction takes out just the letters of its piece")
  }

  all_marks = List.filled(piece.size, false) + marks
  way = route.keeping(all_marks)
  proof route.keeps_picked(marks, alone, whole)
  proof route.keeps_picked(all_marks, way, piece + whole)
  proof route.picking_none_first(all_marks, piece, marks, whole)
  way
}
