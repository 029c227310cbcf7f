// An explanation as its author wrote it: a tree of operations, tied to words in the clue.
import ./clue { Clue, Span }
import ./letters
import ./route { picked }
import ./selection { Selection, Stretch }

pub data Explanation { clue: Clue, answer: Answer, definitions: List<Span>, wordplay: Node }

// `breaks` has how many letters come before each word but the first.
pub data Answer { letters: List<Char>, breaks: List<Int> }

pub fn Answer.new(written: Str) -> Answer {
  var answer = Answer { letters: [], breaks: [] }
  for word in letters.by_word(written) {
    if not answer.letters.is_empty() { answer.breaks.push(answer.letters.size) }
    answer.letters.extend(word)
  }

  answer
}

pub fn Answer.words(self) -> List<Text> {
  edges = [0] + @breaks + [@letters.size]
  List.filled_by(edges.size - 1, at => letters.text(@letters[edges[at]..edges[at + 1]]))
}

// Why an explanation can't be drawn. `at` is the byte offset in its text that's at fault.
pub data Refusal { at: Size, message: Text }

// What's to be subtracted, replaced or moved, as `done` says, is no shorter than the whole. The
// notation can tell that from their sizes, but a Refusal has their letters, which take a search.
// Its nodes are behind pointers, as each level of the parser's recursion has room for a failure.
pub data TooLong { at: Size, piece: Piece, done: Text, whole: Frozen<Node> }
pub type Piece = written(List<Char>) | wordplay(Frozen<Node>)

// A clue with no wordplay has a definition as its source, and that kind isn't written.
pub table SourceKind  | label: Str            | is_keyword: Bool {
  literal             | "as written"          | true
  synonym             | "synonym"             | true
  abbreviation        | "abbreviation"        | true
  homophone           | "sounds like"         | true
  cryptic_definition  | "cryptic definition"  | false
  double_definition   | "double definition"   | false
  multiple_definition | "multiple definition" | false
}

// Letters that some words of the clue stand for. `at` is where the explanation says so.
pub data Source {
  at: Size,
  kind: SourceKind,
  span: Span,
  letters: List<Char>,
  heard: Heard? = none,
}

// What a homophone's letters sound like, and the words of the clue that say to listen.
pub data Heard { word: Text, indicators: List<Span> }

// What an operation does. Actions are sorted by what has to be known before their letters can be
// routed, and ways.stet has a function for each kind.
pub type Action =
  | by_position(Positional)  // The sizes of its operands are enough.
  | by_letters(Lettered)     // Its operands have to be spelled first.
  | anagram                  // So does the word that it's meant to give.

pub type Positional =
  | join
  | reverse
  | insert(after: Size?)  // Its operands are the inner letters and then the outer ones.
  | select(Selection)
  | hidden(word: List<Char>)  // Any run will do, and the node's `stated` holds it to the word.

pub type Lettered =
  | remove    // Its operands are the letters to take out, and then those that hold them.
  | subtract  // Its operands are the same.
  | replace   // Its operands are the old letters, the new ones, and those that hold the old.
  // Its operands are the new letters, and then those that hold the part. Sizes would be enough,
  // but it's searched as any replacement is, which decides between equally good readings.
  | replace_part(Stretch)
  | move(Frozen<Shift>)  // Held inline, it would make every step in the search larger.

// Which letters move, and where to. `at` is where the explanation names them.
pub data Shift { at: Size, run: Run, to: Destination }
pub type Run = spelling(List<Char>) | part(Stretch)
pub type Destination = anywhere | start | end

pub fn Run.letters(self, word: [Char]) -> List<Char> {
  match self {
    :spelling(piece) => piece
    :part(part) => word[part.start..part.end]
  }
}

// Whether the action can make `spelled` of these words, which is what its caption tells the reader.
pub spec fn Action.gives(self, words: [List<Char>], spelled: [Char]) -> Bool {
  match self {
    :by_position(action) => action.gives(words, spelled)
    :by_letters(action) => action.gives(words, spelled)
    :anagram => words is [fodder] and is_permutation(spelled, fodder)
  }
}

spec fn Positional.gives(self, words: [List<Char>], spelled: [Char]) -> Bool {
  match self {
    :join => spelled == joined(words)
    :reverse => words is [word] and spelled == word.reversed()
    :insert(after) => words is [inner, outer] and any point in 1..outer.size {
      point == (after else point) and spelled == outer[..point] + inner + outer[point..]
    }
    :select(selection) => words is [word]
      and spelled == picked(
        if selection.keeps_part {
          selection.marked
        } else {
          selection.marked.map(mark => not mark)
        },
        word,
      )
    :hidden(word) => words is [cover]
      and any start in 0..=cover.size - word.size { spelled == cover[start..start + word.size] }
  }
}

spec fn Lettered.gives(self, words: [List<Char>], spelled: [Char]) -> Bool {
  match self {
    :remove => words is [piece, whole] and any start in 0..=whole.size - piece.size {
      whole[start..start + piece.size] == piece
        and spelled == whole[..start] + whole[start + piece.size..]
    }
    :subtract => words is [piece, whole]
      and piece.size < whole.size
      and is_permutation(spelled + piece, whole)
      and any marks: List<Bool> { spelled == picked(marks, whole) }
    :replace => words is [piece, fresh, whole] and any start in 0..=whole.size - piece.size {
      whole[start..start + piece.size] == piece
        and is_replaced(whole, start, start + piece.size, fresh, spelled)
    }
    :replace_part(part) =>
      words is [fresh, whole] and is_replaced(whole, part.start, part.end, fresh, spelled)
    :move(shift) => words is [word] and match shift.run {
      :spelling(piece) => any start in 0..=word.size - piece.size {
        word[start..start + piece.size] == piece
          and is_moved(word, start, start + piece.size, shift.to, spelled)
      }
      :part(part) => is_moved(word, part.start, part.end, shift.to, spelled)
    }
  }
}

// The run stands in one piece at another place among the rest, which keep their order.
pub spec fn is_moved(word: [Char], start: Int, end: Int, to: Destination, spelled: [Char]) -> Bool {
  if not (0 <= start <= end <= word.size) { return false }
  rest = word[..start] + word[end..]
  any place in 0..=rest.size {
    place != start
      and (to is not :start or place == 0)
      and (to is not :end or place == rest.size)
      and spelled == rest[..place] + word[start..end] + rest[place..]
  }
}

// The fresh letters stand just where the old ones did, and some of the whole is left.
pub spec fn is_replaced(
  whole: [Char],
  start: Int,
  end: Int,
  fresh: [Char],
  spelled: [Char],
) -> Bool {
  0 <= start <= end <= whole.size
    and end - start < whole.size
    and spelled == whole[..start] + fresh + whole[end..]
}

pub spec fn joined(words: [List<Char>]) -> [Char] { words.flat_map(word => word) }

// `at` is where the explanation names the action, and the indicators are the words of the clue that
// call for it.
pub data Operation { at: Size, action: Action, indicators: List<Span> }

pub type Form = source(Source) | operation(Operation, List<Node>)

// No two nodes have the same `at`. `size` is how many letters the node gives, which is the same
// however its open choices are made. `stated` is what the author says that an operation spells.
pub data Node { at: Size, size: Size, form: Form, stated: List<Char>? = none }

// Works out how many letters the operation gives. A hidden word states itself.
pub fn Node.of_operation(take operation: Operation, take operands: List<Node>) -> Node {
  size = match operation.action {
    :by_position(:join | :reverse | :insert(_)) | :by_letters(:move(_)) | :anagram =>
      operands.sum(operand => operand.size)
    :by_position(:select(selection)) => selection.kept().count(is_kept => is_kept)
    :by_position(:hidden(word)) => word.size
    :by_letters(:remove | :subtract) => operands[1].size - operands[0].size
    :by_letters(:replace) => operands[2].size - operands[0].size + operands[1].size
    :by_letters(:replace_part(part)) =>
      operands[1].size - (part.end - part.start) + operands[0].size
  }

  stated: List<Char>? = if operation.action is :by_position(:hidden(word)) { word } else { none }
  Node { at: operation.at, size, form: :operation(operation, operands), stated }
}

// Returns the operands' indexes in the order in which they're drawn, which is that of the clue.
pub fn in_clue_order(operands: [Node]) -> List<Size> {
  claim is_permutation(result.map(index => Int(index)), range_list(0, operands.size))

  starts = operands.map(operand => operand.clue_start())
  List.filled_by(operands.size, index => Size(index)).sorted_by(index => starts[index])
}

fn Node.clue_start(self) -> Size {
  match @form {
    :source(source) => source.span.start
    :operation(_, operands) =>
      operands.map(operand => operand.clue_start()).min() else panic("an operation has operands")
  }
}

// Returns the sources as they're drawn, from left to right.
pub fn Node.sources(self) -> List<Source> {
  match @form {
    :source(source) => [source]
    :operation(_, operands) => in_clue_order(operands).flat_map(index => operands[index].sources())
  }
}
