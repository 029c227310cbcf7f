// Makes the choices that an explanation leaves open. The search only proposes steps, and a Weave
// then checks what they spell.
import ./anagram
import ./explanation { Explanation, Node, Operation, Positional }
import ./mismatch
import ./reading { Reading, combined, shares, sizes }
import ./route { Route }
import ./solution { Solution, woven }
import ./subtraction { Aim }
import ./ways

// Returns the way to spell the answer that has no idle step and the fewest crossings. If nothing
// spells it, it refuses the way that has the fewest wrong letters, at the first of them. If each
// way has idle steps, it refuses the one that has the fewest, at the first that's written.
pub fn solve(explanation: Explanation) -> Solution {
  claim if succeeds {
    result.weave.squares.map(thread => result.weave.letters[thread]) == explanation.answer.letters
  }

  // The threads start from the letters that the author gave, and from no others.
  claim if succeeds {
    result.sources == explanation.wordplay.sources()
      and result.weave.letters == result.sources.flat_map(source => source.letters)
  }

  claim if succeeds { result.is_truly_captioned() }
  claim if succeeds {
    every i, step in result.steps { result.weave.stages[i].follows(step.placement.route) }
  }

  claim if succeeds { result.anagrams_and_moves_change() }

  // The first search ignores idle steps, so that they don't sway which mismatch is shown, or which
  // of two equally tangled pictures is drawn.
  var solution = best_solution(explanation, Search {})
  if solution.steps.any(step => step.is_idle()) {
    solution = best_solution(explanation, Search { avoids_idle: true })
  }

  idle = solution.steps.filter(step => step.is_idle())
  if idle.min_by(step => step.operation.at) is some(first) { fail mismatch.unchanged(first) }
  solution
}

fn best_solution(explanation: Explanation, take fresh: Search) -> Solution {
  var search = fresh
  answer = explanation.answer.letters
  wordplay = explanation.wordplay
  reading = search.closest(wordplay, wanting(answer, wordplay.size))
  woven(wordplay, reading, answer)
}

// Returns one of the words that the node can spell, for a message.
pub fn any_spelling(node: Node) -> List<Char> {
  var search = Search {}
  search.closest(node, wanting([], node.size)).letters
}

// The letter that each place of a node's result should have, or none if any will do.
type Wanted = List<Char?>

fn wanting(word: [Char], size: Size) -> Wanted { List.filled_by(size, place => word.get(place)) }

// Nested insertions ask the same of a node many times over, so its answers are kept.
type Search { avoids_idle: Bool = false, known: Map<(Size, Wanted), Reading> = Map() }

// Ranks readings that have equally many wrong letters. Lower is better.
fn Search.cost(self, reading: Reading) -> (Int, Int, Int) {
  if @avoids_idle and reading.first_idle is some(at) {
    return (reading.idle_steps, at, reading.crossings)
  }

  (0, 0, reading.crossings)
}

// Returns the node's reading that has the fewest wrong letters, and then costs least. What the
// author has stated overrides what's wanted.
fn Search.closest(edit self, node: Node, wanted: Wanted) -> Reading {
  match node.form {
    :source(source) => Reading { letters: source.letters }
    :operation(operation, operands) => {
      goal = if node.stated is some(word) { wanting(word, node.size) } else { wanted }
      key = (node.at, goal)
      if @known.get(key) is some(reading) { return reading }

      candidates = match operation.action {
        :by_position(action) => @aimed(operation, action, operands, goal)
        :by_letters(_) => @open_spellings(operation, operands, :spelled(goal))
        :anagram => @shuffled(operation, operands, goal)
      }

      best = candidates.min_by(reading => (reading.wrong_letters(goal), @cost(reading)))
        else panic("there's always a reading")
      if node.stated is some(word) { _ = woven(node, best, word) }
      @known[key] = best
      best
    }
  }
}

// Returns the best reading for each route that the operation could take. A route says what's wanted
// of each operand, so they can be searched one at a time.
fn Search.aimed(
  edit self,
  operation: Operation,
  action: Positional,
  operands: [Node],
  wanted: Wanted,
) -> List<Reading> {
  proved require operation.action == :by_position(action)

  var readings = List<Reading>()
  for way in ways.by_position(action, sizes(operands)) {
    var parts = List<Reading>()
    for index, share in shares(way, operands) {
      needed: Wanted = share.map(place => wanted[try place])
      parts.push(@closest(operands[index], needed))
    }

    readings.push(combined(operation, operands, parts, way))
  }

  readings
}

// The order of the fodder changes how its threads cross, so each order is tried.
fn Search.shuffled(
  edit self,
  operation: Operation,
  operands: [Node],
  goal: Wanted,
) -> List<Reading> {
  proved require operation.action is :anagram

  aim: Aim = :rearranged(goal.filter_map(letter => letter), @avoids_idle)
  @spellings(operands[0], aim).map(fodder => {
    way = ways.rearranging(fodder.letters, anagram.nearest_word(fodder.letters, goal))
    combined(operation, operands, [fodder], way)
  })
}

// Returns the cheapest reading for each word that the node could spell. A subtraction leaves
// out those that suit the aim less.
fn Search.spellings(edit self, node: Node, aim: Aim) -> List<Reading> {
  if node.stated is none and node.form is :operation(operation, operands) {
    return @open_spellings(operation, operands, aim)
  }

  [@closest(node, wanting([], node.size))]
}

// Tries each route with each reading of the operands. Of equally good readings the first is kept,
// so the order of these loops shows in the picture.
fn Search.open_spellings(
  edit self,
  operation: Operation,
  operands: [Node],
  aim: Aim,
) -> List<Reading> {
  // Only a join leaves its operands' letters in a row, so only it can pass its aim on to them.
  is_join = operation.action is :by_position(:join)
  choices = @operand_choices(operands, if is_join { aim } else { :unknown })
  var best = Map<List<Char>, Reading>()
  match operation.action {
    :by_position(action) => for way in ways.by_position(action, sizes(operands)) {
      for parts in choices {
        @keep_cheapest(edit best, combined(operation, operands, parts, way))
      }
    }
    :by_letters(:remove) => for removal in removals_from_left(choices) {
      for index in removal.holders {
        @keep_cheapest(edit best, combined(operation, operands, choices[index], removal.way))
      }
    }
    :by_letters(action) => for parts in choices {
      for way in ways.by_letters(action, parts.map(part => part.letters), aim) {
        @keep_cheapest(edit best, combined(operation, operands, parts, way))
      }
    }
    :anagram => panic("the notation has every anagram aimed at a word")
  }

  if best.is_empty() and operation.action is :by_letters(action) {
    fail mismatch.impossible(action, operands, choices)
  }

  best.values()
}

// A deletion's route, with the indexes of the choices that have its run.
type Removal { way: Route, holders: List<Size> = [] }

spec fn Removal.suits(self, choices: [List<Reading>]) -> Bool {
  every index in @holders {
    index < choices.size
      and ways.carries_out(@way, :by_letters(:remove), choices[index].map(part => part.letters))
  }
}

// A deletion prefers the leftmost run, whichever reading of its operands has it, so its routes are
// put in that order before any is tried.
fn removals_from_left(choices: [List<Reading>]) -> List<Removal> {
  claim every removal in result { removal.suits(choices) }

  var by_run = Map<Size, Removal>()
  for index, parts in choices {
    invariant every _, removal in by_run { removal.suits(choices) }

    for way in ways.by_letters(:remove, parts.map(part => part.letters), :unknown) {
      invariant every _, removal in by_run { removal.suits(choices) }

      run_end = way.find_last_where(place => place is none) else panic("it deletes a run")
      edit removal = by_run.get_or_insert_by(run_end, () => Removal { way })
      if removal.way != way { panic("a run's place settles its route") }
      removal.holders.push(index)
    }
  }

  by_run.keys().sorted().filter_map(run_end => by_run.get(run_end))
}

// Returns each way to pick a reading of every operand. The aim is for all their letters in a row.
fn Search.operand_choices(edit self, operands: [Node], aim: Aim) -> List<List<Reading>> {
  var choices: List<List<Reading>> = [[]]
  for operand in operands {
    // A subtraction can leave exponentially many words, so listing them all would make a long
    // subtractive anagram take seconds. It can go straight to the best if it knows which places of
    // the anagram are left for it, and that depends on the operands before it.
    if aim is :rearranged(word, must_change) and is_subtraction(operand) {
      choices = choices.flat_map(parts => {
        rest = aim_after(parts.flat_map(part => part.letters), word, must_change)
        @spellings(operand, rest).map(option => parts + [option])
      })
    } else {
      options = @spellings(operand, :unknown)
      choices = choices.flat_map(parts => options.map(option => parts + [option]))
    }
  }

  choices
}

fn is_subtraction(node: Node) -> Bool {
  node.form is :operation(operation, _) and operation.action is :by_letters(:subtract)
}

// The fodder's first letters take the first copies in the anagram's word. If they're out of place,
// the anagram changes something whatever follows.
fn aim_after(before: [Char], word: [Char], must_change: Bool) -> Aim {
  :rearranged(subtraction.without(word, before), must_change and word.starts_with(before))
}

fn Search.keep_cheapest(self, edit best: Map<List<Char>, Reading>, take reading: Reading) {
  if best.get(reading.letters) is some(other) and @cost(other) <= @cost(reading) { return }
  best[copy reading.letters] = reading
}
