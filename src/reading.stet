// A reading is one way to make all the open choices in a wordplay. It's built from the inside out,
// by applying each operation to a reading of its operands.
import ./explanation { Node, Operation, in_clue_order }
import ./route { Route }
import ./ways
import ./weave { Placement }

// An operation with its choices made. `words` has what its operands spell, in their written order.
pub type Step {
  pub readonly operation: Operation,
  pub readonly words: List<List<Char>>,
  pub readonly spelled: Frozen<List<Char>>,  // The search makes many copies of a step.
  pub readonly placement: Placement,
}
  claim @operation.action.gives(@words, @spelled)
  claim route.is_sound(@placement.route)

// An anagram or a move has to change the spelling of its word, and is idle if it doesn't.
pub fn Step.is_idle(self) -> Bool {
  @operation.action is :anagram | :by_letters(:move(_)) and @spelled.value == @words[0]
}

// Its steps are placed from its own leftmost thread. `first_idle` is where the first of its idle
// steps is written.
pub data Reading {
  letters: List<Char>,
  steps: List<Step> = [],
  crossings: Int = 0,
  idle_steps: Int = 0,
  first_idle: Size? = none,
}

pub fn Reading.wrong_letters(self, wanted: [Char?]) -> Int {
  var wrong = 0
  for place, letter in @letters {
    if wanted[place] is some(right) and right != letter { wrong += 1 }
  }

  wrong
}

pub fn sizes(operands: [Node]) -> List<Size> { operands.map(operand => operand.size) }

// Splits a route into each operand's entries.
pub fn shares(way: Route, operands: [Node]) -> List<Route> {
  require way.size == operands.sum(operand => operand.size)
  claim result.size == operands.size and result.flat_map(share => share) == way

  var parts = List<Route>(), start = 0
  for index, operand in operands {
    invariant parts.size == index and start == operands[..index].sum(other => other.size)
    invariant 0 <= start <= way.size and parts.flat_map(share => share) == way[..start]

    parts.push(way[start..start + operand.size])
    start += operand.size
  }

  parts
}

// Applies an operation to a reading of each operand. The operands are drawn in the clue's order, so
// that's the order of the step's route, and the one in which crossings are counted.
pub fn combined(operation: Operation, operands: [Node], parts: [Reading], way: Route) -> Reading {
  require parts.map(part => Size(part.letters.size)) == sizes(operands)
  proved require if ways.have_sizes(parts.map(part => part.letters), sizes(operands)) {
    ways.carries_out(way, operation.action, parts.map(part => part.letters))
  }

  entries = shares(way, operands)
  var steps = List<Step>(), drawn = Route()
  order = in_clue_order(operands)
  for index in order {
    for step in parts[index].steps {
      steps.push(Step {
        ..step,
        placement: Placement { ..step.placement, start: drawn.size + step.placement.start },
      })
    }

    drawn.extend(entries[index])
  }

  proof route.rearranged_shares(way, entries, order, drawn)
  crossings = parts.sum(part => part.crossings) + route.crossings(drawn.filter_map(place => place))
  words = parts.map(part => part.letters)
  spelled = route.follow(way, words.flat_map(word => word)).0
  placement = Placement { start: 0, route: drawn }
  last = Step { operation, words, spelled: Frozen.of(spelled), placement }

  // An anagram or a move is written before its operands.
  is_idle = last.is_idle()
  idle_steps = parts.sum(part => part.idle_steps) + Int(is_idle)
  first_idle: Size? = if is_idle {
    operation.at
  } else {
    parts.filter_map(part => part.first_idle).min()
  }

  steps.push(last)
  Reading { letters: spelled, steps, crossings, idle_steps, first_idle }
}
