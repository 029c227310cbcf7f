// Follows each source letter through the steps of a wordplay, and checks that they spell the
// answer. Only a Weave can be drawn, so what's claimed here holds for every picture.
import ./route { Route, is_sound, picked, sends }

// A thread is known by the position of its letter among all the source letters.
pub type Thread = Size

// Where a step stands in the row of threads that haven't ended. It takes those from `start` on, as
// many as its route has entries, and puts its result in their place.
pub data Placement { start: Size, route: Route }

// What one step did.
pub data Stage { taken: List<Thread>, kept: List<Thread>, ended: List<Thread> }

// Each thread went to the place that the route has for it, or ended if there's none.
pub spec fn Stage.follows(self, way: [Size?]) -> Bool {
  sends(way, @taken, @kept) and @ended == picked(way.map(place => place is none), @taken)
}

pub type Weave {
  pub readonly letters: List<Char>,
  pub readonly stages: List<Stage>,
  pub readonly squares: List<Thread>,
}
  // Each thread either fills one square or ends at one stage, and there are no other threads.
  claim is_permutation(@squares + ended_in(@stages), range_list(0, @letters.size))

spec fn ended_in(stages: [Stage]) -> [Thread] { stages.flat_map(stage => stage.ended) }

// `threads` and `spelled` are what the wordplay gave. `square` is where that first differs from the
// answer, and may be just past the end of either.
pub data Mismatch { square: Size, threads: List<Thread>, spelled: List<Char> }

pub fn Weave.new(letters: [Char], placements: [Placement], answer: [Char]) -> Weave {
  claim if succeeds {
    result.letters == letters and result.squares.map(thread => letters[thread]) == answer
  }

  claim if succeeds {
    result.stages.size == placements.size and every i, placement in placements {
      if is_sound(placement.route) { result.stages[i].follows(placement.route) }
    }
  }

  // It's only refused at a square that's wrong, with none wrong before it.
  claim if fails Mismatch(wrong) {
    wrong.spelled == wrong.threads.map(thread => letters[thread])
      and first_differs_at(wrong.spelled, answer, wrong.square)
  }

  var row: List<Thread> = List.filled_by(letters.size, thread => thread), stages = List<Stage>()
  for placement in placements { stages.push(take_step(edit row, placement)) }

  spelled = row.map(thread => letters[thread])
  if first_difference(spelled, answer) is some(square) {
    fail Mismatch { square, threads: row, spelled }
  }

  Weave { letters, stages, squares: row }
}

pub fn Weave.spelling(self, threads: [Thread]) -> List<Char> {
  threads.map(thread => @letters[thread])
}

fn take_step(edit row: List<Thread>, placement: Placement) -> Stage {
  claim is_permutation(row + result.ended, old row)
  claim if is_sound(placement.route) { result.follows(placement.route) }

  end = placement.start + placement.route.size
  taken = copy row[placement.start..end]
  (kept, ended) = route.follow(placement.route, taken)
  row = row[..placement.start] + kept + row[end..]
  Stage { taken, kept, ended }
}

spec fn first_differs_at(spelled: [Char], answer: [Char], square: Size) -> Bool {
  square <= min(spelled.size, answer.size)
    and spelled[..square] == answer[..square]
    and spelled.get(square) != answer.get(square)
}

fn first_difference(spelled: [Char], answer: [Char]) -> Size? {
  claim (result is none) == (spelled == answer)
  claim if result is some(square) { first_differs_at(spelled, answer, square) }

  for square in 0..max(spelled.size, answer.size) {
    if spelled.get(square) != answer.get(square) { return square }
  }

  none
}
