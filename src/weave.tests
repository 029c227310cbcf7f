import ./letters

// Reverses the RAT of CRATS, and then deletes the S.
fn woven(answer: Str) -> Weave {
  placements = [
    Placement { start: 1, route: [2, 1, 0] },
    Placement { start: 0, route: [0, 1, 2, 3, none] },
  ]
  Weave(letters.of("CRATS"), placements, letters.of(answer))
}

test "each thread is followed to its square or its end" {
  weave = woven("CTAR")
  expect weave.squares == [0, 3, 2, 1]
  expect weave.stages == [
    Stage { taken: [1, 2, 3], kept: [3, 2, 1], ended: [] },
    Stage { taken: [0, 3, 2, 1, 4], kept: [0, 3, 2, 1], ended: [4] },
  ]
}

test "another answer is refused at the first square that differs" {
  expect woven("CTRA") fails Mismatch { square: 2, .. }
  expect woven("CTA") fails Mismatch { square: 3, .. }
  expect woven("CTARS") fails Mismatch { square: 4, .. }
  expect woven("") fails Mismatch { square: 0, .. }
}
