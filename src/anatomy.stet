// Works out an explanation from its text, by reading it and then making its open choices.
import ./explanation { Explanation, Refusal, TooLong }
import ./mismatch
import ./notation
import ./search
import ./solution { Solution }

pub data Anatomy { explanation: Explanation, solution: Solution }

pub fn Anatomy.new(text: Str) -> Anatomy fails Refusal {
  explanation = notation.parse(text) catch TooLong(fault) { fail worded(fault) }
  solution = search.solve(explanation)
  Anatomy { explanation, solution }
}

// If the piece or the whole can't be spelled at all, this fails with the reason for that instead.
fn worded(fault: TooLong) -> Refusal {
  piece = match fault.piece {
    :written(word) => word
    :wordplay(node) => search.any_spelling(node)
  }

  mismatch.too_long(fault, piece, search.any_spelling(fault.whole))
}
