import ./anatomy { Anatomy }
import ./helpers { written }

fn captioned(answer: Str, wordplay: Str) -> Text {
  Anatomy { explanation, solution } = Anatomy(written(answer, wordplay))
  steps = solution.steps
  caption = of(steps[steps.size - 1], explanation.clue)
  "{caption.title}|{caption.cue}"
}

test "each operation is described, with the words that call for it" {
  expect captioned("DOGCAT", `"dog" + "cat"`) == "Join DOG + CAT|"
  expect captioned("GOD", `reverse "hint" "or" ("dog")`) == "Reverse DOG|“Hint” … “or”"
  expect captioned("DAOG", `insert "or" ("dog" around "a")`) == "Put A inside DOG|“or”"
  expect captioned("ACT", `anagram "or" ("cat")`) == "Rearrange CAT|“or”"
  expect captioned("CT", `delete "or" ("a" from "cat")`) == "Take A out of CAT|“or”"
  expect captioned("FINERS", `subtract "or" (synonym "cat" TA from "fine arts")`)
    == "Take the letters of TA out of FINEARTS|“or”"
  expect captioned("NEAR", `hidden "or" (NEAR in "fine arts")`) == "Find NEAR hidden|“or”"
  expect captioned("AT", `delete "or" (first of "cat")`) == "Delete the first letter|“or”"
  expect captioned("AT", `keep "or" (last 2 of "cat")`) == "Keep the last 2 letters|“or”"
  expect captioned("A", `keep "or" (middle of "cat")`) == "Keep the middle letter|“or”"
  expect captioned("CT", `keep "or" (ends of "cat")`) == "Keep the outer letters|“or”"
}

test "a replacement names its old letters, even if a part stood for them" {
  expect captioned("CDOGT", `replace "or" ("a" with "dog" in "cat")`)
    == "Replace A with DOG in CAT|“or”"
  expect captioned("CDOG", `replace "or" (last 2 with "dog" in "cat")`)
    == "Replace AT with DOG in CAT|“or”"
}

test "a move names its letters, and the end that it was sent to" {
  expect captioned("ACT", `move "or" (A in "cat")`) == "Move A in CAT|“or”"
  expect captioned("TCA", `move "or" (last of "cat" to start)`) == "Move T in CAT to the start|“or”"
  expect captioned("TCA", `move "or" (CA in "cat" to end)`) == "Move CA in CAT to the end|“or”"
}

test "a long word is cut short" {
  expect captioned("DOGORCATINTHEBAG", `anagram "a" ("cat or dog in the bag")`)
    == "Rearrange CATORDOGINTHEB…|“a”"
}
