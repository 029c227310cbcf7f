import ./helpers { pointed, written }
import ./letters
import ./notation

// Lists what each step takes and gives, or else shows the refusal.
fn solved(answer: Str, wordplay: Str) -> Text {
  text = written(answer, wordplay)
  found = solve(notation.parse(text)).weave catch refusal { return pointed(text, refusal) }
  found.stages.map(stage => "{spelled(found, stage.taken)}>{spelled(found, stage.kept)}").join(" ")
}

fn spelled(found: Weave, threads: [Size]) -> Text {
  letters.text(threads.map(thread => found.letters[thread]))
}

fn squares(answer: Str, wordplay: Str) -> List<Size> {
  solve(notation.parse(written(answer, wordplay))).weave.squares
}

test "nested operations are done from the inside out, and take their letters in the clue's order" {
  expect solved("CAT", `"cat"`) == ""
  expect solved("GODCAT", `reverse "or" ("dog") + "cat"`) == "DOG>GOD CATGOD>GODCAT"
  expect solved("START", `insert "or" (reverse "the" (synonym "dog" RAT) into synonym "cat" ST)`)
    == "RAT>TAR STTAR>START"
}

test "an open insertion goes where it yields the answer" {
  expect solved("DCATOG", `insert "or" ("cat" into "dog")`) == "CATDOG>DCATOG"
  expect solved("DOCATG", `insert "or" ("cat" into "dog")`) == "CATDOG>DOCATG"
  expect solved("GTAACOD", `reverse "the" (insert "or" (insert "bag" ("a" into "cat") into "dog"))`)
    == "ACAT>CAAT CAATDOG>DOCAATG DOCAATG>GTAACOD"
}

test "of two points that yield the answer, the one with fewer crossings is used" {
  expect squares("BOOT", `insert "or" (synonym "cat" O into synonym "dog" BOT)`) == [1, 0, 2, 3]
  expect squares("BOOT", `insert "or" (synonym "dog" O into synonym "cat" BOT)`) == [0, 1, 3, 2]
}

test "an insertion isn't put at either end, or moved from the point that's given" {
  expect solved("CATDOG", `insert "or" ("cat" into "dog")`).contains("letter 1 of CATDOG is C")
  expect solved("DOGCAT", `insert "or" ("cat" into "dog")`).contains("of DOGCAT is")
  expect solved("DCATOG", `insert "or" ("cat" into "dog" after 2)`).contains("letter 2 of DCATOG")
}

test "a wrong letter is refused at its source, with the insertion where it fits best" {
  expect solved("DOCUTG", `insert "or" ("cat" into "dog")`) == """
    "cat" in <- letter 4 of DOCUTG is U, but the wordplay gives A, from CAT
      wanted   DOCUTG
      closest  DOCATG
                  ^
    """
}

test "too few letters or too many are refused" {
  expect solved("CATDOGS", `"cat" + "dog"`)
    .starts_with(`+ "dog" <- letter 7 of CATDOGS is S, but the wordplay has run out`)
  expect solved("CATDO", `"cat" + "dog"`)
    .starts_with(`"dog" <- CATDO ends after letter 5, but the wordplay gives G, from DOG`)
}
