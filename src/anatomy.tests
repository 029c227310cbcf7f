import ./helpers { pointed_refusal, written }

fn refused(wordplay: Str) -> Text { pointed_refusal(written("X", wordplay)) }

test "a replacement has to leave a letter untouched" {
  expect refused(`replace "or" (reverse "the" ("dog") with "a" in "cat")`)
    == "reverse  <- GOD can't be replaced, as it has to be shorter than CAT"
}

test "a move has to leave a letter untouched" {
  expect refused(`move "or" (CAT in "cat")`)
    == `CAT in " <- CAT can't be moved, as it has to be shorter than CAT`
}

test "a subtraction has to leave a letter" {
  expect refused(`subtract "or" ("fine" + "arts" from "cat")`)
    == `+ "arts" <- FINEARTS can't be subtracted, as it has to be shorter than CAT`
  expect refused(`subtract "or" (synonym "dog" ACT from "cat")`).ends_with("shorter than CAT")
}

test "a word that can't be spelled is refused for that, and not for its size" {
  (piece, whole) = (`delete "or" ("a" from "dog")`, `delete "the" ("cat" from "fine")`)
  expect refused("subtract \"hint\" ({piece} from {whole})").ends_with("isn't in DOG")
  expect refused("subtract \"hint\" (\"dog\" from {whole})").ends_with("isn't in FINE")
}
