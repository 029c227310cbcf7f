import ./anatomy { Anatomy }
import ./explanation { Refusal }
import ./helpers { Tile, complaint, pointed, refusal_of, spelling, with_clue, written }
import ./letters
import ./route
import ./weave { Weave }

// Lists what each step takes and gives, or else shows the refusal.
fn solved(answer: Str, wordplay: Str) -> Text {
  text = written(answer, wordplay)
  weave = Anatomy(text).solution.weave catch refusal { return pointed(text, refusal) }
  weave.stages.map(stage => "{spelled(weave, stage.taken)}>{spelled(weave, stage.kept)}").join(" ")
}

fn spelled(weave: Weave, threads: [Size]) -> Text { letters.text(weave.spelling(threads)) }

// Returns the thread in each square.
fn squares(text: Str) -> List<Size> { Anatomy(text).solution.weave.squares }

test "nested operations are done from the inside out, and take their letters in the clue's order" {
  expect solved("CAT", `"cat"`) == ""
  expect solved("GODCAT", `reverse "or" ("dog") + "cat"`) == "DOG>GOD CATGOD>GODCAT"
  expect solved("START", `insert "or" (reverse "the" (synonym "dog" RAT) into synonym "cat" ST)`)
    == "RAT>TAR STTAR>START"
}

test "an open insertion goes where it yields the answer" {
  expect solved("DCATOG", `insert "or" ("cat" into "dog")`) == "CATDOG>DCATOG"
  expect solved("DOCATG", `insert "or" ("cat" into "dog")`) == "CATDOG>DOCATG"
  expect solved("GTAACOD", `reverse "the" (insert "or" (insert "bag" ("a" into "cat") into "dog"))`)
    == "ACAT>CAAT CAATDOG>DOCAATG DOCAATG>GTAACOD"
}

test "of two points that yield the answer, the one with fewer crossings is used" {
  expect squares(written("BOOT", `insert "or" (synonym "cat" O into synonym "dog" BOT)`))
    == [1, 0, 2, 3]
  expect squares(written("BOOT", `insert "or" (synonym "dog" O into synonym "cat" BOT)`))
    == [0, 1, 3, 2]
}

test "an insertion isn't put at either end, or moved from the point that's given" {
  expect solved("CATDOG", `insert "or" ("cat" into "dog")`).contains("letter 1 of CATDOG is C")
  expect solved("DOGCAT", `insert "or" ("cat" into "dog")`).contains("of DOGCAT is")
  expect solved("DCATOG", `insert "or" ("cat" into "dog" after 2)`).contains("letter 2 of DCATOG")
}

test "a wrong letter is refused at its source, with the insertion where it fits best" {
  expect solved("DOCUTG", `insert "or" ("cat" into "dog")`) == """
    "cat" in <- letter 4 of DOCUTG is U, but the wordplay gives A, from CAT
      wanted   DOCUTG
      closest  DOCATG
                  ^
    """
}

test "too few letters or too many are refused" {
  expect solved("CATDOGS", `"cat" + "dog"`)
    .starts_with(`+ "dog" <- letter 7 of CATDOGS is S, but the wordplay has run out`)
  expect solved("CATDO", `"cat" + "dog"`)
    .starts_with(`"dog" <- CATDO ends after letter 5, but the wordplay gives G, from DOG`)
}

test "an anagram takes its order from the answer, through the operations around it" {
  expect solved("ACTGOD", `anagram "or" ("cat" + "dog")`) == "CATDOG>CATDOG CATDOG>ACTGOD"
  expect solved("GACTOD", `reverse "the" (insert "in"#1 (anagram "or" ("cat") into "dog"))`)
    == "CAT>TCA TCADOG>DOTCAG DOTCAG>GACTOD"
}

test "an open insertion inside an anagram goes where the threads cross least" {
  wordplay = `anagram "or" (insert "the" ("a" into "fine"))`
  expect solved("FINAE", wordplay) == "AFINE>FAINE FAINE>FINAE"
  expect solved("AFINE", wordplay) == "AFINE>FAINE FAINE>AFINE"
  expect solved("FINEA", `anagram "or" (insert "the" ("fine" around synonym "arts" A))`)
    == "FINEA>FINAE FINAE>FINEA"
}

test "an anagram with a wrong, missing or spare letter is refused at that letter" {
  expect solved("STIR", `anagram "or" ("arts")`)
    .contains("3 of STIR is I, but the wordplay gives A")
  expect solved("SMART", `anagram "or" ("arts")`).contains("letter 2 of SMART is M")
  expect solved("TAR", `anagram "or" ("arts")`).contains("after letter 3, but the wordplay gives S")
}

test "what an operation is said to spell is used, and checked" {
  expect solved("TSAR", `anagram "or" (anagram "the" ("arts") = RATS)`) == "ARTS>RATS RATS>TSAR"
  expect solved("GODA", `reverse "or" ("dog") = GOT + "a"`)
    .starts_with(`"dog") = <- letter 3 of GOT is T, but the wordplay gives D, from DOG`)
  expect solved("DOAG", `insert "or" ("a" into "dog") = DAOG`).contains("letter 2 of DOAG is O")
}

test "a part is kept or deleted by its position" {
  (part, kept, rest) = each(
    ("first", "F", "INEARTS"),
    ("first 3", "FIN", "EARTS"),
    ("last", "S", "FINEART"),
    ("last 2", "TS", "FINEAR"),
    ("middle", "EA", "FINRTS"),
    ("middle 4", "NEAR", "FITS"),
    ("ends", "FS", "INEART"),
    ("odd", "FNAT", "IERS"),
    ("even", "IERS", "FNAT"),
    ("initials", "FA", "INERTS"),
    ("finals", "ES", "FINART"),
  )
  expect solved(kept, "keep \"or\" ({part} of \"fine arts\")") == "FINEARTS>{kept}"
  expect solved(rest, "delete \"or\" ({part} of \"fine arts\")") == "FINEARTS>{rest}"
}

test "initials and finals are those of each word, even with no space between the words" {
  (between, initials, finals) = each(
    ("...", "CD", "TG"),
    ("…", "CD", "TG"),
    ("/", "CD", "TG"),
    (",", "CD", "TG"),
    ("\u{2010}", "CD", "TG"),
    ("'", "C", "G"),
    (".", "C", "G"),
  )
  (part, answer) = each(("initials", initials), ("finals", finals))
  text = with_clue("Cat{between}dog so", answer, "keep \"so\" ({part} of \"cat dog\")")
  expect Anatomy(text) succeeds
}

test "a number with a comma in it has one initial" {
  wordplay = `keep "Leaders" (initials of "1,000 men")`
  text = with_clue("Leaders of 1,000 men (2)", "1M", wordplay)
  expect Anatomy(text) succeeds
}

test "a hidden word is found, or refused where it comes closest" {
  expect solved("RAEN", `reverse "the" (hidden "or" (NEAR in "fine arts"))`)
    == "FINEARTS>NEAR NEAR>RAEN"
  expect solved("NEAT", `hidden "or" (NEAT in "fine arts")`).contains("letter 4 of NEAT is T")
}

test "a removal takes out the copy that yields the answer, and both sets of threads end" {
  wordplay = `delete "or" ("a" from synonym "dog" BANANA)`
  expect squares(written("BNANA", wordplay)) == [1, 3, 4, 5, 6]
  expect squares(written("BANAN", wordplay)) == [1, 2, 3, 4, 5]
  expect solved("BNN", wordplay).contains("letter 3 of BNN is N")
}

test "a removal inside an anagram takes out the copy that leaves the fewest crossings" {
  expect solved("NNABA", `anagram "the" (delete "or" ("a" from synonym "dog" BANANA))`)
    == "ABANANA>BNANA BNANA>NNABA"
}

test "letters that aren't there in a run can't be removed" {
  expect solved("A", `delete "or" (synonym "cat" CT from synonym "dog" CAT)`)
    == "synonym  <- CT can't be deleted, as it isn't in CAT"
}

test "a word is the same word with a ligature, a stroke or a soft hyphen in it" {
  (printed, typed, answer) = each(
    ("ﬁne", "fine", "FINE"),
    ("Straße", "STRASSE", "STRASSE"),
    ("Søren", "Søren", "SOREN"),
    ("Cæsar", "Cæsar", "CAESAR"),
    ("isnʼt", "isn't", "ISNT"),
    ("in\u{ad}side in", "in", "IN"),
  )
  text = with_clue(printed, answer, "\"{typed}\"")
  expect Anatomy(text) succeeds
}

test "every operation can say what it spells, and is refused if that's wrong" {
  (wordplay, word) = each(
    (`join ("cat" + "a")`, "CATA"),
    (`reverse "or" ("cat")`, "TAC"),
    (`insert "or" ("a" into "dog")`, "DOAG"),
    (`anagram "or" ("cat")`, "ACT"),
    (`delete "or" ("a" from "cat")`, "CT"),
    (`delete "or" (last of "cat")`, "CA"),
    (`keep "or" (ends of "dog")`, "DG"),
    (`hidden "or" (NEAR in "fine arts")`, "NEAR"),
    (`replace "or" ("a" with "dog" in "cat")`, "CDOGT"),
    (`move "or" (T in "cat")`, "CTA"),
    (`subtract "or" ("a" from "cat")`, "CT"),
  )
  expect Anatomy(written(word, "{wordplay} = {word}")) succeeds

  // EART is hidden there too, but it isn't the word that was named.
  wrong = each("EART", "{word}S", "{word[1..]}")
  expect solved(each(word, wrong), "{wordplay} = {wrong}").contains(" <- ")
}

test "a replacement takes the place of the run that yields the answer, and of no other" {
  clue = "Daily with Conservative for parking is a horse (5)"
  swap = `abbreviation "parking" P with abbreviation "Conservative" C`
  wordplay = "replace \"for\" ({swap} in synonym \"Daily\" PAPER)"
  expect squares(with_clue(clue, "PACER", wordplay)) == [0, 1, 5, 3, 4]
  expect squares(with_clue(clue, "CAPER", wordplay)) == [5, 1, 2, 3, 4]
  expect complaint(with_clue(clue, "APCER", wordplay)).contains("closest  PACER")
}

test "a replacement can be longer or shorter than its run, and at either end" {
  (swap, answer) = each(
    (`first with "dog"`, "DOGINE"),
    (`last 3 with "a"`, "FA"),
    (`middle with "a"`, "FAE"),
    (`"in"#1 with "cat"`, "FCATE"),
  )
  expect solved(answer, "replace \"or\" \"the\" ({swap} in \"fine\")").ends_with(">{answer}")
}

test "of two runs that yield the answer, the one with fewer crossings is replaced" {
  expect squares(written("AAAA", `replace "or" ("a" with synonym "cat" AA in synonym "dog" AAA)`))
    == [1, 2, 4, 5]
  expect squares(
    written("AAAA", `replace "or" (synonym "bag" A with synonym "dog" AA in synonym "cat" AAA)`)
  ) == [0, 1, 3, 4]
}

// The model accepts either spelling, so only this holds the search to the order that it tries them.
test "the same spelling is shown when two come equally close, under a replaced part" {
  (inner, outer) = (`move "hint" (A in synonym "bag" BAB)`, `move "fine" (A in synonym "cat" AAAC)`)
  wordplay =
    "replace \"or\" (last with synonym \"dog\" CB in insert \"the\" ({inner} into {outer}))"
  expect solved("AAABABCB", wordplay).contains("closest  AAABBACB")
}

test "letters that aren't there in a run can't be replaced" {
  expect solved("AA", `replace "or" (synonym "dog" CT with "a" in "cat")`)
    == "synonym  <- CT can't be replaced, as it isn't in CAT"
}

test "a run moves in one piece, to the place that yields the answer" {
  clue = "Class with Republican advancing, starting at (4)"
  wordplay = `move "Republican" "advancing" (R in synonym "Class" FORM)`
  expect squares(with_clue(clue, "FROM", wordplay)) == [0, 2, 1, 3]
  expect squares(with_clue(clue, "FOMR", wordplay)) == [0, 1, 3, 2]
  expect complaint(with_clue(clue, "MRFO", wordplay)).contains("of MRFO is")
  expect solved("FIARTNES", `move "or" (ART in "fine arts")`) == "FINEARTS>FIARTNES"
  expect solved("FEAINRTS", `move "or" (middle of "fine arts")`) == "FINEARTS>FEAINRTS"
}

test "a move goes to the end that's given, and nowhere else" {
  clue = "Old stories, last to first (5)"
  wordplay = `move "last to first" (last of synonym "stories" TALES to start)`
  expect squares(with_clue(clue, "STALE", wordplay)) == [4, 0, 1, 2, 3]
  expect complaint(with_clue(clue, each("LEAST", "TSALE"), wordplay)).contains("closest  STALE")
  expect solved("NEFI", `move "or" (first 2 of "fine" to end)`) == "FINE>NEFI"
}

test "a move has to pass a letter, and a copy of its own isn't enough" {
  expect solved("CAT", `move "or" (A in "cat")`).contains("of CAT is")
  expect solved("BOOT", `move "or" (O in synonym "cat" BOOT)`)
    == `move "or <- this move leaves BOOT as it is`
}

test "the copy that moves is the one that crosses least" {
  expect squares(written("AABC", `move "or" (A in synonym "cat" ABCA)`)) == [0, 3, 1, 2]
  expect squares(written("AACB", `move "or" (A in synonym "cat" ACAB to start)`)) == [2, 0, 1, 3]
}

test "a move is refused if its letters aren't there, or have nowhere to go" {
  expect solved("ACT", `move "or" (CT in "cat")`)
    == `CT in "c <- CT can't be moved, as it isn't in CAT`
  expect solved("CAT", `move "or" (CA in "cat" to start)`)
    == `CA in "c <- CA can't be moved, as it's already at the start of CAT`
  expect solved("CAT", `move "or" (last of "cat" to end)`)
    == "last of  <- T can't be moved, as it's already at the end of CAT"
}

test "a subtraction takes its letters in any order and wherever they lie, and the rest stay in order" {
  wordplay = `subtract "or" (synonym "cat" SO from synonym "dog" TAILORS)`
  expect solved("TAILR", wordplay) == "SOTAILORS>TAILR"
  expect solved("TRAIL", wordplay).contains("closest  TAILR")
  expect solved("TRAIL", "anagram \"the\" ({wordplay})") == "SOTAILORS>TAILR TAILR>TRAIL"
}

test "a subtraction takes the copies that yield the answer, with the fewest crossings" {
  wordplay = `subtract "or" (synonym "cat" AN from synonym "dog" BANANA)`
  expect squares(written("BAAN", wordplay)) == [2, 3, 5, 6]
  expect squares(written("BNAA", wordplay)) == [2, 4, 5, 7]
  expect solved("AANB", "anagram \"the\" ({wordplay})") == "ANBANANA>BAAN BAAN>AANB"
}

test "a subtraction counts its repeats" {
  clue = "Tailors, not too upset, make bars (5)"
  expect complaint(
    with_clue(clue, "RAILS", `anagram "upset" (subtract "not" ("too" from "Tailors"))`)
  ) == "TOO can't be subtracted, as its letters aren't all in TAILORS"
}

test "a long subtractive anagram is drawn" {
  clue = "These ten sisters entertain wildly, without the eastern stein, for hobbies (9)"
  fodder = `subtract "without" ("the eastern stein" from "These ten sisters entertain")`
  expect Anatomy(with_clue(clue, "INTERESTS", "anagram \"wildly\" ({fodder})")) succeeds
}

test "an anagram that changes nothing is refused with its whole word, at any depth" {
  (answer, wordplay, word) = each(
    ("A", `anagram "or" ("a")`, "A"),
    ("DOGCAT", `anagram "or" ("dog" + "cat")`, "DOGCAT"),
    ("TAC", `anagram "or" (reverse "the" ("cat"))`, "TAC"),
    ("TAC", `reverse "the" (anagram "or" ("cat"))`, "CAT"),
    ("ACT", `anagram "the" (anagram "or" ("cat") = CAT)`, "CAT"),
    ("C", `delete "the" (anagram "or" (synonym "dog" AT) = AT from "cat")`, "AT"),
    (
      "DOGINTHEBAGINFINEARTS",
      `anagram "or" ("dog in the bag in fine arts")`,
      "DOGINTHEBAGINFINEARTS",
    ),
  )
  text = written(answer, wordplay)
  at = text.find_bytes(`anagram "or"`) else panic("it's in the wordplay")
  expect refusal_of(text) == Refusal { at, message: "this anagram leaves {word} as it is" }
}

test "an anagram changes the word in its caption, whatever the order of the clue" {
  expect solved("CATDOG", `anagram "or" ("dog" + "cat")`) == "CATDOG>DOGCAT DOGCAT>CATDOG"
  expect solved("CAT", `anagram "or" (anagram "the" ("cat") = ACT)`) == "CAT>ACT ACT>CAT"
}

test "an open choice is made so that each anagram and move changes its word" {
  expect solved("FAINE", `anagram "or" (insert "the" ("a" into "fine"))`)
    == "AFINE>FIANE FIANE>FAINE"
  expect solved(
    "BANA",
    `anagram "or" (subtract "the" (synonym "cat" AN from synonym "dog" BANANA))`,
  ) == "ANBANANA>BAAN BAAN>BANA"
  expect solved("B", `keep "the" (first of move "or" (O in synonym "cat" BOOT))`)
    == "BOOT>BOTO BOTO>B"
  expect solved("BOOT", `move "the" (O in move "or" (O in synonym "cat" BOOT))`)
    == "BOOT>OBOT OBOT>BOOT"
}

test "of several steps that change nothing, the first that's written is named" {
  expect solved("DOGCAT", `anagram "or" ("dog") + anagram "the" ("cat")`).contains("leaves DOG")
  expect solved("BOOT", `anagram "the" (move "or" (O in synonym "cat" BOOT) = BOOT)`)
    == "anagram  <- this anagram leaves BOOT as it is"

  // Either step can change its word, but not both.
  expect solved("ELE", `anagram "the" (move "or" (E in synonym "cat" EEL))`)
    == "anagram  <- this anagram leaves ELE as it is"
}

test "a step that an open choice can mend isn't named" {
  wordplay = `anagram "or" (insert "the" ("a" into "fine")) + anagram "hint" ("arts")`
  expect solved("FAINEARTS", wordplay) == "anagram  <- this anagram leaves ARTS as it is"
}

test "any other fault is shown first, in the same reading as if no step had to change its word" {
  expect solved("CATDOT", `anagram "or" ("cat") = CAT + "dog"`).contains("letter 6 of CATDOT is T")
  expect solved("CATS", `anagram "or" ("cat")`).contains("has run out")
  expect solved("BOXT", `move "or" (O in synonym "cat" BOOT)`).contains("closest  BOOT")
  expect solved("BOXX", `move "or" (O in synonym "cat" BOOT)`).contains("closest  BOOT")
  expect solved("CATDO", `anagram "or" ("cat") + delete "the" ("a" from "dog")`)
    .contains("A can't be deleted")
}

test "swapping two different letters is enough, and a wrong letter is still a mismatch" {
  expect squares(with_clue("Twisting trail is a test (5)", "TRIAL", `anagram "Twisting" ("trail")`))
    == [0, 1, 3, 2, 4]
  expect complaint(with_clue("Race off for a frame (4)", "RACK", `anagram "off" ("Race")`))
    .starts_with("letter 4 of RACK is K, but the wordplay gives E")
}

test "other operations may leave a word as it is" {
  expect squares(
    with_clue("Flat either way (5)", "LEVEL", `reverse "either way" (synonym "Flat" LEVEL)`)
  ) == [4, 3, 2, 1, 0]
  expect solved("CAT", `replace "or" ("a" with synonym "dog" A in "cat")`) == "ACATA>CAT"
}

// Counts the crossings beyond so many, or else gives the refusal's message.
fn crossings_of(answer: Str, wordplay: Str, beyond: Int) -> Text {
  steps = Anatomy(written(answer, wordplay)).solution.steps catch refusal { return refusal.message }

  "{steps.sum(step => route.crossings(step.placement.route.filter_map(place => place))) - beyond}"
}

// Two reversals hide the anagram from the subtraction, so that every word it can leave is tried.
test "a subtraction that's joined into an anagram crosses as little as if every word were tried" (
  tiles: [(Tile, u8); 11],
) {
  word = letters.text(spelling(tiles.map(tile => tile.0)))
  piece = spelling(tiles[2..9].sorted_by(tile => tile.1)[..3].map(tile => tile.0))
  mixed = spelling(tiles.sorted_by(tile => tile.1 *% 37).map(tile => tile.0))
  answer = letters.text(subtraction.without(mixed, piece))

  wordplay = "anagram \"or\" (synonym \"a\" {word[..2]} + @ + synonym \"bag\" {word[9..]})"
  open = "subtract \"or\" (synonym \"cat\" {letters.text(piece)} from synonym \"dog\" {word[2..9]})"
  hidden = "reverse \"or\" (reverse \"or\" ({open}))"
  expect crossings_of(answer, wordplay.replace("@", open), 0)
    == crossings_of(answer, wordplay.replace("@", hidden), 2 * route.crossings([3, 2, 1, 0]))
}

// Each subtraction can leave the middle of its word, so the answer can be in order already.
test "subtractions that could spell their anagram's answer cross as little as if every word were tried" (
  words: [[Tile; 5]; 2],
) {
  var answer = "", open = List<Text>()
  for index, tiles in words {
    word = letters.text(spelling(tiles))
    (piece, whole) = [("cat", "dog"), ("fine", "arts")][index]
    answer.add(word[1..4])
    open.push(
      "subtract \"or\" (synonym \"{piece}\" {word[..1]}{word[4..]} from synonym \"{whole}\" {word})"
    )
  }

  hidden = open.map(text => "reverse \"or\" (reverse \"or\" ({text}))")
  expect crossings_of(answer, "anagram \"or\" ({open.join(" + ")})", 0)
    == crossings_of(answer, "anagram \"or\" ({hidden.join(" + ")})", 4 * route.crossings([2, 1, 0]))
}
