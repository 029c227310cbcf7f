import ./helpers { pointed, written }

fn outline(clue: Clue, node: Node) -> Text {
  match node.form {
    :source(source) => "{source.kind.name}[{clue.at(source.span)}]{letters.text(source.letters)}"
    :operation(operation, operands) => {
      indicators = operation.indicators.map(span => "[{span.start}:{clue.at(span)}]").join("")
      action = if operation.action is :by_position(inner) {
        "{inner}"
      } else {
        "{operation.action}"
      }

      "{action}{indicators}({operands.map(inner => outline(clue, inner)).join(" ")})"
    }
  }
}

fn parsed(wordplay: Str) -> Text {
  explanation = parse(written("X", wordplay))
  outline(explanation.clue, explanation.wordplay)
}

// Only reads the text, so its wordplay needn't spell its answer.
fn verdict(text: Str) -> Text {
  _ = parse(text) catch Refusal(refusal) { return pointed(text, refusal) }
  "accepted"
}

fn refused(wordplay: Str) -> Text { verdict(written("X", wordplay)) }

test "a whole explanation is read" {
  explanation = parse("""
    # Comments and blank lines are skipped.
    clue: Tense #1 puddings sent back (3,5)\r
    answer: str-essed\r

    definition: “tense”
    wordplay:
      reverse "sent back" (  # This is the indicator.
        synonym "puddings" DESSERTS)
    """)
  clue = explanation.clue
  expect clue.text == "Tense #1 puddings sent back (3,5)"
  expect explanation.answer.words() == ["STR", "ESSED"]
  expect explanation.definitions == [Span { start: 0, end: 5 }]
  expect outline(clue, explanation.wordplay) == "reverse[18:sent back](synonym[puddings]DESSERTS)"
}

test "sources are joined" {
  expect parsed(`"a cat" + abbreviation "dog" D + homophone "bag" SAC-É`)
    == "join(literal[a cat]ACAT abbreviation[dog]D homophone[bag]SACE)"
  expect parsed(`join "hint" "in"#2 ("dog" + "cat")`)
    == "join[0:Hint][31:in](literal[dog]DOG literal[cat]CAT)"
}

test "an insertion can be written either way round, and with its point or without" {
  expect parsed(each(`insert "or" ("a" into "dog")`, `insert "or" ("dog" around "a")`))
    == "insert(none)[12:or](literal[a]A literal[dog]DOG)"
  expect parsed(`insert "or" ("a" into "dog" after 2)`)
    == "insert(some(2))[12:or](literal[a]A literal[dog]DOG)"
}

test "sources are listed in the clue's order, keeping each operation's together" {
  wordplay = parse(written("X", `"dog" + reverse "hint" ("bag" + "cat") + "a"`)).wordplay
  expect wordplay.sources().map(source => letters.text(source.letters))
    == ["A", "CAT", "BAG", "DOG"]
}

test "a tie has to name one place in the clue" {
  expect refused(`"cow"`) == `"cow" <- "cow" isn't in the clue`
  expect refused(`"in"`) == `"in" <- "in" is in the clue 2 times, so say which, as in "in"#1`
  expect refused(`"in"#3`) == "3 <- expected a number from 1 to 2"
  expect refused(`"cat`) == `"cat <- these quotes aren't closed`
  expect refused(`"a cat" + "cat"`) == `"cat" <- "cat" has words that another source already uses`
  expect refused(`reverse ("cat")`) == `("cat") <- expected words from the clue, in quotes`
}

test "two sources can't share a letter of the clue, but can split a word between them" {
  overlapping = each(`"cat" + "a cat or"`, `"cat or" + "a cat"`, `"ca-" + synonym "-at" X`)
  expect refused(overlapping).ends_with("has words that another source already uses")
  expect refused(each(`"do-" + "-g"#1`, `"-g"#1 + "do-"`, `reverse "cat" ("cat")`)) == "accepted"
}

test "an insertion has to go inside" {
  expect refused(`insert "or" ("cat" into "a")`) == `"a") <- nothing can go inside a single letter`
  expect refused(`insert "or" ("a" into "cat" after 0)`) == "0) <- expected a number from 1 to 2"
  expect refused(`insert "or" ("a" into "cat" after 3)`) == "3) <- expected a number from 1 to 2"
  expect refused(`insert "or" ("a" "cat")`) == `"cat") <- expected into or around`
}

test "other mistakes are refused where they are" {
  expect refused(`synonym "cat" Tom`) == "Tom <- expected letters in capitals"
  expect refused(`spin "or" ("cat")`).starts_with(`spin "or <- expected words in quotes, or one of`)
  expect refused(`"cat" "dog"`).starts_with(`"dog" <- `)
  expect verdict("clue: Pet (3)\nanswer: ?") == "? <- the answer has no letters"
}

test "an anagram that's worked on again has to say what it spells" {
  expect refused(`anagram "or" ("a" + anagram "the" ("arts"))`)
    == "anagram  <- this anagram doesn't go straight to the answer, so add = LETTERS"
  expect refused(`anagram "or" (join ("a" + anagram "the" ("arts")) = ASTAR)`) == "accepted"
}

test "a deletion has to keep some letters and delete others" {
  expect refused(`delete "or" ("cat" from "dog")`) == `"cat" fr <- this would leave no letters`
  expect refused(each(`delete "or" (first of "a")`, `keep "or" (even of "a")`))
    == `"a") <- this has too few letters to keep some and delete others`
  expect refused(`hidden "or" (CAT in "cat")`) == `CAT in " <- this is too long to be hidden there`
}

test "a part has to fit its word" {
  expect refused(`keep "or" (first 4 of "cat")`) == `4 of "ca <- expected a number from 1 to 3`
  expect refused(`keep "or" (middle 2 of "cat")`).ends_with("can't be the middle of 3")
  expect refused(`keep "or" (initials of synonym "cat" TOM)`).ends_with("from words in quotes")
  expect refused(`keep "or" (some of "cat")`).contains("expected one of: first, last")
  expect refused(`delete "or" (last of anagram "the" ("arts"))`).ends_with("add = LETTERS")
}

test "a hidden word can be said to spell itself" {
  expect refused(`hidden "or" (NEAR in "fine arts") = NEAR`) == "accepted"
  expect refused(`hidden "or" (NEAR in "fine arts") = EART`) == "EART <- the hidden word is NEAR"
}

test "a comment can come straight after a quote" {
  expect parsed(`"cat"# the pet`) == "literal[cat]CAT"
}

test "a comment after any token changes nothing" {
  inner = `"cat" + keep "or" ( first 2 of synonym "bag" SAC ) = SA`
  tokens = "insert \"in\"#2 ( {inner} into \"dog\" after 1 )".words().map(token => copy token)
  comment = each("#\n", "# 2 \"a\")\n", "#note\n", " #2\n")
  at = each(1..=tokens.size)
  commented = "{tokens[..at].join(" ")}{comment}{tokens[at..].join(" ")}"
  expect parsed(commented) == parsed(tokens.join(" "))
}

test "no word that's copied from the clue is said not to be in it" (text: Text) {
  clue = Clue("{text} & end")
  for word in clue.text.split(' ') {
    refusal = verdict("clue: {clue.text}\nanswer: X\nwordplay: \"{word}\"")
    expect word.contains("\"") or word.contains("”") or not refusal.ends_with("isn't in the clue")
  }
}

test "a replaced part has to leave a letter untouched" {
  expect refused(`replace "or" (first 3 with "a" in "cat")`)
    == `"cat") <- this has too few letters to leave one untouched`
}

test "a replacement's other mistakes are refused where they are" {
  expect refused(`replace "or" ("a" by "dog" in "cat")`) == `by "dog" <- expected with`
  expect refused(`replace "or" ("a" with "dog")`) == ") <- expected in"
  expect refused(`replace "or" (ends with "a" in "cat")`)
    == "ends wit <- only first, middle or last can be used here"
  expect refused(`replace "or" (last 4 with "a" in "cat")`).ends_with("a number from 1 to 3")
  expect refused(`replace "or" (middle 2 with "a" in "cat")`).ends_with("the middle of 3")
}

test "a moved part has to leave a letter untouched" {
  expect refused(each(`move "or" (first of "a")`, `move "or" (middle of "in"#1)`))
    .ends_with("this has too few letters to leave one untouched")
}

test "a move's other mistakes are refused where they are" {
  expect refused(`move "or" ("a" in "cat")`) == `"a" in " <- expected letters in capitals`
  expect refused(`move "or" (A of "cat")`) == `of "cat" <- expected in`
  expect refused(`move "or" (A in "cat" to middle)`) == "middle) <- expected start or end"
  expect refused(`move "or" (odd of "cat")`).ends_with("first, middle or last can be used here")
}

test "an anagram in any operand of a device that names letters has to say what it spells" {
  wordplay = each(
    `replace "or" (@ with "a" in "arts")`,
    `replace "or" ("a" with @ in "arts")`,
    `replace "or" ("a" with "dog" in @)`,
    `replace "or" (first with @ in "arts")`,
    `move "or" (A in @)`,
    `move "or" (first of @ to end)`,
    `subtract "or" (@ from "arts")`,
    `subtract "or" ("a" from @)`,
  )
  expect refused(wordplay.replace("@", `anagram "the" ("cat")`)).ends_with("add = LETTERS")
  expect refused(wordplay.replace("@", `anagram "the" ("cat") = ACT`)) == "accepted"
}

// Shows what's heard, its indicators and the letters that it gives.
fn hearing(wordplay: Str) -> Text {
  explanation = parse("clue: The dark, we hear, I scream & say\nanswer: X\nwordplay: {wordplay}")
  source = explanation.wordplay.sources()[0]
  heard = source.heard else return letters.text(source.letters)
  cues = heard.indicators.map(span => "[{explanation.clue.at(span)}]").join("")
  "{heard.word}{cues}{letters.text(source.letters)}"
}

test hearing {
  `homophone "the dark" NIGHT "we hear" KNIGHT`                  => "NIGHT[we hear]KNIGHT"
  `homophone "the dark" NIGHT "we hear" "say" KNIGHT + "scream"` => "NIGHT[we hear][say]KNIGHT"
  `homophone "I scream" "we hear" ICE-CREAM`                     => "I SCREAM[we hear]ICECREAM"
  `homophone "&" "say" "we hear" HAND`                           => "&[say][we hear]HAND"
  `homophone "the dark" KNIGHT + "say"`                          => "KNIGHT"
}

test "a homophone's indicators have to be in the clue, and its letters have to follow them" {
  expect refused(`homophone "cat" PUSS "aloud" PUS`) == `"aloud"  <- "aloud" isn't in the clue`
  expect refused(each(`homophone "cat" PUSS "or"`, `homophone "cat" "or"`))
    == " <- expected letters in capitals"
  expect refused(`homophone "cat" "or" KAT + "cat"`).ends_with("another source already uses")
  expect refused(`homophone "cat" "or" KAT + "or"`) == "accepted"
}

// Shows the source of a clue with these definitions and no wordplay, or else the refusal.
fn defined(quotes: [Str]) -> Text {
  definitions = quotes.map(quote => "definition: \"{quote}\"\n").join("")
  text = "clue: Put up with an animal & carry (2,2)\nanswer: bear\n{definitions}wordplay: none"
  explanation = parse(text) catch Refusal(refusal) { return pointed(text, refusal) }
  [source] = explanation.wordplay.sources() else panic("there's one source")
  words = explanation.clue.at(source.span)
  "{source.kind.label} of {explanation.definitions.size}: [{words}]{letters.text(source.letters)}"
}

test "with no wordplay, the letters come from the first definition that's written" {
  expect defined(["an animal"]) == "cryptic definition of 1: [an animal]BEAR"
  expect defined(["an animal", "put up with"]) == "double definition of 2: [an animal]BEAR"
  expect defined(["&", "carry", "put"]) == "multiple definition of 3: [&]BEAR"
  expect defined(["ani-", "-mal", "up", "put"]) == "multiple definition of 4: [ani]BEAR"
}

test "with no wordplay, there has to be a definition, and no two can share a character" {
  expect defined([]) == "none <- a clue with no wordplay needs a definition"
  expect defined(["put up", "carry", "up with"])
    == `"up with <- "up with" has words that another definition already uses`
  for pair in [["carry", "carry"], ["anim-", "-mal"], ["&", "animal carry"]] {
    expect defined(pair).ends_with("another definition already uses")
  }
}

test "none can only be the whole wordplay, and isn't what leaving it out means" {
  start = "clue: A cat\nanswer: PUSS\ndefinition: \"cat\"\n"
  expect verdict("{start}wordplay: none # at all") == "accepted"
  wordplay =
    each("", "wordplay:", `wordplay: none + "a"`, `wordplay: "a" + none`, "wordplay: nonesuch")
  expect verdict("{start}{wordplay}").contains(" <- expected")
  expect not refused(`double_definition "cat" PUSS`).contains("definition")
}
