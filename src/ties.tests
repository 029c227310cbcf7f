// What a quote names in the clue, from the explanation's text to the stretches that are marked.
import ./letters
import ./notation
import ./search

// Shows each source as the clue has it, with the letters that it gives, or else the refusal.
fn sources(clue: Str, answer: Str, wordplay: Str) -> Text {
  text = "clue: {clue}\nanswer: {answer}\nwordplay: {wordplay}"
  explanation = notation.parse(text) catch refusal { return refusal.message }
  solution = search.solve(explanation) catch refusal { return refusal.message }
  solution.sources
    .map(source => "[{explanation.clue.at(source.span)}]{letters.text(source.letters)}")
    .join(" ")
}

const hand = `abbreviation "Husband" H + synonym "&" AND`

test "a symbol can stand for letters, even if it touches a word" {
  expect sources("Husband & worker (4)", "HAND", hand) == "[Husband]H [&]AND"

  pocket = `abbreviation "£" L + abbreviation "5" V around abbreviation "old" O`
  love = "insert \"pocketing\" ({pocket}) + abbreviation \"earl\" E"
  expect sources("£5 pocketing old earl's affection (4)", "LOVE", love)
    == "[£]L [5]V [old]O [earl]E"
}

test "a symbol can be an indicator" {
  expect sources("Listen? Not a sound (6)", "SILENT", `anagram "?" ("Listen")`) == "[Listen]LISTEN"
}

test "a symbol is refused as words are" {
  expect sources("Husband & wife & worker (4)", "HAND", hand)
    == `"&" is in the clue 2 times, so say which, as in "&"#1`
  expect sources("Money for R&D (5)", "RDAND", `"R&D" + synonym "&" AND`)
    == `"&" has words that another source already uses`

  dessert = `synonym "diamonds" ICE + anagram "," ("Race") + abbreviation "male" M`
  expect sources("Race off after diamonds with male dessert (3,5)", "ICE CREAM", dessert)
    == `"," isn't in the clue`
}
