// Whatever part of the program reads a text has to agree on what its characters are.
import ./clue { Clue }
import ./notation

// Unicode's dashes, and the minus sign that's often typed for one.
fn dashes() -> List<Char> {
  ranges = unicode.category_ranges("Pd") else panic("it's a category")
  var all: List<Char> = ['−']
  for range in ranges.chunks(2) {
    for code in range[0]..=range[1] { all.push(Char.of(u32(code)) else panic("it's in Unicode")) }
  }

  all
}

test "every dash parts words, wherever it's written" {
  dash = each(dashes())
  expect word_sizes("ice{dash}cream") == [3, 5]
  expect Clue("Dessert (3{dash}5)").enumeration == 8

  word = "ICE{dash}CREAM"
  explanation =
    notation.parse("clue: Dessert\nanswer: {word}\nwordplay: synonym \"dessert\" {word}")
  expect explanation.answer.words == [of("ice"), of("cream")]
  expect explanation.wordplay.size == 8
}
