# Cryptic Clue Anatomy

Draws how the words of a cryptic clue become its answer. The SVG has the clue at the top, the answer's
squares at the bottom, and a numbered step for each operation in between. Every letter has a thread,
which either reaches a square or ends at a red cross.

    stet build
    tmp/main examples/start.clue -o start.svg

With no file it reads standard input, and with no `-o` it prints the picture. It exits with 1 if the
explanation is refused, 2 for a bad option or unreadable input, and 3 if the picture can't be saved.

## Writing an explanation

    clue: Rodent turning up in street is a shock (5)
    answer: START
    definition: "a shock"
    wordplay:
      insert "in" (
        reverse "turning up" (synonym "Rodent" RAT)
        into abbreviation "street" ST)

The labels come in that order, with any number of definitions. `#` starts a comment, except on the
clue's and the answer's lines. examples/ has more.

Anything in quotes is words from the clue, whatever their case and punctuation. Write `"in"#2` for the
second "in", and `"mid-"` or `"-night"` for a part of a word. Below, A and B are any wordplay.

| Write | For |
|-|-|
| `"race"` | those very letters |
| `synonym "rodent" RAT` | letters that the words stand for. `abbreviation` and `homophone` work alike |
| `A + B`, or `join "after" (A + B)` | one and then the other |
| `reverse "back" (A)` | A backwards |
| `anagram "off" (A)` | A in whichever order the answer needs |
| `insert "in" (A into B)`, or `(B around A)` | A inside B, wherever that yields the answer |
| `insert "in" (A into B after 2)` | A after B's second letter |
| `delete "without" (A from B)` | B less a run of letters that spells A |
| `delete "endless" (last of A)` | A less a part |
| `keep "oddly" (odd of A)` | just that part |
| `hidden "some" (LAGER in A)` | a run of A's letters |

- The parts are `first`, `last`, `middle`, `ends`, `odd` and `even`, and for words in quotes, `initials`
  and `finals`. The first three can take a count, as in `first 2 of A`.
- An operation can have several indicators, as in `insert "put" "in" (…)`.
- To say what an operation spells, follow its brackets with `= LETTERS`. That's checked too. An anagram
  inside another anagram, or inside `delete`, `keep` or `hidden`, needs it.

An explanation that doesn't spell the answer is refused at the source of the first wrong letter:

    $ sed s/START/STORT/ examples/start.clue | tmp/main
    -:7:27: letter 3 of STORT is O, but the wordplay gives A, from RAT
      wanted   STORT
      closest  START
                 ^

Nothing limits the size of an explanation, but the search grows exponentially with open insertions that
are nested in each other: 13 deep takes a tenth of a second, and 17 a few seconds. `after` or
`= LETTERS` cuts that short.

## What's proved, and what isn't

Proved, for every input:
- As the letters are followed through the steps, each source letter either fills exactly one square or
  ends at exactly one step, and no other letter appears.
- An anagram sends each letter to a place of its own that holds that letter, and no other way to match
  the same two words has fewer crossings.

Checked on every run, by a check that's proved: the squares spell the answer before anything is drawn.
So an insertion point that doesn't yield the answer is never used.

Only tested:
- That an explanation is accepted whenever it can spell the answer, that each operation does what its
  name says, and that the open choices together give the fewest crossings. Joins, reversals, insertions,
  anagrams, deleted runs and two of the parts are compared with a model that tries everything. Hidden
  words and the other parts have examples.
- Reading the notation, tying it to the clue, and what a refusal says.
- The drawing: that each line on the page runs from its source letter to its square or its cross.
