# Cryptic Clue Anatomy

This program draws how the words of a cryptic crossword clue become its answer. It's for a blogger who
explains clues, and for a solver who has the answer and still can't see why it's right.

You write the explanation as operations on words from the clue. The program checks that they spell the
answer, and then draws an SVG picture. The clue is at the top, the answer's squares are at the bottom,
and there's a numbered step for each operation in between. Every letter has a thread, which either
reaches a square or ends at a red cross.

## Drawing a clue

The file examples/start.clue has this explanation:

    clue: Rodent turning up in street is a shock (5)
    answer: START
    definition: "a shock"
    wordplay:
      insert "in" (
        reverse "turning up" (synonym "Rodent" RAT)
        into abbreviation "street" ST)

Build the program and draw it, and then open start.svg in a browser:

    stet build
    tmp/main examples/start.clue -o start.svg

With no file the program reads standard input, and with no `-o` it prints the picture. An explanation
that doesn't spell the answer is refused at the source of the first wrong letter:

    $ sed s/START/STORT/ examples/start.clue | tmp/main
    -:7:27: letter 3 of STORT is O, but the wordplay gives A, from RAT
      wanted   STORT
      closest  START
                 ^

The program exits with 1 if the explanation is refused, and then it changes no file. It exits with 2 for
a bad option or unreadable input, and with 3 if the picture can't be saved.

`-o` never replaces an explanation, right or wrong, and exits with 2 instead. That's any file that begins
with `clue:`, after any blank lines and comments.

## Writing an explanation

An explanation has the labels `clue:`, `answer:`, `definition:` and `wordplay:`, in that order, with any
number of definitions. `#` starts a comment, except on the clue's and the answer's lines. The answer has
to fit the clue's enumeration, which is the numbers in round brackets at its very end.

Anything in quotes is words from the clue, whatever their case and punctuation. Words that the clue has
more than once have to be numbered, so write `"in"#2` for the second "in". Write `"mid-"` or `"-night"`
for a part of a word.

The wordplay is made of sources, which give letters, and operations, which work on them. The words in
quotes after an operation's name are its indicator. In this table, A, B and C are any wordplay, and
examples/ has more whole explanations.

| Write | For |
|-|-|
| `"race"`, or `literal "race"` | those very letters |
| `synonym "rodent" RAT` | letters that the words stand for. `abbreviation` and `homophone` work alike |
| `homophone "the dark" NIGHT "we hear" KNIGHT` | KNIGHT, which sounds like what the words stand for |
| `homophone "air" "we hear" HEIR` | HEIR, which sounds like the words themselves |
| `A + B`, or `join "after" (A + B)` | one and then the other |
| `reverse "back" (A)` | A backwards |
| `anagram "off" (A)` | A in whichever other order the answer needs |
| `insert "in" (A into B)`, or `(B around A)` | A inside B, wherever that yields the answer |
| `insert "in" (A into B after 2)` | A after B's second letter |
| `delete "without" (A from B)` | B less a run of letters that spells A |
| `delete "endless" (last of A)` | A less a part |
| `keep "oddly" (odd of A)` | just that part |
| `hidden "some" (LAGER in A)` | a run of A's letters |
| `replace "for" (A with B in C)` | C with B in place of a run that spells A |
| `replace "for" (first with B in C)` | C with B in place of a part |
| `move "advancing" (R in A)`, or `(last of A)` | A with a run or a part moved, to wherever yields the answer |
| `move "first" (R in A to start)`, or `to end` | A with it moved to that end |
| `subtract "not" (A from B)` | B less one letter for each of A's, in any order and wherever they lie |

- Synonyms, abbreviations and homophones are taken on your word, and so is what's heard.
- The parts are `first`, `last`, `middle`, `ends`, `odd` and `even`, and for words in quotes, `initials`
  and `finals`. The first three can take a count, as in `first 2 of A`. Only those three can be
  replaced or moved.
- An operation or a homophone can have several indicators, as in `insert "put" "in" (…)`.
- To say what an operation spells, follow its brackets with `= LETTERS`. That's checked too. An anagram
  inside another anagram, or inside `delete`, `keep`, `hidden`, `replace`, `move` or `subtract`,
  needs it.
- You can leave open where an insertion goes, which run or copy of a letter is meant, and where a run
  moves to. Of the choices that yield the answer, those with the fewest crossings in the whole picture
  are drawn. An insertion never goes at an end.

### Replacing, moving and subtracting

Each of these has to leave a letter of its word untouched. A replacement can be of any length, and
anywhere in the word:

    clue: Daily with Conservative for parking is a horse (5)
    answer: PACER
    wordplay:
      replace "for" (
        abbreviation "parking" P with abbreviation "Conservative" C in synonym "Daily" PAPER)

What's moved goes in one piece, past at least one other letter, so it can't go to the end that it's at:

    clue: Old stories, last to first (5)
    answer: STALE
    wordplay: move "last to first" (last of synonym "stories" TALES to start)

A subtraction leaves the other letters in their order, so a subtractive anagram takes two steps:

    clue: Tailors, not so upset, make a track (5)
    answer: TRAIL
    wordplay: anagram "upset" (subtract "not" ("so" from "Tailors"))

### An anagram or a move has to change its word

An anagram or a move has to change the spelling of the word in its caption, at any depth, and with or
without `= LETTERS`. Swapping two different letters is enough, but trading two copies of a letter is no
change. Open choices are made so that each such step changes its word, even if more threads then cross.
If they can't be, and nothing else is wrong, the explanation is refused at the step, or at the first
that's written of several:

    $ printf 'clue: Boot shifted\nanswer: BOOT\nwordplay: move "shifted" (O in "Boot")' | tmp/main
    -:3:11: this move leaves BOOT as it is

Other operations may leave a word as it is, so LEVEL can be reversed.

### Homophones

What's heard in a homophone is shown as it's typed, so I'LL and ROSÉ keep their marks. It stands above
the homophone's letters, with its indicators beside it, and has no threads:

    clue: Gloom, we hear, on criminal gets a title (10)
    answer: KNIGHTHOOD
    wordplay: homophone "Gloom" NIGHT "we hear" KNIGHT + synonym "criminal" HOOD

### Clues with no wordplay

A cryptic, double or multiple definition has `wordplay: none`. The letters are drawn from the first
definition that's written. There has to be one, and no two can share a character:

    clue: Put up with an animal (4)
    answer: BEAR
    definition: "Put up with"
    definition: "an animal"
    wordplay: none

### Signs and symbols

A sign at either end of a quote, as in `"£5"`, `"50%"` or `"C++"`, is marked and printed too if the clue
has it there. The signs are % # & @, and what Unicode classes as a currency, mathematical or other
symbol, such as £ + ° ♭.

A quote with no letter or digit names those very characters, ignoring spaces, as in `synonym "&" AND`
or `anagram "?" (…)`. They may touch a word, as in £5, and they're numbered as words are. Two sources
can't share a character, so the & in a source `"R&D"` is already used.

### Enumerations

An enumeration's lengths can have any punctuation between them, and have to add up to the answer's
length. An enumeration of two or more words decides the bars between the squares, so ICECREAM under
(3,5) is drawn as ICE CREAM is. An answer with a space or a dash anywhere else is refused. (4,1'4) is two
words, of 4 and 5 letters. With one word, as in (8) or (8, two words), only the total is checked, and the
answer's own spaces and dashes give the bars.

The lengths may be followed by a note, after a space, a comma or a semicolon, as in (3,5 two words) or
(5 letters). A note has no digits, and ends in "words", "letters", "hyphenated" or "hyph.", in any case.
It changes neither the check nor the bars. A number directly before "words" counts the words and isn't a
length, so (3,5; 2 words) is 3 and 5, (8,2 words) and (8, 2 words, hyphenated) are 8, and (2 words) is no
enumeration.

A quote never names anything in the enumeration or its note.

## Limits

No explanation is refused for its size or its cost, so a contrived one can run out of memory or stack:
- The search grows exponentially with the insertions and deletions that are left open. Five insertions
  nested in a word of 20 letters take a fifth of a second. Inside an anagram or a `delete` it's far
  worse, nested or not: four in that word take a second or two and up to 1 GB, and five can take all of
  24 GB. `after` or `= LETTERS` cuts that short.
- `replace`, `move` and `subtract` try every word that their operands can spell, as `delete` does. Four
  open moves nested in a word of 20 letters take half a second and 500 MB, and one in a word of 1,000
  letters takes four seconds and 1.3 GB. `to start` or `to end` cuts that short too.
- A subtractive anagram of 25 letters takes a few hundredths of a second, even with other letters
  joined to it, or inside an insertion. One of 60 letters takes a few tenths. But every word that a
  subtraction can leave is tried if it's inside a `delete`, `replace`, `move` or `subtract`, or if
  anything but one join comes between it and its anagram. From 25 letters with many repeats, that took
  up to half a second, or with an open move or insertion, four seconds and 1.5 GB.
- If the least tangled reading has an anagram or a move that changes nothing, the search is run again,
  which takes two or three times as long in all.
- Memory grows with the square of the nesting. 3,000 nested operations take 900 MB and 6,000 take
  3.6 GB, so 24 GB would run out at about 15,000.
- Between 80,000 and 90,000 nested operations, an 8 MB stack overflows first, and it exits with 101.

Only scripts that are set like English are supported: from left to right, with a square for each letter.
Hebrew and Arabic are laid out the wrong way, a Korean syllable takes a square for each of its parts, and
Hindi's vowel signs are dropped as accents.

Other brackets, such as (5 down), [5] or (5) with a full stop after it, are just a part of the clue. The
answer isn't checked against them, and there's no warning.

A number in an enumeration counts the words only if it's directly before "words", and directly after the
lengths. So (8, 2 long words) is read as the lengths 8 and 2, and (8 letters, 2 words) and (2 or 3 words)
are just a part of the clue.

`"` and `”` end a quote, so they can't be tied as symbols. The width of a rare symbol such as → or © is
estimated, so its mark can be a few pixels out.

## What's proved, and what isn't

The proofs are about the steps that the program works out. Reading the explanation before that, and
drawing the SVG after it, are only tested. So is finding the right choices: no proof says that a good
explanation is accepted, or that the whole picture has the fewest crossings.

These are proved for every input:
- The threads start from the letters of the explanation's sources. Each either fills exactly one square
  or ends at exactly one step, and no other letter appears.
- Each operation spells what its name says. `Action.gives`, in src/explanation.stet, is the exact
  statement. Which copy of a repeated letter a drawn step takes is only tested.
  - A join keeps its words in order, a reversal reverses, and an anagram only reorders.
  - An insertion goes strictly inside, at the point that's given if there is one.
  - Deleting a word takes out a run that spells it, and a hidden word is one unbroken run. Whatever
    isn't deleted stays in order.
  - A replacement stands exactly where the old letters stood.
  - A move takes its letters in one piece to another place, which is the end that's given if there is
    one.
  - A replace, a move or a subtract leaves at least one letter untouched, and those keep their order.
- `first`, `last` and the other six parts pick the letters that their names and counts say. That a step
  is given the part that was written is only tested.
- The rule for matching an anagram's repeated letters gives the fewest crossings between its two words.
  That the drawn step uses that matching is only tested.
- If the clue's enumeration is recognized, the answer has that many letters, and if it has several words,
  the same breaks. Recognizing it, and reading its lengths, are only tested.
- When the wordplay spells the wrong word, the square that's found at fault is the first wrong one.
- No file is changed unless the explanation has been solved, and a check has found that the file holds
  no explanation. That check is only tested.

These are checked on every run, and nothing is drawn if one fails. The first three checks are themselves
proved:
- The squares spell the answer, so an open choice that doesn't yield it is never used.
- Each step's threads spell what its operation made of its words.
- No anagram or move spells the word that it was given, or what its threads spelled as they went in.
- An operation spells its `= LETTERS`, and a hidden run spells its word.
- A subtraction takes out one letter for each that it names, and no others.

These are only tested:
- The search is compared with a model that tries everything (src/model.tests). The model has every
  operation and part, up to three deep and about eight letters long. The two have to agree that:
  - An explanation is accepted whenever it can spell the answer with each anagram and move changing its
    word.
  - The steps are the operations that were written, each on its own operands and with the right caption.
  - The open choices, and the copies of repeated letters, give the fewest crossings in the whole picture.
    A subtraction's choice of copies is also compared with every other, for 11 letters and for one clue
    of 24.
  - A refusal shows a spelling with the fewest wrong letters, or names the first step that changes
    nothing, and points at the right place.
- Tests cover reading the notation, parting a phrase into words, and tying it to the clue, with no
  character in two sources. Ties to words, symbols and signs are compared with a search of every stretch
  of a short clue, and words also with the same clue set with accents and ligatures. What's heard in a
  homophone is read back from the picture for made-up words. The source and the refusals of a clue with
  no wordplay are tested by examples.
- Made-up enumerations have to be read alike with and without a made-up note. Each invisible character
  is tried at every place in a few enumerations. The bars are read back from the picture for every way
  to part four letters, in the answer and in the enumeration.
- test/threads.py follows each line on the page from its word in the clue, through each step, to its
  square or its cross, telling the copies of a letter apart. It does so for 13 fixed clues and 300
  made-up ones, where it also reads each step's caption, number and indicator.
- test/marks.py checks what's marked for a few symbols, homophones and definitions, and test/speed.py
  times long subtractive anagrams.
- Thirteen pictures are held to their very bytes, by their digests.
