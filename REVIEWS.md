# Reviews

## 2027-01-08, at 82e23cc

### Bug: a character that prints nothing, after the enumeration, turns its check off
A clue that's pasted from a web page can end in a zero-width space (U+200B, which is `\342\200\213`):

    printf 'clue: Race off (5)\342\200\213\nanswer: CARE\nwordplay: anagram "off" ("Race")\n' | tmp/main
    printf 'clue: Dessert (5,3)\342\200\213\nanswer: ICE CREAM\ndefinition: "Dessert"\nwordplay: none\n' | tmp/main

- **Right answer:** both are refused, with "the answer has 4 letters, but the clue says 5" and "the answer
  has a break after letter 3, but the clue says (5,3)". NOTES.md's rule 8 is that the squares never
  contradict the enumeration, and to the author and the reader these brackets are at the clue's very end.
  A soft hyphen in the same place does get those refusals.
- **What it did:** it exits with 0 and gives no warning. It draws four squares under "(5)", and ICE|CREAM
  under "(5,3)". A right answer suffers too: ICECREAM under such a "(3,5)" gets no bar.
- U+200E, U+202C, U+2060 and U+FEFF do the same, and so does U+200B just after the opening bracket.

I found no other bug.

### For the owner to decide
Each of these follows README.md or NOTES.md, or isn't ruled out by them, but could hurt a user.
1. **Brackets that aren't taken for an enumeration are passed over in silence.** CARE is drawn under
   `(5).`, `(5 letters)`, `(5,hyph.)`, `(5, Two Words)`, `(2,3')` and `(1.1.1.)`, though
   `(5, two words)` would be checked. Should these be read, or get a warning?
2. **`-o` can replace the explanation if it's changed on the way in.**
   `sed s/shock/SHOCK/ c.clue | tmp/main -o c.clue` exits with 0, and c.clue is then the picture. Should
   `-o` refuse any file that holds an explanation?
3. **An anagram that's written by mistake is drawn if an open choice can give it work.** For TESS,
   `anagram "off" (subtract "not" ("t" from "Tests"))` takes out the first T and then rearranges ESTS,
   though taking out the second leaves TESS. Should the author be told?
4. **A source's ribbon can run under another's.** For "Old horse I ride and a colt" and OIRIDEHORSEA, take
   `join "and" (abbreviation "Old" O + "I" + "ride") + "horse" + "a"`. The ribbon of "horse" covers those
   of "I" and "ride" where they cross, so it's mostly their colours that tie them to their cards.
5. **Dropped marks let a wrong word through.** ANO is accepted for the answer AÑO, and काली for किला. The
   answer H₂O is drawn as HO, since a subscript digit is no letter.

### What I tried
- 30,000 made-up explanations, against a new brute-force model. They had every operation, up to four deep,
  over two to four different letters so that there were many ties. It agreed on the 17,294 that were drawn,
  with the crossings counted from the SVG's lines, on the 11,206 refused for a step that changes nothing,
  and on the 1,500 refused as wrong. It didn't compare which step or letter a refusal names.
- 40,000 damaged copies of the examples, and 19,365 Unicode characters inside a quoted phrase. There was
  no panic, and every picture was well-formed XML. The 24 given cases get their exit codes and messages.
- About 30 ways to print an enumeration, markup and control characters in a clue, and a dozen pictures
  looked at in a browser.
- Files that were cut short, doubled, in CRLF or UTF-16, or reached through links. Also a full disk, a
  closed output, and the program piped into itself.
- Cost. A subtractive anagram of 75 letters took 1.3 s, and seven open insertions side by side in an anagram
  took 1.3 s and 670 MB. One subtraction inside another, from 50 letters, took 14 s and 1 GB, which is a
  kind that README.md warns of. I didn't run its cases that fill the memory or the stack.

## 2027-01-08, second review, at 005bee6
The code is as it was for the review above, so its bug is still open.

### Bug 1: what's heard in a homophone is shown as a different word

    tmp/main <<'CLUE'
    clue: The writer will, we hear, get a passage (5)
    answer: AISLE
    wordplay: homophone "The writer will" I'LL "we hear" AISLE
    CLUE

- **Right answer:** the card shows I'LL. README.md says that what's heard is shown, and NOTES.md that it's
  taken on the author's word. It never reaches the squares, and its apostrophe decides how it sounds. When
  the clue's own word is heard, as in `homophone "I'll" "we hear" AISLE`, the card does show I'LL.
- **What it did:** it exits with 0 and gives no warning. The card reads "ILL “we hear” sounds like AISLE",
  which is untrue, and I'LL is nowhere in the picture.
- WE’LL, for WHEEL, is shown as WELL in the same way, and ROSÉ as ROSE.

### Bug 2: a right answer is refused when words follow the enumeration's last length with no comma

    printf 'clue: Dessert (3,5 two words)\nanswer: ICE CREAM\ndefinition: "Dessert"\nwordplay: none\n' | tmp/main

- **Right answer:** it's drawn as ICE|CREAM. By NOTES.md these brackets are just a part of the clue, as
  `(8 two words)` is, and to a reader they say 3 and 5. The answer fits either way.
- **What it did:** it exits with 1 and "-:2:9: the answer has 8 letters, but the clue says 3". The author
  has to change the setter's clue to get a picture. The wrong answer ICE is drawn under it.
- `(3,5 hyphenated)` and `(3,5; 2 words)` do the same. FORGET ME NOT under `(6,2,3 three words)` is told that
  "the clue says 8".

### For the owner to decide
These follow README.md or NOTES.md, but could hurt a user.
1. **A word that isn't in the clue can be tied across an apostrophe and a space.** In "Mother's on a boat",
   `synonym "son" LAD` is drawn from the "s on". Such matches are numbered too, so in "Devil's in sin",
   `"sin"` is refused as being there twice, and `"sin"#1` is the "s in". Should a match that's parted as the
   quote is come first?
2. **A symbol at the end of a quote is dropped, unless it's a currency sign.** `definition: "C++"` is marked
   as C, and printed under the squares as “C”. `"50%"` shades only the 50. Should these be kept, as £ is?
3. **A comment on the clue's or the answer's line is published without a warning.** TRIFLE is drawn under
   `clue: Dessert (8) # easy`, with the 8 unchecked. With no enumeration and `wordplay: none`,
   `answer: TRIFLE # or FOOL` fills twelve squares.
4. **`-o` replaces any other explanation.** `tmp/main -o bear.clue from.clue`, which is what `-o *.clue`
   can become, exits with 0 and bear.clue is lost. This is another way to reach item 2 of the review above.

### What I tried
- The refusals, which the review above didn't compare. I ran 40,000 made-up explanations, with every operation
  and up to four deep, against a new brute-force model. In all 18,003 wrong answers, some of the wrong length,
  it agreed on the closest spelling, the caret and the source that's pointed at. In all 3,946 refusals for a
  step that changes nothing, it agreed on the step.
- The same 40,000 against a build from before the last ticket (d406d23). Every refusal kept its words, and
  17,930 pictures kept their bytes. The other 121 pictures each had a step that changed nothing, and now have
  none. Those with only the older operations also came out alike at d66065a and d406d23.
- 1,515 pictures measured in Chromium, with homophones, several indicators and several definitions. No text
  overlapped other text, and no text or card ran off the page. I looked at 15, with an anagram of 60 letters
  among them.
- About 80 hand-written cases of homophones, ties, initials, comments and notes in an enumeration.
- The command line: odd values for `-o`, a named pipe, a dangling link, and 80 runs saving to one file at once.
- Cost. Subtractive anagrams of English took up to 0.01 s for 25 letters, 0.2 s for 60 and 1.6 s for 80. One
  of 40 letters inside three open insertions took 3 to 10 s, and I stopped one such run at 10 s. 90,000 nested
  operations exit with 101, as README.md says. I didn't run its cases that fill the memory.
