# Reviews

## 2027-01-08, at 82e23cc

### Bug: a character that prints nothing, after the enumeration, turns its check off
A clue that's pasted from a web page can end in a zero-width space (U+200B, which is `\342\200\213`):

    printf 'clue: Race off (5)\342\200\213\nanswer: CARE\nwordplay: anagram "off" ("Race")\n' | tmp/main
    printf 'clue: Dessert (5,3)\342\200\213\nanswer: ICE CREAM\ndefinition: "Dessert"\nwordplay: none\n' | tmp/main

- **Right answer:** both are refused, with "the answer has 4 letters, but the clue says 5" and "the answer
  has a break after letter 3, but the clue says (5,3)". NOTES.md's rule 8 is that the squares never
  contradict the enumeration, and to the author and the reader these brackets are at the clue's very end.
  A soft hyphen in the same place does get those refusals.
- **What it did:** it exits with 0 and gives no warning. It draws four squares under "(5)", and ICE|CREAM
  under "(5,3)". A right answer suffers too: ICECREAM under such a "(3,5)" gets no bar.
- U+200E, U+202C, U+2060 and U+FEFF do the same, and so does U+200B just after the opening bracket.

I found no other bug.

### For the owner to decide
Each of these follows README.md or NOTES.md, or isn't ruled out by them, but could hurt a user.
1. **Brackets that aren't taken for an enumeration are passed over in silence.** CARE is drawn under
   `(5).`, `(5 letters)`, `(5,hyph.)`, `(5, Two Words)`, `(2,3')` and `(1.1.1.)`, though
   `(5, two words)` would be checked. Should these be read, or get a warning?
2. **`-o` can replace the explanation if it's changed on the way in.**
   `sed s/shock/SHOCK/ c.clue | tmp/main -o c.clue` exits with 0, and c.clue is then the picture. Should
   `-o` refuse any file that holds an explanation?
3. **An anagram that's written by mistake is drawn if an open choice can give it work.** For TESS,
   `anagram "off" (subtract "not" ("t" from "Tests"))` takes out the first T and then rearranges ESTS,
   though taking out the second leaves TESS. Should the author be told?
4. **A source's ribbon can run under another's.** For "Old horse I ride and a colt" and OIRIDEHORSEA, take
   `join "and" (abbreviation "Old" O + "I" + "ride") + "horse" + "a"`. The ribbon of "horse" covers those
   of "I" and "ride" where they cross, so it's mostly their colours that tie them to their cards.
5. **Dropped marks let a wrong word through.** ANO is accepted for the answer AÑO, and काली for किला. The
   answer H₂O is drawn as HO, since a subscript digit is no letter.

### What I tried
- 30,000 made-up explanations, against a new brute-force model. They had every operation, up to four deep,
  over two to four different letters so that there were many ties. It agreed on the 17,294 that were drawn,
  with the crossings counted from the SVG's lines, on the 11,206 refused for a step that changes nothing,
  and on the 1,500 refused as wrong. It didn't compare which step or letter a refusal names.
- 40,000 damaged copies of the examples, and 19,365 Unicode characters inside a quoted phrase. There was
  no panic, and every picture was well-formed XML. The 24 given cases get their exit codes and messages.
- About 30 ways to print an enumeration, markup and control characters in a clue, and a dozen pictures
  looked at in a browser.
- Files that were cut short, doubled, in CRLF or UTF-16, or reached through links. Also a full disk, a
  closed output, and the program piped into itself.
- Cost. A subtractive anagram of 75 letters took 1.3 s, and seven open insertions side by side in an anagram
  took 1.3 s and 670 MB. One subtraction inside another, from 50 letters, took 14 s and 1 GB, which is a
  kind that README.md warns of. I didn't run its cases that fill the memory or the stack.
