# Notes

## Rules that must always hold
1. Every answer letter traces back to exactly one source letter. Every source letter either fills one
   square or ends visibly, at the step that deletes it.
2. An explanation that doesn't spell the answer gets no picture, and its author is shown where it goes
   wrong.
3. No picture has an anagram or a move whose letters come out spelling what went in.
4. An explanation that can spell the answer within rule 3 is drawn. A choice that it leaves open (an
   insertion point, a run, a copy of a letter, or where a run moves to) is only made so that it yields
   the answer.
5. Threads cross as little as possible in the whole picture, however the open choices could be made
   within rule 4 and the repeated letters of an anagram could be matched.
6. Each step does to its letters just what its caption says. So a replacement stands exactly where the
   old letters stood, and the letters that a replace, move or subtract doesn't name keep their order.
7. Whatever a source, a step or a definition is tied to is really in the clue, and no character of the
   clue belongs to two sources.
8. The squares never contradict the clue's enumeration, and an answer that fits it is never refused
   for it.
9. Saving a picture never destroys an explanation.

## Other rules
These are the rules that neither SPEC.md nor README.md gives.

### Letters and quotes
- Letters are compared without case or accents. Ø is O, and Æ, ß and ﬁ are two letters each, which a
  tie can't part. Й isn't И. Digits count as letters.
- Indicators and definitions can share words or symbols, with each other or with a source, but for the
  definitions of `wordplay: none`. A word needn't be tied at all.
- A tie ignores the spaces inside it, so `"into"` names "in to" too.
- A sign doesn't change where words are found, so `"C++"` is in "C or C++" twice. It's marked across
  spaces, and across punctuation that both the quote and the clue have, as in `"$.50"`. Punctuation
  outside it, as in `"(£5)"`, is ignored. Two sources can't both quote the + of 5+6. ^ and ` are no
  signs, since Unicode classes them with the accents.
- A symbol is only itself, so `"'"` doesn't name ’, and `"..."` doesn't name …. It can't be a part of
  what's printed as one character.
- Characters that print nothing, such as a zero-width space, are ignored among symbols, inside an
  enumeration and after it. In and after an enumeration, so are control characters.
- In an enumeration, any mark but an apostrophe parts words, and so does a space, even beside an
  apostrophe. A length of 0 is no word. (1'4) is one word, as (5) is, so D ETAT is drawn under it with
  a bar.

### Operations
- A deletion, a kept part or a hidden word has to keep a letter and delete a letter.
- `middle` with no count is one letter of an odd number, and two of an even number.
- For `initials` and `finals`, words are parted by spaces, dashes, ellipses and any of `/ , ; : ! ?`,
  but not by an apostrophe, a lone full stop or a comma between two digits.
- A subtractive anagram of 25 letters of English takes a second or two at most.

### The picture
- An operation's operands are drawn in the clue's order, and crossings are counted in that order.
- When one word is deleted from another, the threads of both end.
- The caption of a replace or a move names a part by its letters, as in "Move S in TALES to the start".
- A step's number is over its indicator, unless it has to move aside for another's. A homophone's
  indicators are outlined with no number, since it isn't a step.
- If what's heard is the clue's own words, they're shown in capitals, with their spaces and symbols.

### Refusals and saving
- The mismatch that's shown is the first in the reading that has the fewest wrong letters. A stated,
  hidden, deleted, replaced, moved or subtracted word that isn't there is refused first, wherever else
  the answer differs, and so is a move with nowhere to go.
- If no reading lets every anagram and move change its word, the step that's named is the first that's
  written, in the readings that spell the answer with the fewest steps that don't. So
  `anagram "…" (move "…" (E in "eel"))` for ELE is refused at the anagram.
- `-o` keeps an explanation that isn't UTF-8 too, such as one in Latin-1, or in UTF-16 with a byte-order
  mark. It also keeps a file that it isn't allowed to read, and then exits with 3.
