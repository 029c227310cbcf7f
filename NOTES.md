# Notes

## Open questions
- Which step is named if the open choices can make either of two steps change its word, but not both?
  It's taken to be the first that's written, so `anagram "…" (move "…" (E in "eel"))` for ELE is refused
  at the anagram.
- Can the number of words be anywhere in an enumeration's note? A note has no digits, so it's taken to
  count only at the note's start, directly before "words". (8, 2 words, hyphenated) is 8, but
  (8 letters, 2 words) is just a part of the clue, as (2 or 3 words) is, and (8, 2 long words) is 8 and 2.

## Rules that must always hold
1. Every answer letter traces back to exactly one source letter, and no source letter is used twice.
2. No letter just vanishes: one that doesn't reach the answer ends visibly, at the step that deletes it.
3. An explanation that doesn't spell the answer gets no picture, and I'm shown where it goes wrong.
4. An explanation that can spell the answer within rule 11 is drawn, and a choice that I left open (an
   insertion point, a run, a copy of a letter, or where a run moves to) is only made so that it yields
   the answer.
5. Threads cross as little as possible in the whole picture, however the open choices could be made
   within rule 11 and the repeated letters of an anagram could be matched.
6. Each step does to its letters just what its caption says, and is tied to words that are really in
   the clue.
7. Whatever is marked in the clue is really there, and no character of it belongs to two sources.
8. The squares never contradict the clue's enumeration, and an answer that fits it is never refused
   for it.
9. A replacement stands exactly where the old letters stood, and the letters that a replace, move or
   subtract doesn't name keep their order.
10. An explanation that was drawn before a device or a rule was added keeps its picture, unless that
    picture breaks rule 11, or misreads what's heard, the enumeration or a quoted sign.
11. No picture has an anagram or a move whose letters come out spelling what went in.
12. Saving a picture never destroys an explanation.

## Other rules
- An explanation is written in the notation that README.md describes, and is never refused for its cost.
- Letters are compared without case or accents. Ø is O, and Æ, ß and ﬁ are two letters each, which a
  tie can't part. Й isn't И. Digits count as letters.
- Synonyms, abbreviations and homophones are taken on the author's word, and so is what's heard.
- What's heard has no threads. If it's the clue's own words, they're shown in capitals, with their
  spaces and symbols. A homophone's indicators are outlined with no number, since it isn't a step.
- With `wordplay: none`, the answer's letters come from the first definition that's written, wherever
  it is in the clue. There has to be one, and no two can share a character.
- A clue's enumeration has to add up to the answer's length. It's the numbers in round brackets at the
  very end, with any punctuation between them, and perhaps a note after. Nothing can be tied to the note.
- Characters that print nothing, such as a zero-width space or a control character, are ignored inside
  an enumeration and after it.
- In an enumeration, any mark but an apostrophe parts words, and so does a space, even beside an
  apostrophe. A length of 0 is no word. (1'4) is one word, as (5) is, so D ETAT is drawn under it with
  a bar.
- Words or symbols that are in the clue more than once have to be numbered. Indicators and definitions
  can share any of them, with each other or with a source, but for the definitions of `wordplay: none`.
  A word needn't be tied at all.
- A tie ignores the spaces inside it, so `"into"` names "in to" too.
- A sign doesn't change where words are found, so `"C++"` is in "C or C++" twice. It's marked across
  spaces, and across punctuation that both the quote and the clue have, as in `"$.50"`. Punctuation
  outside it, as in `"(£5)"`, is ignored. Two sources can't both quote the + of 5+6. ^ and ` are no
  signs, since Unicode classes them with the accents.
- A symbol is only itself, so `"'"` doesn't name ’, and `"..."` doesn't name …. It can't be a part of
  what's printed as one character, and characters that print nothing are ignored.
- An insertion goes strictly inside, never at an end. If several points yield the answer, the one with
  the fewest crossings is drawn.
- A deletion, a kept part or a hidden word has to keep a letter and delete a letter.
- A replace, a move or a subtract has to leave a letter of its word untouched. A replacement can be of
  any length, and at an end. A move has to pass a letter, so a run can't go to the end that it's at.
- The caption of a replace or a move names a part by its letters, as in "Move S in TALES to the start".
- `middle` with no count is one letter of an odd number, and two of an even number.
- For `initials` and `finals`, words are parted by spaces, dashes, ellipses and any of `/ , ; : ! ?`,
  but not by an apostrophe, a lone full stop or a comma between two digits.
- The letters that one word deletes from another have to be a run, and the threads of both end.
  Scattered ones take a `subtract`.
- A subtractive anagram of 25 letters of English takes a second or two at most.
- A step's number is over its indicator, unless it has to move aside for another's.
- An operation's operands are drawn in the clue's order, and crossings are counted in that order.
- The mismatch that's shown is the first in the reading that has the fewest wrong letters. A stated,
  hidden, deleted, replaced, moved or subtracted word that isn't there is refused first, wherever else
  the answer differs, and so is a move with nowhere to go.
- An anagram or a move that changes nothing is only refused if nothing else is wrong. The one that's
  named is the first that's written, in the readings that spell the answer with the fewest such steps.
- A refusal leaves the file named by `-o` as it was.
- `-o` keeps an explanation that isn't UTF-8 too, such as one in Latin-1, or in UTF-16 with a byte-order
  mark. It also keeps a file that it isn't allowed to read, and then exits with 3.
