# Notes

## Open questions
- Should a double quotation mark be tied, as for inches or ditto? `"` and `”` end a quote, and the
  notation is to stay, so they're the two symbols that can't be.
- Is (1'4) one length? It's one word, so here it's taken as (5) is, and D ETAT is drawn under it with
  a bar.

## Rules that must always hold
1. Every answer letter traces back to exactly one source letter, and no source letter is used twice.
2. No letter just vanishes: one that doesn't reach the answer ends visibly, at the step that deletes it.
3. An explanation that doesn't spell the answer gets no picture, and I'm shown where it goes wrong.
4. An explanation that can spell the answer is drawn, and an insertion point that I left open is
   only put where it yields the answer.
5. Threads cross as little as possible, however the repeated letters of an anagram could be matched.
6. Each step does to its letters just what its caption says, and is tied to words that are really in
   the clue.
7. Whatever is marked in the clue is really there, and no character of it belongs to two sources.
8. The squares never contradict the clue's enumeration.

## Other rules
- An explanation is written in the notation that README.md describes, and is never refused for its cost.
- Letters are compared without case or accents. Ø is O, and Æ, ß and ﬁ are two letters each, which a
  tie can't part. Й isn't И. Digits count as letters.
- Synonyms, abbreviations and homophones are taken on the author's word.
- A clue's enumeration has to add up to the answer's length. It's the numbers in round brackets at the
  very end, with any punctuation between them, and perhaps ", two words" or ", hyphenated" after.
  So [7], or brackets with more text after them, is just a part of the clue.
- In an enumeration, any mark but an apostrophe parts words, and so does a space, even beside an
  apostrophe. A length of 0 is no word.
- Words or symbols that are in the clue more than once have to be numbered. Indicators and definitions
  can share any of them, with each other or with a source, and a word needn't be tied at all.
- A tie ignores the spaces inside it, so `"into"` names "in to" too.
- A currency sign doesn't change where words are found, so `"£5"` is in "5 or £5" twice. It's marked
  across spaces, and across punctuation that both the quote and the clue have, as in `"$.50"`.
  Punctuation outside it, as in `"(£5)"`, is ignored. Two sources can't both quote the $ of 5$6.
- A symbol is only itself, so `"'"` doesn't name ’, and `"..."` doesn't name …. It can't be a part of
  what's printed as one character, and characters that print nothing are ignored.
- An insertion goes strictly inside, never at an end. If several points yield the answer, the one with
  the fewest crossings is drawn.
- A deletion, a kept part or a hidden word has to keep a letter and delete a letter.
- `middle` with no count is one letter of an odd number, and two of an even number.
- For `initials` and `finals`, words are parted by spaces, dashes, ellipses and any of `/ , ; : ! ?`,
  but not by an apostrophe, a lone full stop or a comma between two digits.
- The letters that one word deletes from another have to be a run, and the threads of both end.
  Scattered ones take a `delete` each, or an anagram that brings them together.
- A step's number is over its indicator, unless it has to move aside for another's.
- An operation's operands are drawn in the clue's order, and crossings are counted in that order.
- The mismatch that's shown is the first in the reading that has the fewest wrong letters. A stated,
  hidden or deleted word that isn't there is refused first, wherever else the answer differs.
- A refusal leaves the file named by `-o` as it was. `-o` can't name the explanation itself, or an
  exact copy of it.
