# Notes

## Open questions
- SPEC.md gives no notation for an explanation. This program has its own, which README.md describes.
- It doesn't say what to draw when several insertion points yield the answer. The one with the
  fewest crossings is drawn.

## Rules that must always hold
1. Every answer letter traces back to exactly one source letter, and no source letter is used twice.
2. No letter just vanishes: one that doesn't reach the answer ends visibly, at the step that deletes it.
3. An explanation that doesn't spell the answer gets no picture, and I'm shown where it goes wrong.
4. An explanation that can spell the answer is drawn, and an insertion point that I left open is
   only put where it yields the answer.
5. Threads cross as little as possible, however the repeated letters of an anagram could be matched.
6. Each step does to its letters just what its caption says, and is tied to words that are really in
   the clue.
