# A subtractive anagram. The copies that are taken out leave the fewest crossings.
clue: These ten sisters entertain wildly, without the eastern stein, for hobbies (9)
answer: INTERESTS
definition: "hobbies"
wordplay:
  anagram "wildly" (
    subtract "without" ("the eastern stein" from "These ten sisters entertain"))
