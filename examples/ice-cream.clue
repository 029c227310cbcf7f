# Deletions by position, an anagram and a join.
clue: Pleasant, skipping starter, race off with first of mint dessert (3,5)
answer: ICE CREAM
definition: "dessert"
wordplay:
  delete "skipping starter" (first of synonym "Pleasant" NICE)
  + anagram "off" ("race")
  + keep "first of" (first of "mint")
