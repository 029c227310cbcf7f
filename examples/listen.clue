# One letter cancels another, and what's left is rearranged.
clue: Pay attention: tonsil without oxygen and energy is inflamed (6)
answer: LISTEN
definition: "Pay attention"
wordplay:
  anagram "inflamed" (
    join "and" (
      delete "without" (abbreviation "oxygen" O from "tonsil")
      + abbreviation "energy" E))
