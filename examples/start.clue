# A synonym reversed inside an abbreviation. The insertion point is left open.
clue: Rodent turning up in street is a shock (5)
answer: START
definition: "a shock"
wordplay:
  insert "in" (
    reverse "turning up" (synonym "Rodent" RAT)
    into abbreviation "street" ST)
