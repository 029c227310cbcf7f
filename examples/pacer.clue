# Only the second P of PAPER can give way.
clue: Daily with Conservative for parking is a horse (5)
answer: PACER
definition: "a horse"
wordplay:
  replace "for" (
    abbreviation "parking" P
    with abbreviation "Conservative" C
    in synonym "Daily" PAPER)
