# A hidden word, reversed.
clue: Fit for a king, some village roads going west (5)
answer: REGAL
definition: "Fit for a king"
wordplay: reverse "going west" (hidden "some" (LAGER in "village roads"))
