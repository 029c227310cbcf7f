# A double definition.
clue: Put up with an animal (4)
answer: BEAR
definition: "Put up with"
definition: "an animal"
wordplay: none
