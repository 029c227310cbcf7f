# An anagram with two Os and two Rs to match.
clue: Moon starer, perhaps? (10)
answer: ASTRONOMER
definition: "Moon starer, perhaps"
wordplay: anagram "perhaps" ("Moon starer")
