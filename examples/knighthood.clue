# NIGHT is what's heard, and only KNIGHT has threads.
clue: Gloom, we hear, on criminal gets a title (10)
answer: KNIGHTHOOD
definition: "a title"
wordplay: homophone "Gloom" NIGHT "we hear" KNIGHT + synonym "criminal" HOOD
