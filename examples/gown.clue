# "Midnight" is split into an indicator and its letters.
clue: Have to follow midnight dress (4)
answer: GOWN
definition: "dress"
wordplay: join "to follow" (keep "mid-" (middle of "-night") + synonym "Have" OWN)
