# Where the R goes is left open.
clue: Class with Republican advancing, starting at (4)
answer: FROM
definition: "starting at"
wordplay: move "Republican" "advancing" (R in synonym "Class" FORM)
