#!/bin/sh
# Tests the output and exit codes of the built program, $PROGRAM. It runs in an empty folder.
set -eu

# Runs a command, saves what it prints in the files out and err, and checks its exit code.
expect_exit() {
  expected_code=$1
  shift
  code=0
  "$@" > out 2> err || code=$?
  if [ "$code" != "$expected_code" ]; then
    echo "$*: expected exit code $expected_code, but got $code: $(cat err)"
    exit 1
  fi
}

expect_text() {
  grep -qF -- "$2" "$1" || { echo "expected '$2' in $1, but got: $(cat "$1")"; exit 1; }
}

cat > right.clue <<'CLUE'
clue: Tense, having sent back puddings (8)
answer: STRESSED
wordplay: reverse "sent back" (synonym "puddings" DESSERTS)
CLUE
sed s/DESSERTS/DESERTS/ right.clue > wrong.clue

expect_exit 0 "$PROGRAM" right.clue -o saved.svg
expect_exit 0 "$PROGRAM" < right.clue
expect_text out 'Reverse DESSERTS'
cmp out saved.svg

expect_exit 1 "$PROGRAM" wrong.clue -o refused.svg
expect_text err 'wrong.clue:3:32: letter 6 of STRESSED is S, but the wordplay gives E'
test ! -e refused.svg

expect_exit 2 "$PROGRAM" missing
expect_text err 'no such file or folder'

expect_exit 0 "$PROGRAM" --help
expect_text out usage

cp right.clue only_copy.clue
expect_exit 2 "$PROGRAM" -o only_copy.clue < only_copy.clue
cmp right.clue only_copy.clue
