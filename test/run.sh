#!/bin/sh
# Tests the output and exit codes of the built program, $PROGRAM. It runs in an empty folder.
set -eu

# Runs a command, saves what it prints in the files out and err, and checks its exit code.
expect_exit() {
  expected_code=$1
  shift
  code=0
  "$@" > out 2> err || code=$?
  if [ "$code" != "$expected_code" ]; then
    echo "$*: expected exit code $expected_code, but got $code: $(cat err)"
    exit 1
  fi
}

expect_text() {
  grep -qF -- "$2" "$1" || { echo "expected '$2' in $1, but got: $(cat "$1")"; exit 1; }
}

cat > right.clue <<'CLUE'
clue: Tense, having sent back puddings (8)
answer: STRESSED
wordplay: reverse "sent back" (synonym "puddings" DESSERTS)
CLUE
sed s/DESSERTS/DESERTS/ right.clue > wrong.clue

expect_exit 0 "$PROGRAM" right.clue -o saved.svg
expect_exit 0 "$PROGRAM" < right.clue
expect_text out 'Reverse DESSERTS'
cmp out saved.svg

expect_exit 1 "$PROGRAM" wrong.clue -o refused.svg
expect_text err 'wrong.clue:3:32: letter 6 of STRESSED is S, but the wordplay gives E'
test ! -e refused.svg

expect_exit 2 "$PROGRAM" missing
expect_text err 'no such file or folder'

ln -s loop loop
expect_exit 3 "$PROGRAM" right.clue -o loop

expect_exit 0 "$PROGRAM" --help
expect_text out usage

# However the explanation is read, and whatever -o calls it, it's never replaced. Another file of
# its size is, if it has no clue: label.
cp right.clue only.clue
ln -s only.clue soft.clue
ln only.clue hard.clue
for reading in \
  '"$PROGRAM" only.clue' \
  '"$PROGRAM" soft.clue' \
  '"$PROGRAM" < only.clue' \
  '"$PROGRAM" - < hard.clue' \
  '"$PROGRAM" <> only.clue' \
  'cat only.clue | "$PROGRAM"' \
  'cat only.clue | "$PROGRAM" /dev/stdin'
do
  for name in only.clue "$PWD/only.clue" soft.clue hard.clue; do
    expect_exit 2 sh -c "$reading -o '$name'"
    expect_text err 'would replace the explanation'
    cmp right.clue "$name"
  done

  tr c k < right.clue > other
  expect_exit 0 sh -c "$reading -o other"
  cmp saved.svg other
done

# Nor is another explanation, by any of its names.
sed s/Tense/Anxious/ right.clue > edited.clue
for name in only.clue soft.clue hard.clue; do
  expect_exit 2 "$PROGRAM" edited.clue -o "$name"
  expect_text err 'would replace'
  cmp right.clue "$name"
done

# A pipe or a standard stream is written, and a huge file is replaced without being read through.
mkfifo pipe
timeout 20 cat pipe > piped.svg &
expect_exit 0 timeout 20 "$PROGRAM" right.clue -o pipe
wait
cmp saved.svg piped.svg

for stream in '/dev/stdout >>' '/dev/stderr 2>>'; do
  echo earlier > log
  expect_exit 0 sh -c "\"\$PROGRAM\" right.clue -o $stream log"
  echo earlier | cat - saved.svg | cmp - log
done

truncate -s 100G huge
expect_exit 0 timeout 20 "$PROGRAM" right.clue -o huge
cmp saved.svg huge
