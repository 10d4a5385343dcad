#!/bin/sh
# Tests the output and exit codes of the built program, $PROGRAM. It runs in an empty folder.
set -e

# Runs a command, saves what it prints in the files out and err, and checks its exit code.
expect_exit() {
  expected_code=$1
  shift
  code=0
  "$@" > out 2> err || code=$?
  if [ "$code" != "$expected_code" ]; then
    echo "$*: expected exit code $expected_code, but got $code: $(cat err)"
    exit 1
  fi
}

expect_text() {
  grep -qF -- "$2" "$1" || { echo "expected '$2' in $1, but got: $(cat "$1")"; exit 1; }
}

printf '== 1\n@start\n-> 2\n== 2\n@ending\n' > sound
expect_exit 0 "$PROGRAM" check sound
expect_text out 'No mistakes found.'

printf '== 1\n@start\n-> 1\n' > endless
expect_exit 1 "$PROGRAM" check - < endless
expect_text out 'Loop of 1'

# A near mark is found at the end of a line of 20 MB, which is full of signs, spaces and digits.
for mark in '' '== 3 ' '-> 2 '; do
  for sign in '→' '->'; do
    { cat sound; printf %s "$mark"; yes '>=  7   ' | head -n 2500000 | tr -d '\n'; } > long
    printf '%s 9\n' "$sign" >> long
    expect_exit 2 "$PROGRAM" check long
    expect_text err 'long:6: this looks like a choice or a passage'
  done
done

# Checks the message for a line that's $1, then $2 2,500,000 times, and then $3.
expect_long_fault() {
  { cat sound; printf %s "$1"; yes "$2" | head -n 2500000 | tr -d '\n'; echo "$3"; } > long
  expect_exit 2 "$PROGRAM" check long
  expect_text err "long:6: $4"
}

expect_long_fault '-> 2 ' '@endin  ' '@ending' '@ending has to be alone on its line'
expect_long_fault '== ' '99999999' ' Far' 'this number is too large'
expect_long_fault '->' "$(printf '      \302\240')" '2 Go' "there's an unusual space"

expect_exit 2 "$PROGRAM" check missing
expect_text err 'no such file or folder'

if [ -w /dev/full ]; then
  expect_exit 3 sh -c '"$PROGRAM" check sound > /dev/full'
  expect_text err 'the report is incomplete'
  expect_exit 3 sh -c '"$PROGRAM" route sound > /dev/full'
  expect_text err 'the routes are incomplete'
  expect_exit 3 sh -c '"$PROGRAM" generate > /dev/full'
  expect_text err 'the book is incomplete'
fi

expect_exit 0 "$PROGRAM" --help
expect_text out usage
expect_text out 'route BOOK'
