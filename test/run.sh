#!/bin/sh
# Tests the output and exit codes of the built program, $PROGRAM. It runs in an empty folder.
set -eu

# Runs a command, saves what it prints in the files out and err, and checks its exit code.
expect_exit() {
  expected_code=$1
  shift
  code=0
  "$@" > out 2> err || code=$?
  if [ "$code" != "$expected_code" ]; then
    echo "$*: expected exit code $expected_code, but got $code: $(cat err)"
    exit 1
  fi
}

expect_text() {
  grep -qF -- "$2" "$1" || { echo "expected '$2' in $1, but got: $(cat "$1")"; exit 1; }
}

cp "$(dirname "$0")"/../example/* .

expect_exit 0 "$PROGRAM" draft-1.txt draft-2.txt comments.csv --out first
for row in 1,1,kept 2.1,4.1,moved 2.3,4.2,merged 3,2.2,ambiguous 4,3.1,split 5,,vanished; do
  expect_text first/clauses.csv "$row"
done

expect_exit 2 "$PROGRAM" missing draft-2.txt comments.csv --out unused
expect_text err 'no such file or folder'

expect_exit 3 "$PROGRAM" draft-1.txt draft-2.txt comments.csv --out first
expect_text err 'already exists'

expect_exit 0 "$PROGRAM" --help
expect_text out usage
