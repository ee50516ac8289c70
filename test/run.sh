#!/bin/sh
# Tests the output and exit codes of the built program, $PROGRAM. It runs in an empty folder.
set -eu

# Runs a command, saves what it prints in the files out and err, and checks its exit code.
expect_exit() {
  expected_code=$1
  shift
  code=0
  "$@" > out 2> err || code=$?
  if [ "$code" != "$expected_code" ]; then
    echo "$*: expected exit code $expected_code, but got $code: $(cat err)"
    exit 1
  fi
}

expect_text() {
  grep -qF -- "$2" "$1" || { echo "expected '$2' in $1, but got: $(cat "$1")"; exit 1; }
}

cp "$(dirname "$0")"/../example/* .

expect_exit 1 "$PROGRAM" draft-1.txt draft-2.txt comments.csv --out first
expect_text out '1 comment is orphaned until you choose.'
expect_text first/choices.csv 'US-1,3,"2.2, 3.2",'
for row in 1,1,kept 2.1,4.1,moved 2.3,4.2,merged 3,2.2,ambiguous 4,3.1,split 5,,vanished; do
  expect_text first/clauses.csv "$row"
done
expect_text out '6 comments: 4 relocated, 2 orphaned'
expect_text first/warnings.txt 'Changed: shall -> may (old 4, new 2.1)'

printf 'id,choice\nUS-1,3.2\n' > answers.csv
expect_exit 0 "$PROGRAM" draft-1.txt draft-2.txt comments.csv --choices answers.csv --out second
expect_text out '6 comments: 5 relocated, 1 orphaned'
for row in DE-1,Weber,4.1 DE-2,Weber,4.2 JP-1,Sato,2.1 JP-2,Sato,3.1 US-1,Ortiz,3.2; do
  expect_text second/relocated.csv "$row"
done

expect_exit 2 "$PROGRAM" missing draft-2.txt comments.csv --out unused
expect_text err 'no such file or folder'

expect_exit 3 "$PROGRAM" draft-1.txt draft-2.txt comments.csv --out first
expect_text err 'already exists'

expect_exit 0 "$PROGRAM" --help
expect_text out usage
