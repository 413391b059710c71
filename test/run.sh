#!/bin/sh
# Tests the output and exit codes of the built program, $PROGRAM. It runs in an empty folder.
set -eu

# Runs a command, saves what it prints in the files out and err, and checks its exit code.
expect_exit() {
  expected_code=$1
  shift
  code=0
  "$@" > out 2> err || code=$?
  if [ "$code" != "$expected_code" ]; then
    echo "$*: expected exit code $expected_code, but got $code: $(cat err)"
    exit 1
  fi
}

expect_text() {
  grep -qF -- "$2" "$1" || { echo "expected '$2' in $1, but got: $(cat "$1")"; exit 1; }
}

printf 'id,school,joined,prior,outcome\na,Oak,yes,1,5\nb,Oak,no,1,3\n' > tiny.csv
expect_exit 1 "$PROGRAM" tiny.csv -n prior
expect_text out 'The effect estimate is withheld'

cp tiny.csv original.csv
expect_exit 2 "$PROGRAM" - -n prior --pairs tiny.csv < tiny.csv
expect_text err 'would overwrite the input'
cmp tiny.csv original.csv

expect_exit 1 "$PROGRAM" - -n prior --pairs pairs.csv < tiny.csv
expect_text pairs.csv 'Oak,a,0.5000,b,0.5000,paired'

# expect_exit sends the report to the file out.
expect_exit 2 "$PROGRAM" tiny.csv -n prior --pairs out
expect_text err --pairs
cmp out /dev/null

expect_exit 2 "$PROGRAM" missing -n prior
expect_text err 'no such file or folder'

expect_exit 0 "$PROGRAM" --help
expect_text out usage
expect_text out --aim
expect_text out --unmatched
