#!/bin/sh
# Tests the output and exit codes of the built program, $PROGRAM. It runs in an empty folder.
set -eu

# Runs a command, saves what it prints in the files out and err, and checks its exit code.
expect_exit() {
  expected_code=$1
  shift
  code=0
  "$@" > out 2> err || code=$?
  if [ "$code" != "$expected_code" ]; then
    echo "$*: expected exit code $expected_code, but got $code: $(cat err)"
    exit 1
  fi
}

expect_text() {
  grep -qF -- "$2" "$1" || { echo "expected '$2' in $1, but got: $(cat "$1")"; exit 1; }
}

printf 'route,cost,causes\nR1,1.00,Snow;Late;Blocked\n' > in.csv
expect_exit 0 "$PROGRAM" in.csv
expect_text out '$0.34'

expect_exit 2 "$PROGRAM" missing
expect_text err 'no such file or folder'

ln -s loop loop
for unwritable in loop . in.csv/chart.svg nowhere/chart.svg "$(printf '%0300d' 0)"; do
  expect_exit 3 "$PROGRAM" in.csv -o "$unwritable"
  expect_text err "couldn't write the output"
done

expect_exit 0 "$PROGRAM" --help
expect_text out usage

cp in.csv kept.csv
expect_exit 2 "$PROGRAM" - -o in.csv < in.csv
cmp in.csv kept.csv
