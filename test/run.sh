#!/bin/sh
# Tests the output and exit codes of the built program, $PROGRAM. It runs in an empty folder.
set -eu

# Runs a command, saves what it prints in the files out and err, and checks its exit code.
expect_exit() {
  expected_code=$1
  shift
  code=0
  "$@" > out 2> err || code=$?
  if [ "$code" != "$expected_code" ]; then
    echo "$*: expected exit code $expected_code, but got $code: $(cat err)"
    exit 1
  fi
}

expect_text() {
  grep -qF -- "$2" "$1" || { echo "expected '$2' in $1, but got: $(cat "$1")"; exit 1; }
}

printf 'spacing 1\ndancer Ana\nat 4 0 0\nat 5 6 0\ndancer Ben\nat 4 3 1\n' > clear
expect_exit 0 "$PROGRAM" clear
expect_text out 'No pair comes closer than 1.'

sed 's/at 4 3 1/at 4 3 0.5/' clear > close
expect_exit 1 "$PROGRAM" close
expect_text out 'closest on count 4.5, 0.5 apart: Ana at (3, 0), Ben at (3, 0.5)'

# A report that couldn't be written mustn't pass for a clear one.
if [ -w /dev/full ]; then
  expect_exit 3 sh -c '"$PROGRAM" clear > /dev/full'
  expect_text err 'the report is incomplete'
fi

expect_exit 2 "$PROGRAM" missing
expect_text err 'no such file or folder'

expect_exit 0 "$PROGRAM" --help
expect_text out usage
expect_text out '--from COUNT'
expect_text out '--to COUNT'
