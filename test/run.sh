#!/bin/sh
# Tests the output and exit codes of the built program, $PROGRAM. It runs in an empty folder.
set -e
set -u

# Runs a command, saves what it prints in the files out and err, and checks its exit code.
expect_exit() {
  expected_code=$1
  shift
  code=0
  "$@" > out 2> err || code=$?
  if [ "$code" != "$expected_code" ]; then
    echo "$*: expected exit code $expected_code, but got $code: $(cat err)"
    exit 1
  fi
}

expect_text() {
  grep -qF -- "$2" "$1" || { echo "expected '$2' in $1, but got: $(cat "$1")"; exit 1; }
}

printf 'The cat.\n' > book
printf '0 0.5 the\n0.5 1 cap\n' > heard
expect_exit 0 "$PROGRAM" book heard
expect_text out '{"text":"cat","offset":4,"start_ms":500,"end_ms":1000,"estimated":true}'

expect_exit 1 "$PROGRAM" book book
expect_text err 'line 1 of the transcript'

expect_exit 2 "$PROGRAM" missing heard
expect_text err 'no such file or folder'

# This book takes several chunks to read, and its report several blocks to write.
seq 30000 > long
expect_exit 0 "$PROGRAM" long heard
mkfifo pipe
cat long > pipe &
"$PROGRAM" pipe heard | cmp - out

if [ -c /dev/full ]; then
  expect_exit 3 sh -c '"$PROGRAM" long heard > /dev/full'
  expect_text err 'the output is incomplete'
fi

expect_exit 0 "$PROGRAM" --help
expect_text out usage
expect_text out '--min-highlight MS'
