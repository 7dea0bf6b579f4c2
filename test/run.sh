#!/bin/sh
# Tests the output and exit codes of the built program, $PROGRAM. It runs in an empty folder.
set -eu

# Runs a command, saves what it prints in the files out and err, and checks its exit code.
expect_exit() {
  expected_code=$1
  shift
  code=0
  "$@" > out 2> err || code=$?
  if [ "$code" != "$expected_code" ]; then
    echo "$*: expected exit code $expected_code, but got $code: $(cat err)"
    exit 1
  fi
}

expect_text() {
  grep -qF -- "$2" "$1" || { echo "expected '$2' in $1, but got: $(cat "$1")"; exit 1; }
}

message() {
  printf 'From a@x Thu Jan  7 08:00:00 2027\nMessage-ID: <%s>\nX-Spam-Score: %s\n\nbody\n\n' "$1" "$2"
}

message a 7 > junk
message b 7 > inbox
expect_exit 0 "$PROGRAM" --spam junk --wanted inbox
expect_text out 0.5000

expect_exit 1 "$PROGRAM" --spam junk --wanted junk
expect_text err 'no message could be used'

expect_exit 2 "$PROGRAM" --spam junk --wanted missing
expect_text err 'no such file or folder'

if [ -w /dev/full ]; then
  expect_exit 3 sh -c '"$PROGRAM" --spam junk --wanted inbox > /dev/full'
  expect_text err 'the output is incomplete'
fi

expect_exit 0 "$PROGRAM" --help
expect_text out usage
