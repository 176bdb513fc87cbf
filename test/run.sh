#!/bin/sh
# Tests the output and exit codes of the built program, $PROGRAM. It runs in an empty folder.
set -eu

# Runs a command, saves what it prints in the files out and err, and checks its exit code.
expect_exit() {
  expected_code=$1
  shift
  code=0
  "$@" > out 2> err || code=$?
  if [ "$code" != "$expected_code" ]; then
    echo "$*: expected exit code $expected_code, but got $code: $(cat err)"
    exit 1
  fi
}

expect_text() {
  grep -qF -- "$2" "$1" || { echo "expected '$2' in $1, but got: $(cat "$1")"; exit 1; }
}

expect_exit 3 "$PROGRAM" list A
expect_text err "there's no register"
test ! -e register

expect_exit 0 "$PROGRAM" add A 60000
expect_exit 0 "$PROGRAM" tare A 2026-03-01 20000
expect_exit 0 "$PROGRAM" weigh A 2026-03-10 80200
expect_exit 0 "$PROGRAM" list A
expect_text out '60200  OVERLOAD by 200 kg'

expect_exit 1 "$PROGRAM" list B
expect_exit 2 "$PROGRAM" weigh A 2026-03-10 heavy
expect_exit 0 "$PROGRAM" --help
expect_text out usage

# An entry is still recorded if its confirmation can't be printed, and the message says so.
expect_exit 5 sh -c '"$PROGRAM" weigh A 2026-03-11 70000 > /dev/full'
expect_text err 'the command was carried out'
expect_exit 0 "$PROGRAM" list A
expect_text out 2026-03-11
