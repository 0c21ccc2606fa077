#!/bin/sh
# Tests the output and exit codes of the built program, $PROGRAM. It runs in an empty folder.
set -eu

# Runs a command, saves what it prints in the files out and err, and checks its exit code.
expect_exit() {
  expected_code=$1
  shift
  code=0
  "$@" > out 2> err || code=$?
  if [ "$code" != "$expected_code" ]; then
    echo "$*: expected exit code $expected_code, but got $code: $(cat err)"
    exit 1
  fi
}

expect_text() {
  grep -qF -- "$2" "$1" || { echo "expected '$2' in $1, but got: $(cat "$1")"; exit 1; }
}

# Writes a board whose outline is $1 out from the stringer at its middle.
write_board() {
  printf '%s\n' outline 0,5 "36,$1" 72,5 bottom 0,0 72,0 'section 36' 0,0 4,1 0,2 > board
}

write_board 9
expect_exit 0 "$PROGRAM" board
expect_text out 'No bumps'

write_board '4 7/8'
expect_exit 1 "$PROGRAM" board
expect_text out '36" from the tail: reversal in the outline between 0" and 72", 1/8" deep'

# A report that's lost isn't mistaken for a verdict.
expect_exit 3 sh -c '"$PROGRAM" board > /dev/full'
expect_text err 'the report is incomplete'

expect_exit 2 "$PROGRAM" missing
expect_text err 'no such file or folder'

expect_exit 0 "$PROGRAM" --help
expect_text out usage
