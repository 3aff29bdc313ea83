#!/bin/sh
# Tests the output and exit codes of the built program, $PROGRAM. It runs in an empty folder.
set -eu

# Runs a command, saves what it prints in the files out and err, and checks its exit code.
expect_exit() {
  expected_code=$1
  shift
  code=0
  "$@" > out 2> err || code=$?
  if [ "$code" != "$expected_code" ]; then
    echo "$*: expected exit code $expected_code, but got $code: $(cat err)"
    exit 1
  fi
}

expect_text() {
  grep -qF -- "$2" "$1" || { echo "expected '$2' in $1, but got: $(cat "$1")"; exit 1; }
}

expect_exit 2 "$PROGRAM" missing out.svg
expect_text err 'no such file or folder'

expect_exit 0 "$PROGRAM" --help
expect_text out usage

linden_court=$(dirname "$0")/../examples/linden-court.json
expect_exit 0 "$PROGRAM" "$linden_court" out.svg --round
expect_text out 'Slowest room once balanced: Flat 0D, 76 min.'
tail -n 1 out | grep -qE '^ +22 .* Flat 0D, 76 min +yes$'

# A link is judged by the file that it leads to, and a device or a pipe isn't read.
echo 'Bleed Flat 3A' > notes
ln -s notes link.svg
expect_exit 2 "$PROGRAM" "$linden_court" link.svg
expect_text err link.svg
expect_text notes 'Bleed Flat 3A'
expect_exit 0 "$PROGRAM" "$linden_court" /dev/null
mkfifo pipe
expect_exit 2 "$PROGRAM" "$linden_court" pipe

# Takes a limit, how many visits it should recommend, and their slowest room.
expect_visits() {
  expect_exit 0 "$PROGRAM" "$linden_court" out.svg --visits "$1"
  expect_text out "Slowest room once balanced: $3."
  expect_text out "That's $2 of 22 visits. Slowest room after all 22: Flat 0D, 76 min."
  expect_text out.svg ">After tightening $2 valves<"
}

expect_visits 5 5 'Flat 5A, 168 min'
expect_visits 17 15 'Flat 2B, 83 min'
expect_visits 21 21 'Flat 3B, 81 min'
