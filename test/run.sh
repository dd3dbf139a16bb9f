#!/bin/sh
# Tests the exit codes of the built program, $PROGRAM. It runs in an empty folder.
set -eu

# Runs a command, and checks its exit code and that it prints some text.
expect() {
  expected_code=$1
  expected_text=$2
  shift 2
  code=0
  "$@" > out 2>&1 || code=$?
  if [ "$code" != "$expected_code" ] || ! grep -qF -- "$expected_text" out; then
    echo "$*: expected exit code $expected_code and '$expected_text', but got $code: $(cat out)"
    exit 1
  fi
}

expect 0 'Total     11,200.00' "$PROGRAM" "$(dirname "$0")/../examples/small.json"

example="$(dirname "$0")/../examples/factory.json"
expect 0 'Every need is covered' "$PROGRAM" "$example"
expect 1 'Motor: the need is uncovered by 750 units' "$PROGRAM" "$example" --steps 0
expect 2 'no such file or folder' "$PROGRAM" missing
expect 3 'the output is incomplete' sh -c '"$0" "$1" --steps 1000 > /dev/full' "$PROGRAM" "$example"
expect 3 'the output is incomplete' sh -c '"$0" "$1" --csv --steps 1000 > /dev/full' "$PROGRAM" "$example"
expect 3 'supplier,kind' sh -c '"$0" "$1" --csv --steps 0 2> /dev/full' "$PROGRAM" "$example"
expect 0 usage "$PROGRAM" --help
