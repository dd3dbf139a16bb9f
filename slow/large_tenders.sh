#!/bin/sh
# Runs the buyer's cases on three seeds, and planted tenders of up to 2,000 parts, with the default budget.
#
# Run it as `PROGRAM=tmp/main slow/large_tenders.sh`. It takes about five minutes.
set -eu

tests="$(dirname "$0")/../test"
"$tests/by_hand.py" --long
"$tests/planted.py" --long
