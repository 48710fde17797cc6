#!/bin/sh
# Tries the built program, $PROGRAM, in an empty folder.
set -eu

"$PROGRAM" sample -o week.dump --key key.csv
test "$(wc -c < week.dump)" -eq 131072
test "$(wc -l < key.csv)" -eq 420
