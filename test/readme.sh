#!/bin/sh
# Runs README.md's example in an empty folder, and checks that it prints what's shown there.
set -eu

mkdir bin
ln -s "$PROGRAM" bin/scale-rescue
PATH="$PWD/bin:$PATH"

awk '/^```/ { is_shown = ($0 == "```console"); next } is_shown' "$(dirname "$0")/../README.md" > shown
grep -q '^\$ scale-rescue export' shown

# The export's exit code is 1, since animals go back, and the CSV files' lines end in CR LF.
sed -n 's/^\$ //p' shown | while read -r command; do
  echo "\$ $command"
  sh -c "$command" 2>&1 || test $? -eq 1
done | tr -d '\r' > printed
diff shown printed
