#!/bin/sh
# Tries the built program, $PROGRAM, in an empty folder.
set -eu

# Runs the program, saves what it prints in the file out, and checks its exit code.
expect_exit() {
  expected=$1
  shift
  code=0
  "$PROGRAM" "$@" > out || code=$?
  if [ "$code" != "$expected" ]; then
    echo "$*: expected exit code $expected, but got $code"
    exit 1
  fi
}

# Makes a sample with these options, and exports it to the folder $1. Fails unless the export agrees
# with the key, and lists the weighings that it lacks in the file missing. Every sample has a session
# that was never closed, so the export exits with 1.
rescue() {
  name=$1
  shift
  expect_exit 0 sample -o "$name.dump" --key "$name.key" --roll "$name.roll" "$@"
  cp "$name.dump" original
  expect_exit 1 export "$name.dump" -o "$name"
  cmp original "$name.dump"
  cmp out "$name/report.txt"
  cut -d, -f2- "$name.key" | sort > weighed
  for sheet in "$name"/session-*.csv; do tail -n +2 "$sheet"; done | sort > recovered
  test -s recovered
  test -z "$(comm -13 weighed recovered)"
  awk -F, -f "$(dirname "$0")/compare.awk" "$name.key" "$name/report.txt" "$name"/*.csv > missing
}

# Exports the sample $1 again with its true roll. Fails unless the other sheets are the same, and
# each animal either has its own weighing once, in its session's sheet, or is in reweigh.csv.
call_roll() {
  expect_exit "$2" export "$1.dump" -o "$1.called" --roll "$1.roll"
  cmp out "$1.called/report.txt"
  diff -r -x 'roll-*' -x reweigh.csv -x report.txt "$1" "$1.called"
  awk -F, -f "$(dirname "$0")/compare_roll.awk" "$1.roll" "$1.key" "$1.called"/r*.csv
}

rescue week
call_roll week 1
test "$(wc -l < week.called/reweigh.csv)" -eq 36

# The same roll in small letters and with more zeros only changes how reweigh.csv spells them.
retype() { sed 's/,T\([0-9]*\)-/,t0\1-00/' "$1"; }
retype week.roll > retyped.roll
expect_exit 1 export week.dump -o retyped --roll retyped.roll
diff -r -x reweigh.csv -x report.txt week.called retyped
retype week.called/reweigh.csv | cmp - retyped/reweigh.csv
grep -q ',t00-0028' retyped/reweigh.csv

# With no damage, only the page that the power failure caught is missing.
rescue healthy --damage 0 --crossings 0
test "$(grep -c ', complete$' out)" -eq 6
test "$(comm -23 weighed recovered | grep -vc '^T6-')" -eq 0
unwritten=$(wc -l < missing)

# At each crossing, two records are cut in half. The rest of those sessions is in fragments.csv.
rescue crossed --damage 0 --crossings 2
test "$(grep -c ',second half,' crossed/fragments.csv)" -eq 4
test "$(wc -l < missing)" -eq "$((unwritten + 4))"

# A memory that's nearly full, and one with a session on every page.
rescue full --sessions 30 --head 180 --crossings 100
call_roll full 1
rescue long --sessions 1 --head 6000 --damage 0
call_roll long 1
expect_exit 0 sample -o many.dump --key many.key --roll many.roll --sessions 1024 --head 1 --damage 0
expect_exit 0 export many.dump -o many
test "$(ls many | wc -l)" -eq 1027
call_roll many 0

# A nearly full memory that lost its first page, so that all the others are out of place.
rescue short --sessions 30 --head 180 --drop-page 0
test "$(cat short/report.txt short/*.csv | grep -c ' > ')" -eq 0
call_roll short 1

expect_exit 2 export week.dump -o week
expect_exit 2 scan /dev/null

# A link can give the key the dump's own path.
ln -s . here
expect_exit 2 sample -o same --key here/same
test ! -e same

# Or the roll the key's.
expect_exit 2 sample -o dump --key same --roll here/same
test ! -e dump

# A roll's title may be too long for a file's name.
printf 'session,tag\n%0300d,A1\n' 7 > long-title.roll
expect_exit 1 export week.dump -o long-title --roll long-title.roll
