# Compares an export's roll sheets with its sample's key. No two of a sample's animals share a tag.
# Run it with -F, on the roll, the key, and then reweigh.csv and the roll sheets.

function reject(why) {
  print FILENAME ":" FNR ": " why ": " $0 > "/dev/stderr"
  failed = 1
  exit 1
}

function answer(animal) {
  if (!(animal in is_listed)) reject("this animal isn't listed, or has been answered for")
  delete is_listed[animal]
}

{
  sub(/\r$/, "")
  row = substr($0, length($1) + 2)
}

FILENAME == ARGV[2] {
  title_of[row] = $1
  for (at = 2; at <= NF; at++) if (($1 "," $at) in is_listed) animal_of[row] = $1 "," $at
  next
}

FNR == 1 { next }

FILENAME == ARGV[1] {
  if (!($1 in number)) number[$1] = ++title_count
  is_listed[$0] = 1
  next
}

FILENAME ~ /\/reweigh\.csv$/ { answer($0); next }

{
  if (!(row in title_of)) reject("this was never weighed")
  words = tolower(title_of[row])
  gsub(/ /, "-", words)
  name = FILENAME
  sub(/.*\//, "", name)
  if (name != sprintf("roll-%02d-%s.csv", number[title_of[row]], words)) reject("this isn't its sheet")
  answer(animal_of[row])
}

END {
  if (failed) exit 1
  for (animal in is_listed) reject(animal " has no weighing, and isn't in reweigh.csv")
}
