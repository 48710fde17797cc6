# Compares an export with its sample's key, and prints the weighings that it lacks.
# Run it with -F, on the key, report.txt, and then the export's CSV files.

function reject(why) {
  print FILENAME ":" FNR ": " why ": " $0 > "/dev/stderr"
  failed = 1
  exit 1
}

# The cells from this one on, without the empty ones that pad a line.
function cells_from(first,    at, row) {
  row = $first
  for (at = first + 1; at <= NF && $at != ""; at++) row = row "," $at
  return row
}

# A session or a fragment has one title's weighings, in the key's order, and no other has them.
function give(source, row) {
  if (!(row in title_of)) reject("this was never weighed")
  if (row in is_given) reject("this was given already")
  if (!(source in title)) title[source] = title_of[row]
  if (title[source] != title_of[row]) reject("this was weighed in " title_of[row])
  if (place[row] < last_place[source]) reject("this is out of order")
  is_given[row] = 1
  last_place[source] = place[row]
}

{ sub(/\r$/, "") }

# A reason may have a comma, which would split it in two.
{ sub(/"[^"]*,[^"]*"/, "reason") }

FILENAME == ARGV[1] {
  row = cells_from(2)
  title_of[row] = $1
  place[row] = FNR
  start = ""
  for (at = 2; at < NF; at++) {
    start = start (at > 2 ? "," : "") $at
    is_start[start] = is_start[$1 "," start] = 1
  }
  next
}

FILENAME == ARGV[2] {
  if ($0 ~ /^[0-9]+\. .*: [0-9]+ weighing/) {
    source = "session " ($0 + 0)
    title[source] = $0
    sub(/^[0-9]+\. /, "", title[source])
    reported[source] = substr(title[source], index(title[source], ": ") + 2) + 0
    sub(/: .*/, "", title[source])
  } else if (sub(/^   fields: /, "")) {
    gsub(/, /, ",")
    fields[source] = $0
  }
  next
}

FILENAME ~ /\/session-/ {
  if (FNR > 1) {
    give(source, $0)
    saved[source]++
    next
  }

  name = FILENAME
  sub(/.*\/session-/, "", name)
  source = "session " (name + 0)
  words = tolower(title[source])
  gsub(/ /, "-", words)
  if (name != sprintf("%02d-%s.csv", name + 0, words)) reject("the file isn't named for its title")
  if ($0 != fields[source]) reject("these aren't the report's fields")
  next
}

FNR == 1 { next }

FILENAME ~ /\/erased\.csv$/ {
  if (cells_from(6) in title_of) reject("this wasn't erased")
  next
}

$4 == "record" { give($1, cells_from(6)); next }
$4 == "first half" && $6 != "" {
  if (!((($1 in title) ? title[$1] "," : "") cells_from(6) in is_start)) reject("no weighing began so")
  next
}

cells_from(6) != "" { reject("nothing can be read from this") }

END {
  if (failed) exit 1
  for (source in reported) {
    if (saved[source] + 0 != reported[source]) reject(source " doesn't have the report's count")
  }

  for (row in title_of) if (!(row in is_given)) print title_of[row] "," row
}
