import csv

// What the csv library makes of the line. It stands second in a file, where a lone CR is a space
// and a byte-order mark is text.
fn model_cells(line: Str) -> List<Text> {
  leniency = csv.Leniency { quotes: :allow_bare, trim_around_quotes: true, allow_lone_cr: true }
  rows = csv.rows(csv.repair("session,tag\n{line}", ',', leniency), ',') catch e {
    fail if e.kind is :unclosed_quote { Fault.open_quote } else { Fault.text_after_quote }
  }

  row = rows.get(1) else return []
  if row.any(cell => cell.has('\r')) { fail Fault.open_quote }
  var cells = row.map(cell => "{cell.trim().trim_prefix("'")}")
  while cells.last() == "" { _ = cells.pop() }
  cells
}

// A line with a CR and a fault is split before it's read, so which fault it has is never shown.
fn fault_shown(line: Str, fault: Fault) -> Text {
  if line.has('\r') { "a fault" } else { fault.message }
}

test "every short line has the cells that the csv library gives it" {
  set_time_limit(120s)
  var lines: List<Text> = [""]
  for _ in 0..6 {
    lines =
      lines.flat_map(line => "a,\"' \t\r\u{c}\u{feff}".char_list().map(last => "{line}{last}"))
    for line in lines {
      got = "{cells_of(line)}" catch fault { fault_shown(line, fault) }
      due = "{model_cells(line)}" catch fault { fault_shown(line, fault) }
      expect (line, got) == (line, due)
    }
  }
}
