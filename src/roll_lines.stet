// Takes a roll's file apart: where each line ends, and what its cells are.
//
// The csv library reads whole files, so it has its own rules for CRs and byte-order marks, and lets
// a quote run on to later lines. A roll's lines each stand alone, so their cells are split here.

// What can be wrong with a line. roll.stet decides which line is blamed.
pub table Fault    | message: Str {
  not_utf8         | "it isn't UTF-8 text"
  open_quote       | "a quote isn't closed"
  text_after_quote | "there's text after a cell's closing quote"
  wrong_heading    | "the heading has to be session,tag"
  not_a_crossing   | "expected a session's title and a tag"
}

// These may stand on either side of a quoted cell.
const gaps = ascii_set(" \t\r")

// A line ends in LF, CR LF or a lone CR. But unless the first line ends in a lone CR, one may just
// be a stray, which stays in its line.
pub fn lines_of(file: [u8]) -> List<[u8]> {
  stretches = (file.strip_prefix("\u{feff}") else file).split('\n')
    .map(stretch => stretch.strip_suffix("\r") else stretch)
  if stretches[0].has('\r') {
    return stretches.flat_map(stretch => stretch.split('\r').list())
  }

  var lines = List<[u8]>()
  for stretch in stretches {
    line = stretch.trim_chars("\r")
    if line.has('\r') and not is_one_line(line) {
      lines.append(line.split('\r').list())
    } else {
      lines.push(line)
    }
  }

  lines
}

// With its CRs as strays, it's empty or has a title and a tag.
fn is_one_line(stretch: [u8]) -> Bool {
  cells = cells_of(stretch.utf8_lossy()) catch _ { return false }
  cells.is_empty() or is_crossing(cells)
}

pub fn is_crossing(cells: [Text]) -> Bool { cells.size == 2 and not cells.has("") }

// Each cell loses its surrounding spaces and one leading apostrophe. A spreadsheet pads its rows
// with empty cells, even the empty rows, so those at the end of a line are dropped.
pub fn cells_of(line: Str) -> List<Text> {
  var cells = List<Text>(), rest: Str? = line
  while rest is some(text) {
    (cell, after) = cut_cell(text)
    cells.push(cell.trim().trim_prefix("'"))
    rest = after
  }

  while cells.last() == "" { _ = cells.pop() }
  cells
}

// Returns the first cell, and what follows its comma if it has one. A quote is only special at the
// start of a cell.
fn cut_cell(text: Str) -> (Text, Str?) {
  quoted = text[text.skip(0, gaps)..].strip_prefix("\"") else {
    (cell, rest) = text.cut(',')
    return (strays_as_spaces(cell), rest)
  }

  end = find_closing_quote(quoted) else fail Fault.open_quote
  (gap, rest) = quoted[end + 1..].cut(',')
  if not gap.trim_chars(gaps).is_empty() { fail Fault.text_after_quote }
  (quoted[..end].replace(`""`, `"`), rest)
}

// A run of stray CRs is read as one space.
fn strays_as_spaces(cell: Str) -> Text {
  if not cell.has('\r') { return cell }
  cell.split('\r').filter(piece => not piece.is_empty()).join(" ")
}

// Two quotes together stand for one. A CR inside quotes is never a stray, so it ends the search.
fn find_closing_quote(quoted: Str) -> Size? {
  var at = 0
  while quoted.get(at) is some(byte) and byte != '\r' {
    if byte == '"' and quoted.get(at + 1) != '"' { return at }
    at += if byte == '"' { 2 } else { 1 }
  }

  none
}
