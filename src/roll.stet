// The foreman's tally book: who crossed the scale in each session.
import csv
import ./tags { TagKey, key_of }

// A title's lines. `tags` has each one's tag, as the roll spells it, with no spaces at its ends.
pub type Crossings { pub readonly tags: List<Text> = [], counts: Map<TagKey, Int> = Map() }
  claim every key: TagKey {
    (@counts.get(key) else 0) == @tags.count(tag => tags.plain(tag) == key)
  }

// The titles are in the order that they first appear too.
pub data Roll { titles: Map<Text, Crossings> }

pub data BadLine { line: Int, why: Text }

pub const heading: List<Text> = ["session", "tag"]

const wrong_heading = "the heading has to be session,tag"

const leniency = csv.Leniency { quotes: :allow_bare, trim_around_quotes: true, allow_lone_cr: true }

fn Crossings.add(edit self, tag: Str) {
  @tags.push(tag)
  @counts.increment(key_of(tag))
}

// How many of the lines have a tag with this key, however they spell it.
pub fn Crossings.times(self, key: TagKey) -> Int {
  claim result == @tags.count(tag => tags.plain(tag) == key)

  @counts.get(key) else 0
}

// Each line is read by itself, so a fault in one can't be blamed on another.
pub fn Roll.read(file: [u8]) -> Roll {
  var titles = Map<Text, Crossings>(), has_heading = false
  for at, line in decode(lines_of(file)) {
    cells = cells_of(line) catch e { fail bad_csv(at, e) }
    if cells.is_empty() { continue }
    if not has_heading {
      if cells != heading { fail BadLine { line: at + 1, why: wrong_heading } }
      has_heading = true
    } else if is_crossing(cells) {
      // There may be more spaces after a leading apostrophe.
      titles.get_or_insert(cells[0].trim(), Crossings {}).add(cells[1].trim())
    } else {
      fail BadLine { line: at + 1, why: "expected a session's title and a tag" }
    }
  }

  if not has_heading { fail BadLine { line: 1, why: wrong_heading } }
  Roll { titles }
}

fn is_crossing(cells: [Text]) -> Bool { cells.size == 2 and not cells.has("") }

fn bad_csv(at: Size, problem: csv.ParseError) -> BadLine {
  BadLine { line: at + 1, why: "{problem.kind.message()}" }
}

// A line ends in LF, CR LF or a lone CR. But unless the first line ends in a lone CR, one may just
// be a stray.
fn lines_of(file: [u8]) -> List<[u8]> {
  stretches = (file.strip_prefix("\u{feff}") else file).split('\n')
    .map(stretch => stretch.strip_suffix("\r") else stretch)
  if stretches[0].has('\r') {
    return stretches.flat_map(stretch => stretch.split('\r').list())
  }

  var lines = List<[u8]>()
  for stretch in stretches {
    line = stretch.trim_chars("\r")
    if line.has('\r') and not is_one_line(line) {
      lines.append(line.split('\r').list())
    } else {
      lines.push(line)
    }
  }

  lines
}

// With its CRs as spaces, it's empty or has a title and a tag.
fn is_one_line(stretch: [u8]) -> Bool {
  cells = cells_of(stretch.utf8_lossy()) catch _ { return false }
  cells.is_empty() or is_crossing(cells)
}

// A line that isn't UTF-8 is refused before any other, except one above it with an open quote.
fn decode(lines: [[u8]]) -> List<Str> {
  var decoded = List<Str>()
  for bytes in lines { decoded.push(bytes.utf8() else break) }
  if decoded.size == lines.size { return decoded }

  for at, line in decoded {
    _ = cells_of(line) catch e {
      if e.kind is :unclosed_quote { fail bad_csv(at, e) }
    }
  }

  fail BadLine { line: decoded.size + 1, why: "it isn't UTF-8 text" }
}

// A spreadsheet pads its rows with empty cells, even the empty rows, so those at the end of a line
// are dropped.
fn cells_of(line: Str) -> List<Text> {
  // After a first line that ends in LF, a lone CR is read as a space, and a byte-order mark as
  // text.
  row = csv.rows(csv.repair("\n{line}", ',', leniency), ',').pop() else return []

  // A CR that's left was inside quotes, where it's never a stray.
  if row.any(cell => cell.has('\r')) { fail csv.ParseError { line: 1, kind: :unclosed_quote } }
  var cells = row.map(cell => "{cell.trim().trim_prefix("'")}")
  while cells.last() == "" { _ = cells.pop() }
  cells
}
