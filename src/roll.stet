// The foreman's tally book: who crossed the scale in each session.
import csv
import ./tags { TagKey, key_of }

// A title's lines. `tags` has each one's tag, as the roll spells it, with no spaces at its ends.
pub type Crossings { pub readonly tags: List<Text> = [], counts: Map<TagKey, Int> = Map() }
  claim every key: TagKey {
    (@counts.get(key) else 0) == @tags.count(tag => tags.plain(tag) == key)
  }

// The titles are in the order that they first appear too.
pub data Roll { titles: Map<Text, Crossings> }

pub data BadLine { line: Int, why: Text }

pub const heading: List<Text> = ["session", "tag"]

const wrong_heading = "the heading has to be session,tag"

const leniency = csv.Leniency { quotes: :allow_bare, trim_around_quotes: true, allow_lone_cr: true }

fn Crossings.add(edit self, tag: Str) {
  @tags.push(tag)
  @counts.increment(key_of(tag))
}

// How many of the lines have a tag with this key, however they spell it.
pub fn Crossings.times(self, key: TagKey) -> Int {
  claim result == @tags.count(tag => tags.plain(tag) == key)

  @counts.get(key) else 0
}

// Each line is read by itself, so a fault in one can't be blamed on another.
pub fn Roll.read(file: [u8]) -> Roll {
  text = text_of(file)
  var titles = Map<Text, Crossings>(), has_heading = false
  for at, line in lines_of(text) {
    cells = cells_of(line) catch e { fail BadLine { line: at + 1, why: "{e.kind.message()}" } }
    if cells.is_empty() { continue }
    if not has_heading {
      if cells != heading { fail BadLine { line: at + 1, why: wrong_heading } }
      has_heading = true
    } else if is_crossing(cells) {
      // There may be more spaces after a leading apostrophe.
      titles.get_or_insert(cells[0].trim(), Crossings {}).add(cells[1].trim())
    } else {
      fail BadLine { line: at + 1, why: "expected a session's title and a tag" }
    }
  }

  if not has_heading { fail BadLine { line: 1, why: wrong_heading } }
  Roll { titles }
}

fn is_crossing(cells: [Text]) -> Bool { cells.size == 2 and not cells.has("") }

fn text_of(file: [u8]) -> Text {
  var text = "", line = 0
  for bytes in file.split('\n') {
    line += 1
    text.add(bytes.utf8() else fail BadLine { line, why: "it isn't UTF-8 text" })
    text.push('\n')
  }

  text
}

// A lone CR ends a line if the first line ends that way.
fn lines_of(text: Str) -> List<Str> {
  lines = text.lines()
  if lines.first()?.has('\r') != true { return lines }
  lines.flat_map(line => line.split('\r').list())
}

// A spreadsheet pads its rows with empty cells, even the empty rows, so those at the end of a line
// are dropped.
fn cells_of(line: Str) -> List<Text> {
  // After a first line that ends in LF, a lone CR is read as a space, and a byte-order mark as
  // text.
  rows = csv.rows(csv.repair("\n{line}", ',', leniency), ',')
  var cells = rows.flat_map(row => row.map(cell => "{cell.trim().trim_prefix("'")}"))
  while cells.last() == "" { _ = cells.pop() }
  cells
}
