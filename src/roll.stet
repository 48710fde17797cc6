// The foreman's tally book: who crossed the scale in each session.
import csv
import ./tags { TagKey, key_of }

// A title's lines. `tags` has each one's tag, as the roll spells it, with no spaces at its ends.
pub type Crossings { pub readonly tags: List<Text> = [], counts: Map<TagKey, Int> = Map() }
  claim every key: TagKey {
    (@counts.get(key) else 0) == @tags.count(tag => tags.plain(tag) == key)
  }

// The titles are in the order that they first appear too.
pub data Roll { titles: Map<Text, Crossings> }

pub data BadLine { line: Int, why: Text }

pub const heading: List<Text> = ["session", "tag"]

const leniency = csv.Leniency { quotes: :allow_bare, trim_around_quotes: true, allow_lone_cr: true }

fn Crossings.add(edit self, tag: Str) {
  @tags.push(tag)
  @counts.increment(key_of(tag))
}

// How many of the lines have a tag with this key, however they spell it.
pub fn Crossings.times(self, key: TagKey) -> Int {
  claim result == @tags.count(tag => tags.plain(tag) == key)

  @counts.get(key) else 0
}

pub fn Roll.read(file: [u8]) -> Roll {
  text = csv.repair(text_of(file), ',', leniency)
  var input = csv.reader(text, ','), titles = Map<Text, Crossings>()
  first = next_line(edit input)
  if first != heading {
    line = if first is none { 1 } else { input.line }
    fail BadLine { line, why: "the heading has to be session,tag" }
  }

  while next_line(edit input) is some(cells) {
    if cells.size != 2 or cells.has("") {
      fail BadLine { line: input.line, why: "expected a session's title and a tag" }
    }

    // There may be more spaces after a leading apostrophe.
    titles.get_or_insert(cells[0].trim(), Crossings {}).add(cells[1].trim())
  }

  Roll { titles }
}

fn text_of(file: [u8]) -> Text {
  var text = "", line = 0
  for bytes in file.split('\n') {
    line += 1
    text.add(bytes.utf8() else fail BadLine { line, why: "it isn't UTF-8 text" })
    text.push('\n')
  }

  text
}

// Returns the cells of the next line that has any. A spreadsheet pads its rows with empty cells,
// even the empty rows, so those at the end of a line are dropped.
fn next_line(edit input: csv.Reader) -> List<Text>? {
  while input.next() catch e { fail BadLine { line: e.line, why: "{e.kind.message()}" } } {
    var cells = input.row.map(cell => "{cell.trim().trim_prefix("'")}")
    while cells.last() == "" { _ = cells.pop() }
    if not cells.is_empty() { return cells }
  }

  none
}
