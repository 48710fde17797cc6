// The foreman's tally book: who crossed the scale in each session.
import ./names { Name, name_of }
import ./roll_lines { Fault }
import ./tags { TagKey, key_of }

// A title's lines. `tags` has each one's tag, as the roll spells it.
pub type Crossings { pub readonly tags: List<Name> = [], counts: Map<TagKey, Int> = Map() }
  claim every key: TagKey {
    (@counts.get(key) else 0) == @tags.count(tag => tags.plain(tag) == key)
  }

// The titles are in the order that they first appear in the file.
pub data Roll { titles: Map<Name, Crossings> }

pub data BadLine { line: Int, why: Text }

// What the lines so far have given.
type Reader { titles: Map<Name, Crossings> = Map(), has_heading: Bool = false }

pub const heading: List<Text> = ["session", "tag"]

fn Crossings.add(edit self, take tag: Name) {
  @counts.increment(key_of(tag))
  @tags.push(tag)
}

// How many of the lines have a tag with this key, however they spell it.
pub fn Crossings.times(self, key: TagKey) -> Int {
  claim result == @tags.count(tag => tags.plain(tag) == key)

  @counts.get(key) else 0
}

// Each line is read by itself, so a fault in one can't be blamed on another. The first wrong line
// is blamed. But in a file that isn't all UTF-8, only the bad bytes and an open quote count as
// wrong.
pub fn Roll.read(file: [u8]) -> Roll {
  is_utf8 = file.utf8() is not none
  var reader = Reader {}
  for at, line in roll_lines.lines_of(file) {
    {
      cells = roll_lines.cells_of(line.utf8() else fail Fault.not_utf8)
      if is_utf8 { reader.add_line(cells) }
    } catch fault {
      if is_utf8 or fault is :not_utf8 | :open_quote {
        fail BadLine { line: at + 1, why: fault.message }
      }
    }
  }

  if not reader.has_heading { fail BadLine { line: 1, why: Fault.wrong_heading.message } }
  Roll { titles: take reader.titles }
}

fn Reader.add_line(edit self, cells: [Text]) {
  if cells.is_empty() { return }
  if not @has_heading {
    if cells != heading { fail Fault.wrong_heading }
    @has_heading = true
    return
  }

  if not roll_lines.is_crossing(cells) { fail Fault.not_a_crossing }
  @titles.get_or_insert(name_of(cells[0]), Crossings {}).add(name_of(cells[1]))
}
