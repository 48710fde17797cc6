// Dumps whose checksums are right, but which no scale would write.
import ./helpers { damaged, definition, intact, memory_of, weighing }
import ./memory { Slot }
import ./page { Body, Content, Header }
import ./report
import ./rescue
import ./sheets

// With so few choices, pages often fit, fork and collide.
type Few = Int where 0 <= it <= 2
type Stored = fields | row | junk | nothing

data Scribble {
  bank: Few,
  position: Few,
  is_erased: Bool,
  link: Few?,
  is_last: Bool,
  is_carrying: Bool,
  is_owing: Bool,
  stored: Stored?,
}

fn Scribble.content(self) -> Content {
  header = Header {
    generation: if @is_erased { 1 } else { 2 },
    counter: @position,
    link: @link.map(position => u8(position)),
    is_last: @is_last,
    carried: if @is_carrying { 3 } else { 0 },
    owed: if @is_owing { 3 } else { 0 },
  }

  stored = @stored else return damaged(header)
  records: List<List<u8>> = match stored {
    :fields => [definition("Same title"), weighing("A", 1)]
    :row => [weighing("B", 2)]
    :junk => [[0x82], []]
    :nothing => []
  }

  intact(header, Body {
    ending: if @is_carrying { [0x81, 0, 3] } else { [] },
    records,
    beginning: if @is_owing { [1, 'C'] } else { [] },
  })
}

test "any pages can be reported and exported" (scribbles: List<Scribble>, unreadable: Few?) {
  var pages = scribbles.map(one => (Slot(256 * one.bank + one.position), one.content()))
  if unreadable is some(position) { pages.push((Slot(768 + position), :unreadable)) }
  dump = memory_of(pages)
  rescued = rescue.rescue(dump)
  expect report.summarize(dump, rescued).starts_with("Recovered ")
  names = sheets.export(dump, rescued).map(sheet => sheet.name)
  expect Set.of(names).size == rescued.sessions.size + 2
}
