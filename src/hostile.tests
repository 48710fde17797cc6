// Dumps whose checksums are right, but which no scale would write.
import codec
import ./findings { Finding }
import ./helpers { cells_of, damaged, definition, intact, memory_of, weighing }
import ./memory { Memory, Slot, slot_count }
import ./page { Body, Content, Header }
import ./report
import ./rescue
import ./sheets

// With so few choices, pages often fit, fork and collide.
type Few = Int where 0 <= it <= 2
type Stored = fields | row | junk | nothing

data Scribble {
  bank: Few,
  position: Few,
  is_erased: Bool,
  link: Few?,
  is_last: Bool,
  is_carrying: Bool,
  is_owing: Bool,
  stored: Stored?,
}

fn Scribble.content(self) -> Content {
  header = Header {
    generation: if @is_erased { 1 } else { 2 },
    counter: @position,
    link: @link.map(position => u8(position)),
    is_last: @is_last,
    carried: if @is_carrying { 3 } else { 0 },
    owed: if @is_owing { 3 } else { 0 },
  }

  stored = @stored else return damaged(header)
  records: List<List<u8>> = match stored {
    :fields => [definition("Same title"), weighing("A", 1)]
    :row => [weighing("B", 2)]
    :junk => [[0x82], []]
    :nothing => []
  }

  intact(header, Body {
    ending: if @is_carrying { [0x81, 0, 3] } else { [] },
    records,
    beginning: if @is_owing { [1, 'C'] } else { [] },
  })
}

fn scribbled(scribbles: [Scribble], unreadable: [Few]) -> Memory {
  var pages = scribbles.map(one => (Slot(256 * one.bank + one.position), one.content()))
  for position in unreadable { pages.push((Slot(768 + position), :unreadable)) }
  memory_of(pages)
}

test "any pages can be reported and exported" (scribbles: List<Scribble>, unreadable: List<Few>) {
  dump = scribbled(scribbles, unreadable)
  rescued = rescue.rescue(dump)
  expect report.summarize(dump, rescued).starts_with("Recovered ")
  names = sheets.export(dump, rescued).map(sheet => sheet.name)
  expect Set.of(names).size == rescued.sessions.size + 2
}

test "whatever its pages, a short dump's report says so, and trusts no page's place" (
  scribbles: List<Scribble>,
  unreadable: List<Few>,
) {
  var dump = scribbled(scribbles, unreadable)
  dump.contents[slot_count - 1] = :unreadable
  dump.is_short = true
  text = report.summarize(dump, rescue.rescue(dump))
  expect text.lines()[2]
    == "The dump is short, so no pages are joined. Take it from the scale again."
  for words in ["may follow", "may go on at", "is lost", "ambiguous", ">"] {
    expect not text.contains(words)
  }
}

// The page numbers that a part of the report lists.
fn listed_pages(text: Str) -> List<Int> {
  unwrapped = text.replace("\n          ", " ")
  lists = unwrapped.lines().filter_map(line => line.strip_prefix("   pages: "))
  lists.flat_map(list => list.replace(",", "").words().filter_map(word => word.to_int())).sorted()
}

test "the report lists each page once, or counts it as erased or blank" (
  scribbles: List<Scribble>,
  unreadable: List<Few>,
) {
  dump = scribbled(scribbles, unreadable)
  slots = List.filled_by(slot_count, slot => slot)
  highest = slots.filter_map(slot => dump.header(slot)?.generation).max()
  readable = slots.filter(slot => dump.header(slot) is not none)
  current = readable.filter(slot => dump.header(slot)?.generation == highest)
  lost = slots.filter(slot => dump.contents[slot] is :unreadable)

  text = report.summarize(dump, rescue.rescue(dump))
  (chains, rest) = text.cut_text("Unreadable pages")
  expect listed_pages(chains) == current
  expect listed_pages(rest else "") == lost
  blank = slot_count - readable.size - lost.size
  expect text.contains(
    " {readable.size - current.size} erased, {lost.size} unreadable, {blank} blank."
  )
}

test "the report lists every unreadable page, however many there are" {
  lost = List.filled_by(each(12, 13, slot_count), slot => slot)
  dump = memory_of(lost.map(slot => (Slot(slot), Content.unreadable)))
  expect listed_pages(report.summarize(dump, rescue.rescue(dump))) == lost
}

// The columns source, pages and found, where every kind of whole record is just "whole".
fn due_lines(source: Str, found: [Finding]) -> List<Text> {
  found.map(finding => match finding {
    :record(whole) if whole.begins_on == whole.ends_on => "{source}|{whole.ends_on}|whole"
    :record(whole) => "{source}|{whole.begins_on} > {whole.ends_on}|whole"
    :first_half(slot, bytes) => "{source}|{slot}|first half 0x{codec.hex(bytes)}"
    :second_half(slot, bytes) => "{source}|{slot}|second half 0x{codec.hex(bytes)}"
    :damaged_page(slot) => "{source}|{slot}|damaged page "
  })
}

fn lines_in(all_sheets: [sheets.Sheet], name: Str) -> List<Text> {
  sheet = all_sheets.first_where(each => each.name == name) else panic("there's no {name}")
  cells_of(sheet.text)[1..].map(cells => {
    is_whole = cells[3] is "record" | "fields" | "malformed record"
    "{cells[0]}|{cells[2]}|{if is_whole { "whole" } else { "{cells[3]} {cells[4]}" }}"
  })
}

test "all that isn't a session's row has a line, under the report's number" (
  scribbles: List<Scribble>,
  unreadable: List<Few>,
) {
  dump = scribbled(scribbles, unreadable)
  rescued = rescue.rescue(dump)
  var uncertain = List<Text>(), erased = List<Text>(), uncertain_count = 0, erased_count = 0
  for at, session in rescued.sessions {
    uncertain.append(due_lines("session {at + 1}", session.losses))
  }

  for fragment in rescued.fragments {
    if fragment.reason is :erased {
      erased_count += 1
      erased.append(due_lines("erased {erased_count}", fragment.findings))
    } else {
      uncertain_count += 1
      uncertain.append(due_lines("fragment {uncertain_count}", fragment.findings))
    }
  }

  all_sheets = sheets.export(dump, rescued)
  expect lines_in(all_sheets, "fragments.csv") == uncertain
  expect lines_in(all_sheets, "erased.csv") == erased
}
