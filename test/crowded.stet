// Times the whole rescue of the fullest memories, which `sample` can't make.
import error
import /src/memory { Memory, slot_count }
import /src/page { Body, Header, body_size }
import /src/record { Definition, Field }
import /src/report
import /src/rescue
import /src/sheets

// Each shape takes under a second, unless some work grows much faster than the dump.
const time_limit = 6s

type Shape =
  | lookalikes  // Each page has a lookalike in every other bank.
  | forks       // Four first pages could each go on at any of the others.
  | sessions    // Each page is a session.
  | chains      // Each bank is one long session.
  | erased      // As `lookalikes`, but all except one page are erased.

fn Shape.header(self, slot: Int) -> Header {
  (bank, position) = (slot / 256, slot % 256)
  in_order = Header { generation: 2, counter: slot % 16, link: u8.wrap(slot - 1) }
  match self {
    :lookalikes => in_order
    :forks if position == 0 => Header { generation: 2 }
    :forks => Header { generation: 2, counter: 1, link: 0 }
    :sessions => Header { generation: 2, is_last: true }
    :chains if position == 0 => Header { generation: 2, counter: bank }
    :chains => Header { ..in_order, counter: (bank + position) % 16 }
    :erased => Header { ..in_order, generation: if slot == 0 { 3 } else { 2 } }
  }
}

// Every page is written, with as many of the shortest weighings as it can hold.
fn Shape.dump(self) -> List<u8> {
  definition = Definition { title: "S", fields: [Field { name: "tag", kind: :label }] }.encode()
  row = record.encode([:label("")])
  var dump = List<u8>()
  for slot in 0..slot_count {
    header = @header(slot)
    var records: List<List<u8>> = if header.link is none { [definition] } else { [] }
    room = body_size - records.sum(bytes => 1 + bytes.size)
    records.grow_by(room / (1 + row.size), row)
    dump.extend(page.encode(header, Body { records }))
  }

  dump
}

fn main() {
  for shape in Shape.all {
    dump = shape.dump()
    start = Clock.monotonic()
    loaded = Memory.read(dump)
    rescued = rescue.rescue(loaded)
    summary = report.summarize(loaded, rescued)
    sheet_count = sheets.export(loaded, rescued).size
    taken = Clock.monotonic() - start
    Console.print("{shape}: {taken}, {sheet_count} sheets. {summary.cut('\n').0}")
    if taken > time_limit { fail error.other("{shape.name} took over {time_limit}") }
  }
}
