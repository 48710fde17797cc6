// Times the whole rescue of the fullest memories, which `sample` can't make.
import error
import /src/memory { Memory, slot_count }
import /src/names { Name }
import /src/page { Body, Header, body_size }
import /src/record { Definition, Field }
import /src/report
import /src/rescue
import /src/roll { Roll }
import /src/roll_call
import /src/sheets
import /src/tags

// Each shape takes under a second, unless some work grows much faster than the dump.
const time_limit = 6s

type Shape =
  | lookalikes  // Each page has a lookalike in every other bank.
  | forks       // Four first pages could each go on at any of the others.
  | sessions    // Each page is a session.
  | chains      // Each bank is one long session.
  | erased      // As `lookalikes`, but all except one page are erased.

fn Shape.header(self, slot: Int) -> Header {
  (bank, position) = (slot / 256, slot % 256)
  in_order = Header { generation: 2, counter: slot % 16, link: u8.wrap(slot - 1) }
  match self {
    :lookalikes => in_order
    :forks if position == 0 => Header { generation: 2 }
    :forks => Header { generation: 2, counter: 1, link: 0 }
    :sessions => Header { generation: 2, is_last: true }
    :chains if position == 0 => Header { generation: 2, counter: bank }
    :chains => Header { ..in_order, counter: (bank + position) % 16 }
    :erased => Header { ..in_order, generation: if slot == 0 { 3 } else { 2 } }
  }
}

// Every page is written, with as many of the shortest weighings as it can hold.
fn Shape.dump(self) -> List<u8> {
  definition = Definition { title: "S", fields: [Field { name: "tag", kind: :label }] }.encode()
  row = record.encode([:label("")])
  var dump = List<u8>()
  for slot in 0..slot_count {
    header = @header(slot)
    var records: List<List<u8>> = if header.link is none { [definition] } else { [] }
    room = body_size - records.sum(bytes => 1 + bytes.size)
    records.grow_by(room / (1 + row.size), row)
    dump.extend(page.encode(header, Body { records }))
  }

  dump
}

// Half of the pages are open sessions, and the rest are fragments with the same fields. Every
// record has the same tag, so each fragment is compared with every session and every other
// fragment. Only the first `fitting` sessions list that tag.
fn time_roll_call(fitting: Int) {
  row = record.encode([:label("A")])
  var dump = List<u8>(), file = "session,tag\n"
  for slot in 0..slot_count {
    var header = Header { generation: 2, counter: 9, link: 0 }, records = List<List<u8>>()
    if slot < slot_count / 2 {
      fields: List<Field> = [Field { name: "tag", kind: :label }]
      header = Header { generation: 2 }
      records.push(Definition { title: "{slot}", fields }.encode())
      file.add("{slot},{if slot < fitting { "A" } else { "B" }}\n".repeat(50))
    }

    records.grow_by((body_size - records.sum(bytes => 1 + bytes.size)) / (1 + row.size), row)
    dump.extend(page.encode(header, Body { records }))
  }

  loaded = Memory.read(dump)
  rescued = rescue.rescue(loaded)
  start = Clock.monotonic()
  called = roll_call.call(loaded, rescued, Roll.read(file))
  summary = report.summarize_roll(called)
  sheet_count = sheets.export_roll(called).size
  taken = Clock.monotonic() - start
  Console.print("roll: {taken}, {sheet_count} sheets. {summary.lines()[1]}")
  if taken > time_limit { fail error.other("a roll call took over {time_limit}") }
}

// A title lists one tag in 65,536 spellings, each of which might be an animal of its own.
fn time_spellings() {
  var spellings: List<Text> = [""]
  for _ in 0..16 {
    spellings = spellings.flat_map(start => ["{start}a", "{start}A"])
  }

  listed = spellings.map(spelling => Name(spelling))
  start = Clock.monotonic()
  left = tags.unweighed(listed, listed[1..])
  taken = Clock.monotonic() - start
  Console.print("spellings: {taken}")
  if left != listed[..1] {
    fail error.other("only the spelling with no row should be left")
  }

  if taken > time_limit { fail error.other("the spellings took over {time_limit}") }
}

fn main() {
  time_spellings()
  time_roll_call(fitting: 1)
  time_roll_call(fitting: slot_count / 2)
  for shape in Shape.all {
    dump = shape.dump()
    start = Clock.monotonic()
    loaded = Memory.read(dump)
    rescued = rescue.rescue(loaded)
    summary = report.summarize(loaded, rescued)
    sheet_count = sheets.export(loaded, rescued).size
    taken = Clock.monotonic() - start
    Console.print("{shape}: {taken}, {sheet_count} sheets. {summary.cut('\n').0}")
    if taken > time_limit { fail error.other("{shape.name} took over {time_limit}") }
  }
}
