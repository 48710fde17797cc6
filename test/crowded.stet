// Times the rescue of the fullest memories, which `sample` can't make.
import error
import /src/memory { Memory, slot_count }
import /src/page { Body, Header, body_size }
import /src/report
import /src/rescue

// A run takes well under a second, unless its work grows much faster than the dump.
const time_limit = 5s

// Every page is written, with as many records as it can hold, and each has a lookalike in every
// other bank.
fn crowded_dump() -> List<u8> {
  body = Body { records: List.filled(body_size, List<u8>()) }
  var dump = List<u8>()
  for slot in 0..slot_count {
    header = Header { generation: 2, counter: slot % 16, link: u8.wrap(slot - 1) }
    dump.extend(page.encode(header, body))
  }

  dump
}

fn main() {
  dump = crowded_dump()
  start = Clock.monotonic()
  loaded = Memory.read(dump)
  summary = report.summarize(loaded, rescue.rescue(loaded))
  taken = Clock.monotonic() - start
  if taken > time_limit { fail error.other("the report took {taken}") }
}
