import ./chains
import ./findings
import ./memory { Memory, dump_size }

type RecordSize = Int where 0 <= it < body_size

fn records_of(sizes: [Int]) -> List<List<u8>> {
  List.filled_by(sizes.size, at => List.filled_by(sizes[at], offset => u8.wrap(at + offset)))
}

fn write_and_read(records: [List<u8>]) -> List<List<u8>> {
  drafts = paginate(1, records)
  slots = List.filled_by(drafts.size, at => Slot(at * 37 % 1024))
  var dump = List.filled(dump_size, page.blank_byte)
  write(edit dump, drafts, slots)
  written = Memory.read(dump)
  expect chains.rebuild(written) == [slots]
  findings.read(written, slots).map(finding => {
    :record(record) = finding else panic("nothing was lost")
    record.bytes
  })
}

test "what the scale writes reads back" (sizes: List<RecordSize>) {
  records = records_of(sizes.map(size => Int(size)))
  expect write_and_read(records) == records
}

test "a record can be cut at any byte" {
  records = records_of([each(0..112), 111, 5])
  expect write_and_read(records) == records
}

test "a session can be longer than its counter" {
  records = records_of(List.filled(100, 50))
  expect paginate(1, records)[17].header.counter == 1
  expect write_and_read(records) == records
}
