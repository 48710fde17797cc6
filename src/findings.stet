// Reads the records off a chain. This is the only place where bytes from two pages are put
// together.
import ./chains
import ./joins
import ./memory { Memory, Slot }

// A whole record. It straddles a join if it begins and ends on different pages.
pub data Record { begins_on: Slot, ends_on: Slot, bytes: List<u8> }

pub type Finding =
  | record(Record)
  | first_half(Slot, List<u8>)   // The rest of the record is lost, or uncertain.
  | second_half(Slot, List<u8>)  // So is the start of this one.
  | damaged_page(Slot)

// The record is on one intact page, or is the two halves on each side of a certain join.
pub spec fn is_vouched_for(memory: Memory, record: Record) -> Bool {
  memory.body(record.begins_on) is some(earlier)
    and memory.body(record.ends_on) is some(later)
    and if record.begins_on == record.ends_on {
      later.records.has(record.bytes)
    } else {
      joins.is_certain(memory, record.begins_on, record.ends_on)
        and record.bytes == earlier.beginning + later.ending
    }
}

// How often the memory has the record: a page can have the same bytes twice, but a join has only
// one.
pub spec fn times_written(memory: Memory, record: Record) -> Int {
  body = memory.body(record.ends_on) else return 0
  if record.begins_on == record.ends_on {
    body.records.count_of(record.bytes)
  } else {
    Int(is_vouched_for(memory, record))
  }
}

// What the chain's page at `at` gives: the record that ends at its start, its own records, and a
// half for each record that can't be finished.
spec fn found_at(memory: Memory, chain: [Slot], at: Int) -> [Finding] {
  slot = chain.get(at) else return []
  header = memory.header(slot) else return [:damaged_page(slot)]
  body = memory.body(slot) else return [:damaged_page(slot)]
  front: [Finding] = if header.carried == 0 {
    []
  } else if chain.get(at - 1) is some(before) and memory.body(before) is some(earlier) {
    [:record(Record { begins_on: before, ends_on: slot, bytes: earlier.beginning + body.ending })]
  } else {
    [:second_half(slot, body.ending)]
  }

  is_cut =
    header.owed > 0 and not (chain.get(at + 1) is some(next) and memory.body(next) is not none)
  front
    + body.records.map(bytes => Finding.record(Record { begins_on: slot, ends_on: slot, bytes }))
    + if is_cut { [Finding.first_half(slot, body.beginning)] } else { [] }
}

pub spec fn found_on(memory: Memory, chain: [Slot]) -> [Finding] {
  range_list(0, chain.size).flat_map(at => found_at(memory, chain, at))
}

// Returns everything on the chain's pages, in the order it was written.
pub fn read(memory: Memory, chain: [Slot]) -> List<Finding> {
  proved require chains.is_chain(memory, chain)
  claim every finding in result {
    if finding is :record(record) {
      is_vouched_for(memory, record) and chain.has(record.begins_on) and chain.has(record.ends_on)
    }
  }

  claim result == found_on(memory, chain)

  // No record is given more often than it was written.
  claim every record: Record {
    result.count_of(:record(record))
      <= chains.times_in(chain, record.ends_on) * times_written(memory, record)
  }

  proof gives_records_once(memory, chain, chain.size)
  var found = List<Finding>()
  for at, slot in chain {
    invariant found == range_list(0, at).flat_map(done => found_at(memory, chain, done))

    spec earlier_found = found
    (some(header), some(body)) = (memory.header(slot), memory.body(slot)) else {
      found.push(:damaged_page(slot))
      continue
    }

    if header.carried > 0 {
      if at > 0 and memory.body(chain[at - 1]) is some(earlier) {
        bytes = earlier.beginning + body.ending
        found.push(:record(Record { begins_on: chain[at - 1], ends_on: slot, bytes }))
      } else {
        found.push(:second_half(slot, body.ending))
      }
    }

    spec with_front = found
    for count, bytes in body.records {
      // This and the step below keep the proof quick.
      invariant found
        == with_front + body.records[..count].map(done => Finding.record(Record {
          begins_on: slot,
          ends_on: slot,
          bytes: done,
        }))

      found.push(:record(Record { begins_on: slot, ends_on: slot, bytes }))
    }

    is_continued = chain.get(at + 1) is some(next) and memory.body(next) is not none
    if header.owed > 0 and not is_continued { found.push(:first_half(slot, body.beginning)) }

    // That's all that this page gives.
    prove found == earlier_found + found_at(memory, chain, at)
  }

  found
}

pub fn Finding.whole_record(self) -> Record? {
  if self is :record(record) { record } else { none }
}

// A chain's first whole record is the first on its first page, if that has one.
pub proof fn has_first_record(memory: Memory, chain: [Slot]) {
  require chain.size > 0, memory.body(chain[0]) is some(body) and body.records.size > 0
  claim found_on(memory, chain).filter_map(finding => finding.whole_record()).first() is some(first)
    and first.begins_on == chain[0]
    and first.ends_on == chain[0]
    and memory.body(chain[0]) is some(body)
    and first.bytes == body.records[0]

  on_first = found_at(memory, chain, 0)
  prove found_on(memory, chain)
    == on_first + range_list(1, chain.size).flat_map(at => found_at(memory, chain, at))
  at = Int(memory.header(chain[0])?.carried != 0)
  prove on_first[at] is :record(first)
    and first.begins_on == chain[0]
    and first.ends_on == chain[0]
    and memory.body(chain[0]) is some(body)
    and first.bytes == body.records[0]
  prove at == 0 or on_first[0] is :second_half(_, _)
  finds_first_record(found_on(memory, chain), at)
}

proof fn finds_first_record(found: [Finding], at: Int) {
  require 0 <= at < found.size, found[at] is :record(_)
  require every before in found[..at] { before is not :record(_) }
  claim found[at] is :record(first)
    and found.filter_map(finding => finding.whole_record()).first() == first

  prove found[..at].filter_map(finding => finding.whole_record()).size == 0
  prove found == found[..at] + [found[at]] + found[at + 1..]
}

pub proof fn counts_whole_records(found: [Finding]) {
  claim every record: Record {
    found.filter_map(finding => finding.whole_record()).count_of(record)
      == found.count_of(:record(record))
  }

  if found.size > 0 { counts_whole_records(found[..found.size - 1]) }
}

pub proof fn lists_damage(memory: Memory, chain: [Slot], slot: Slot) {
  claim if chain.has(slot) and memory.body(slot) is none {
    found_on(memory, chain).has(:damaged_page(slot))
  }

  if chain.find(slot) is some(at) and memory.body(slot) is none {
    prove found_at(memory, chain, at) == [Finding.damaged_page(slot)]
  }
}

// The first `count` pages give a record only at the page that it ends on.
proof fn gives_records_once(memory: Memory, chain: [Slot], count: Int) {
  require chains.is_chain(memory, chain), 0 <= count <= chain.size
  claim every record: Record {
    range_list(0, count).flat_map(at => found_at(memory, chain, at)).count_of(:record(record))
      <= chains.times_in(chain[..count], record.ends_on) * times_written(memory, record)
  }

  if count > 0 {
    gives_records_once(memory, chain, count - 1)
    page_gives_records_once(memory, chain, count - 1)
  }
}

proof fn page_gives_records_once(memory: Memory, chain: [Slot], at: Int) {
  require chains.is_chain(memory, chain), 0 <= at < chain.size
  claim every record: Record {
    found_at(memory, chain, at).count_of(:record(record))
      <= if record.ends_on == chain[at] { times_written(memory, record) } else { 0 }
  }

  slot = chain[at]
  prove if at > 0 {
    joins.is_certain(memory, chain[at - 1], slot) and chain[at - 1] != slot
  }

  if memory.body(slot) is some(body) { counts_on_page(body.records, slot) }
}

proof fn counts_on_page(records: [List<u8>], slot: Slot) {
  claim every record: Record {
    records
        .map(bytes => Finding.record(Record { begins_on: slot, ends_on: slot, bytes }))
        .count_of(:record(record))
      == if record.begins_on == slot and record.ends_on == slot {
        records.count_of(record.bytes)
      } else {
        0
      }
  }

  if records.size > 0 { counts_on_page(records[..records.size - 1], slot) }
}
