// What a chain gives, and lemmas about it.
part of findings

// The record is on one intact page, or is the two halves on each side of a certain join.
pub spec fn is_vouched_for(memory: Memory, record: Record) -> Bool {
  memory.body(record.begins_on) is some(earlier)
    and memory.body(record.ends_on) is some(later)
    and if record.begins_on == record.ends_on {
      later.records.has(record.bytes)
    } else {
      joins.is_certain(memory, record.begins_on, record.ends_on)
        and record.bytes == earlier.beginning + later.ending
    }
}

// How often the memory has the record: a page can have the same bytes twice, but a join has only
// one.
pub spec fn times_written(memory: Memory, record: Record) -> Int {
  body = memory.body(record.ends_on) else return 0
  if record.begins_on == record.ends_on {
    body.records.count_of(record.bytes)
  } else {
    Int(is_vouched_for(memory, record))
  }
}

// What the chain's page at `at` gives: the record that ends at its start, its own records, and a
// half for each record that can't be finished.
spec fn found_at(memory: Memory, chain: [Slot], at: Int) -> [Finding] {
  slot = chain.get(at) else return []
  header = memory.header(slot) else return [:damaged_page(slot)]
  body = memory.body(slot) else return [:damaged_page(slot)]
  front: [Finding] = if header.carried == 0 {
    []
  } else if chain.get(at - 1) is some(before) and memory.body(before) is some(earlier) {
    [:record(Record { begins_on: before, ends_on: slot, bytes: earlier.beginning + body.ending })]
  } else {
    [:second_half(slot, body.ending)]
  }

  is_cut =
    header.owed > 0 and not (chain.get(at + 1) is some(next) and memory.body(next) is not none)
  front
    + body.records.map(bytes => Finding.record(Record { begins_on: slot, ends_on: slot, bytes }))
    + if is_cut { [Finding.first_half(slot, body.beginning)] } else { [] }
}

pub spec fn found_on(memory: Memory, chain: [Slot]) -> [Finding] {
  range_list(0, chain.size).flat_map(at => found_at(memory, chain, at))
}

// A chain's first whole record is the first on its first page, if that has one.
pub proof fn has_first_record(memory: Memory, chain: [Slot]) {
  require chain.size > 0, memory.body(chain[0]) is some(body) and body.records.size > 0
  claim found_on(memory, chain).filter_map(finding => finding.whole_record()).first() is some(first)
    and first.begins_on == chain[0]
    and first.ends_on == chain[0]
    and memory.body(chain[0]) is some(body)
    and first.bytes == body.records[0]

  on_first = found_at(memory, chain, 0)
  prove found_on(memory, chain)
    == on_first + range_list(1, chain.size).flat_map(at => found_at(memory, chain, at))
  at = Int(memory.header(chain[0])?.carried != 0)
  prove on_first[at] is :record(first)
    and first.begins_on == chain[0]
    and first.ends_on == chain[0]
    and memory.body(chain[0]) is some(body)
    and first.bytes == body.records[0]
  prove at == 0 or on_first[0] is :second_half(_, _)
  finds_first_record(found_on(memory, chain), at)
}

proof fn finds_first_record(found: [Finding], at: Int) {
  require 0 <= at < found.size, found[at] is :record(_)
  require every before in found[..at] { before is not :record(_) }
  claim found[at] is :record(first)
    and found.filter_map(finding => finding.whole_record()).first() == first

  // Nothing before the record gives one, and what follows it comes too late to be first.
  prove found == found[..at] + [found[at]] + found[at + 1..]
}

pub proof fn counts_whole_records(found: [Finding]) {
  claim every record: Record {
    found.filter_map(finding => finding.whole_record()).count_of(record)
      == found.count_of(:record(record))
  }

  if found.size > 0 { counts_whole_records(found[..found.size - 1]) }
}

pub proof fn lists_damage(memory: Memory, chain: [Slot], slot: Slot) {
  claim if chain.has(slot) and memory.body(slot) is none {
    found_on(memory, chain).has(:damaged_page(slot))
  }

  if chain.find(slot) is some(at) and memory.body(slot) is none {
    prove found_at(memory, chain, at) == [Finding.damaged_page(slot)]
  }
}

// The first `count` pages give a record only at the page that it ends on.
proof fn gives_records_once(memory: Memory, chain: [Slot], count: Int) {
  require chains.is_chain(memory, chain), 0 <= count <= chain.size
  claim every record: Record {
    range_list(0, count).flat_map(at => found_at(memory, chain, at)).count_of(:record(record))
      <= chains.times_in(chain[..count], record.ends_on) * times_written(memory, record)
  }

  if count > 0 {
    gives_records_once(memory, chain, count - 1)
    page_gives_records_once(memory, chain, count - 1)
  }
}

proof fn page_gives_records_once(memory: Memory, chain: [Slot], at: Int) {
  require chains.is_chain(memory, chain), 0 <= at < chain.size
  claim every record: Record {
    found_at(memory, chain, at).count_of(:record(record))
      <= if record.ends_on == chain[at] { times_written(memory, record) } else { 0 }
  }

  slot = chain[at]
  prove if at > 0 {
    joins.is_certain(memory, chain[at - 1], slot) and chain[at - 1] != slot
  }
}
