// Reads the records off a chain. This is the only place where bytes from two pages are put
// together.
part proofs/findings

import ./chains
import ./joins
import ./memory { Memory, Slot }

// A whole record. It straddles a join if it begins and ends on different pages.
pub data Record { begins_on: Slot, ends_on: Slot, bytes: List<u8> }

pub type Finding =
  | record(Record)
  | first_half(Slot, List<u8>)   // The rest of the record is lost, or uncertain.
  | second_half(Slot, List<u8>)  // So is the start of this one.
  | damaged_page(Slot)

// Returns everything on the chain's pages, in the order it was written.
pub fn read(memory: Memory, chain: [Slot]) -> List<Finding> {
  proved require chains.is_chain(memory, chain)
  claim every finding in result {
    if finding is :record(record) {
      is_vouched_for(memory, record) and chain.has(record.begins_on) and chain.has(record.ends_on)
    }
  }

  claim result == found_on(memory, chain)

  // No record is given more often than it was written.
  claim every record: Record {
    result.count_of(:record(record))
      <= chains.times_in(chain, record.ends_on) * times_written(memory, record)
  }

  proof gives_records_once(memory, chain, chain.size)
  var found = List<Finding>()
  for at, slot in chain {
    invariant found == range_list(0, at).flat_map(done => found_at(memory, chain, done))

    spec earlier_found = found
    (some(header), some(body)) = (memory.header(slot), memory.body(slot)) else {
      found.push(:damaged_page(slot))
      continue
    }

    if header.carried > 0 {
      if at > 0 and memory.body(chain[at - 1]) is some(earlier) {
        bytes = earlier.beginning + body.ending
        found.push(:record(Record { begins_on: chain[at - 1], ends_on: slot, bytes }))
      } else {
        found.push(:second_half(slot, body.ending))
      }
    }

    spec with_front = found
    for count, bytes in body.records {
      // This and the step below keep the proof quick.
      invariant found
        == with_front + body.records[..count].map(done => Finding.record(Record {
          begins_on: slot,
          ends_on: slot,
          bytes: done,
        }))

      found.push(:record(Record { begins_on: slot, ends_on: slot, bytes }))
    }

    is_continued = chain.get(at + 1) is some(next) and memory.body(next) is not none
    if header.owed > 0 and not is_continued { found.push(:first_half(slot, body.beginning)) }

    // That's all that this page gives.
    prove found == earlier_found + found_at(memory, chain, at)
  }

  found
}

pub fn Finding.whole_record(self) -> Record? {
  if self is :record(record) { record } else { none }
}
