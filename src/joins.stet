// Decides which page follows which.
//
// A back-link names one page in each bank. Generation marks, counters and record boundaries rule
// some of those out, and a join is only certain if they leave no other way to make it. A link names
// a page by its place, so in a short dump, whose pages may have moved, no join is certain.
part proofs/joins

import ./memory { Memory, Slot, bank_size, slot_count }
import ./page { counter_period }

fn continues(memory: Memory, before: Slot, after: Slot) -> Bool {
  claim result == agree(memory, before, after)

  later = memory.header(after) else return false
  if later.link != u8(before % bank_size) { return false }
  earlier = memory.header(before) else return false
  not earlier.is_last
    and earlier.generation == later.generation
    and (earlier.counter + 1) % counter_period == later.counter
    and earlier.owed == later.carried
}

fn may_precede(memory: Memory, before: Slot, after: Slot) -> Bool {
  claim result == (agree(memory, before, after) or is_obscured(memory, before, after))

  later = memory.header(after) else return false
  if later.link != u8(before % bank_size) { return false }
  match memory.contents[before] {
    :blank => false
    :unreadable => true
    :written(earlier) =>
      earlier.header.generation > later.generation or continues(memory, before, after)
  }
}

// Returns each page that the evidence allows before this one.
pub fn possible_predecessors(memory: Memory, after: Slot) -> List<Slot> {
  claim every slot in 0..slot_count {
    result.has(slot) == (agree(memory, slot, after) or is_obscured(memory, slot, after))
  }

  claim every i in 1..result.size { result[i - 1] < result[i] }

  var slots = List<Slot>()
  for slot in 0..slot_count {
    if may_precede(memory, slot, after) { slots.push(slot) }
  }

  slots
}

// Returns each readable page that the evidence allows after this one.
pub fn possible_successors(memory: Memory, before: Slot) -> List<Slot> {
  claim every slot in 0..slot_count { result.has(slot) == agree(memory, before, slot) }
  claim every i in 1..result.size { result[i - 1] < result[i] }

  var slots = List<Slot>()
  for slot in 0..slot_count {
    if continues(memory, before, slot) { slots.push(slot) }
  }

  slots
}

// Returns the page after this one, if the join is certain.
pub fn successor(memory: Memory, before: Slot) -> Slot? {
  claim if result is some(after) { is_certain(memory, before, after) }
  claim every after in 0..slot_count {
    if is_certain(memory, before, after) { result == after }
  }

  if memory.is_short { return none }
  [after] = possible_successors(memory, before) else return none
  if possible_predecessors(memory, after).size == 1 { after } else { none }
}
