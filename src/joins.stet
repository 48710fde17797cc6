// Decides which page follows which.
//
// A back-link names one page in each bank. Generation marks, counters and record boundaries rule
// some of those out, and a join is only certain if they leave no other way to make it. A link names
// a page by its place, so in a short dump, whose pages may have moved, no join is certain.
import ./memory { Memory, Slot, bank_size, slot_count }
import ./page { counter_period }

// The two headers agree in every way that `after` continues `before`.
pub spec fn agree(memory: Memory, before: Slot, after: Slot) -> Bool {
  memory.header(before) is some(earlier)
    and memory.header(after) is some(later)
    and later.link is some(link)
    and link == before % 256
    and later.generation == earlier.generation
    and (later.counter == earlier.counter + 1 or (earlier.counter == 15 and later.counter == 0))
    and later.carried == earlier.owed
    and not earlier.is_last
}

// The link of `after` names `before`, and what was there can't be seen any more: it's unreadable,
// or a later generation has written over it.
pub spec fn is_obscured(memory: Memory, before: Slot, after: Slot) -> Bool {
  memory.header(after) is some(later)
    and later.link is some(link)
    and link == before % 256
    and (memory.contents[before] is :unreadable
      or (memory.header(before) is some(newer) and newer.generation > later.generation))
}

// The dump has its full length, the pages agree, and no other could stand on either side.
pub spec fn is_certain(memory: Memory, before: Slot, after: Slot) -> Bool {
  not memory.is_short
    and agree(memory, before, after)
    and (every other in 0..slot_count {
      if agree(memory, other, after) or is_obscured(memory, other, after) { other == before }
    })
    and (every other in 0..slot_count {
      if agree(memory, before, other) { other == after }
    })
}

pub spec fn has_certain_predecessor(memory: Memory, after: Slot) -> Bool {
  any before in 0..slot_count { is_certain(memory, before, after) }
}

pub spec fn has_certain_successor(memory: Memory, before: Slot) -> Bool {
  any after in 0..slot_count { is_certain(memory, before, after) }
}

fn continues(memory: Memory, before: Slot, after: Slot) -> Bool {
  claim result == agree(memory, before, after)

  later = memory.header(after) else return false
  if later.link != u8(before % bank_size) { return false }
  earlier = memory.header(before) else return false
  not earlier.is_last
    and earlier.generation == later.generation
    and (earlier.counter + 1) % counter_period == later.counter
    and earlier.owed == later.carried
}

fn may_precede(memory: Memory, before: Slot, after: Slot) -> Bool {
  claim result == (agree(memory, before, after) or is_obscured(memory, before, after))

  later = memory.header(after) else return false
  if later.link != u8(before % bank_size) { return false }
  match memory.contents[before] {
    :blank => false
    :unreadable => true
    :written(earlier) =>
      earlier.header.generation > later.generation or continues(memory, before, after)
  }
}

// Returns each page that the evidence allows before this one.
pub fn possible_predecessors(memory: Memory, after: Slot) -> List<Slot> {
  claim every slot in 0..slot_count {
    result.has(slot) == (agree(memory, slot, after) or is_obscured(memory, slot, after))
  }

  claim every i in 1..result.size { result[i - 1] < result[i] }

  var slots = List<Slot>()
  for slot in 0..slot_count {
    if may_precede(memory, slot, after) { slots.push(slot) }
  }

  slots
}

// Returns each readable page that the evidence allows after this one.
pub fn possible_successors(memory: Memory, before: Slot) -> List<Slot> {
  claim every slot in 0..slot_count { result.has(slot) == agree(memory, before, slot) }
  claim every i in 1..result.size { result[i - 1] < result[i] }

  var slots = List<Slot>()
  for slot in 0..slot_count {
    if continues(memory, before, slot) { slots.push(slot) }
  }

  slots
}

// Returns the page after this one, if the join is certain.
pub fn successor(memory: Memory, before: Slot) -> Slot? {
  claim if result is some(after) { is_certain(memory, before, after) }
  claim every after in 0..slot_count {
    if is_certain(memory, before, after) { result == after }
  }

  if memory.is_short { return none }
  [after] = possible_successors(memory, before) else return none
  if possible_predecessors(memory, after).size == 1 { after } else { none }
}

// Suppose that the scale really wrote `after` next after `actual`, and that damage has since made
// any pages at all unreadable, or a later generation has written over any but `after`. Then `after`
// is never joined to another page in place of `actual`.
pub proof fn damage_never_misleads(
  healthy: Memory,
  damaged: Memory,
  actual: Slot,
  after: Slot,
  chosen: Slot,
) {
  require agree(healthy, actual, after)
  require every slot in 0..slot_count {
    damaged.contents[slot] is :unreadable
      or damaged.header(slot) == healthy.header(slot)
      or (slot != after
        and damaged.header(slot) is some(newer)
        and healthy.header(after) is some(later)
        and newer.generation > later.generation)
  }

  claim if is_certain(damaged, chosen, after) { chosen == actual }
}
