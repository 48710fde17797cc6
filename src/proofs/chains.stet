// What makes some pages a chain.
part of chains

pub spec fn is_chain(memory: Memory, slots: [Slot]) -> Bool {
  slots.size > 0
    and memory.header(slots[0]) is not none
    and every i in 1..slots.size { joins.is_certain(memory, slots[i - 1], slots[i]) }
}

pub spec fn times_in(slots: [Slot], slot: Int) -> Int { slots.count(each => each == slot) }

// No certain join leads on from its last page.
pub spec fn runs_to_the_end(memory: Memory, slots: [Slot]) -> Bool {
  slots.last() is some(last) and not joins.has_certain_successor(memory, last)
}

// No page has been placed ahead of the one that it certainly follows.
spec fn is_placed_in_order(memory: Memory, is_placed: [Bool]) -> Bool {
  is_placed.size == slot_count and every before in 0..slot_count {
    every after in 0..slot_count {
      if joins.is_certain(memory, before, after) and is_placed[after] { is_placed[before] }
    }
  }
}

pub proof fn has_one_generation(memory: Memory, slots: [Slot]) {
  require is_chain(memory, slots)
  claim every slot in slots {
    memory.header(slot)?.generation == memory.header(slots[0])?.generation
  }

  if slots.size > 1 { has_one_generation(memory, slots[..slots.size - 1]) }
}
