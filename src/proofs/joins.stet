// When a join is certain, and why damage can't make a false one.
part of joins

// The two headers agree in every way that `after` continues `before`.
pub spec fn agree(memory: Memory, before: Slot, after: Slot) -> Bool {
  memory.header(before) is some(earlier)
    and memory.header(after) is some(later)
    and later.link is some(link)
    and link == before % 256
    and later.generation == earlier.generation
    and (later.counter == earlier.counter + 1 or (earlier.counter == 15 and later.counter == 0))
    and later.carried == earlier.owed
    and not earlier.is_last
}

// The link of `after` names `before`, and what was there can't be seen any more: it's unreadable,
// or a later generation has written over it.
pub spec fn is_obscured(memory: Memory, before: Slot, after: Slot) -> Bool {
  memory.header(after) is some(later)
    and later.link is some(link)
    and link == before % 256
    and (memory.contents[before] is :unreadable
      or (memory.header(before) is some(newer) and newer.generation > later.generation))
}

// The dump has its full length, the pages agree, and no other could stand on either side.
pub spec fn is_certain(memory: Memory, before: Slot, after: Slot) -> Bool {
  not memory.is_short
    and agree(memory, before, after)
    and (every other in 0..slot_count {
      if agree(memory, other, after) or is_obscured(memory, other, after) { other == before }
    })
    and (every other in 0..slot_count {
      if agree(memory, before, other) { other == after }
    })
}

pub spec fn has_certain_predecessor(memory: Memory, after: Slot) -> Bool {
  any before in 0..slot_count { is_certain(memory, before, after) }
}

pub spec fn has_certain_successor(memory: Memory, before: Slot) -> Bool {
  any after in 0..slot_count { is_certain(memory, before, after) }
}

// Suppose that the scale really wrote `after` next after `actual`, and that damage has since made
// any pages at all unreadable, or a later generation has written over any but `after`. Then `after`
// is never joined to another page in place of `actual`.
pub proof fn damage_never_misleads(
  healthy: Memory,
  damaged: Memory,
  actual: Slot,
  after: Slot,
  chosen: Slot,
) {
  require agree(healthy, actual, after)
  require every slot in 0..slot_count {
    damaged.contents[slot] is :unreadable
      or damaged.header(slot) == healthy.header(slot)
      or (slot != after
        and damaged.header(slot) is some(newer)
        and healthy.header(after) is some(later)
        and newer.generation > later.generation)
  }

  claim if is_certain(damaged, chosen, after) { chosen == actual }
}
