// Strings the certain joins together into chains of pages.
part proofs/chains

import ./joins
import ./memory { Memory, Slot, slot_count }

// Puts each page that has a readable header into exactly one chain.
pub fn rebuild(memory: Memory) -> List<List<Slot>> {
  claim every chain in result { is_chain(memory, chain) }
  claim every slot in 0..slot_count {
    result.sum(chain => times_in(chain, slot)) == if memory.header(slot) is none { 0 } else { 1 }
  }

  // Every certain join is made, except in a loop. A loop has no page that lacks a predecessor.
  claim every chain in result {
    if joins.has_certain_predecessor(memory, chain[0]) {
      chain.size == 1
    } else {
      runs_to_the_end(memory, chain)
    }
  }

  var has_predecessor = List.filled(slot_count, false)
  for slot in 0..slot_count {
    invariant every after in 0..slot_count {
      has_predecessor[after] == any before in 0..slot { joins.is_certain(memory, before, after) }
    }

    if joins.successor(memory, slot) is some(after) { has_predecessor[after] = true }
  }

  var chains = List<List<Slot>>(), is_placed = List.filled(slot_count, false)
  for start in 0..slot_count {
    invariant every slot in 0..slot_count {
      chains.sum(chain => times_in(chain, slot)) == Int(is_placed[slot])
        and (memory.header(slot) is not none or not is_placed[slot])
    }

    invariant every slot in 0..start {
      memory.header(slot) is none or has_predecessor[slot] or is_placed[slot]
    }

    if memory.header(start) is none or has_predecessor[start] or is_placed[start] { continue }
    chains.push(follow(memory, start, edit is_placed))
  }

  // The pages that are left link to each other in a loop, which the wrapping counter allows. One of
  // those joins has to be false, and nothing says which, so none of them is made.
  for left in 0..slot_count {
    invariant every slot in 0..slot_count {
      chains.sum(chain => times_in(chain, slot))
        == Int(is_placed[slot] or (slot < left and memory.header(slot) is not none))
    }

    if memory.header(left) is not none and not is_placed[left] { chains.push([left]) }
  }

  chains
}

fn follow(memory: Memory, start: Slot, edit is_placed: List<Bool>) -> List<Slot> {
  require is_placed.size == slot_count, not is_placed[start], memory.header(start) is not none
  proved require is_placed_in_order(memory, is_placed)
    and not joins.has_certain_predecessor(memory, start)
  claim is_placed_in_order(memory, is_placed)
  claim result.first() == start and runs_to_the_end(memory, result)
  claim is_chain(memory, result) and is_placed.size == slot_count
  claim every slot in 0..slot_count {
    Int(is_placed[slot]) == Int((old is_placed)[slot]) + times_in(result, slot)
      and (memory.header(slot) is not none or times_in(result, slot) == 0)
  }

  var chain: List<Slot> = [start], last = start
  is_placed[start] = true
  while joins.successor(memory, last) is some(next) and not is_placed[next] {
    invariant is_chain(memory, chain) and chain.last() == last and is_placed.size == slot_count
    invariant is_placed_in_order(memory, is_placed) and is_placed[last] and chain[0] == start
    invariant every after in 0..slot_count {
      not (joins.is_certain(memory, last, after) and is_placed[after])
    }

    chain.push(next)
    is_placed[next] = true
    last = next
  }

  chain
}
