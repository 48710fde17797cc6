// The scale's whole memory, as a dump gives it.
import ./page { Body, Content, Header, page_size }

pub const bank_size = 256
pub const slot_count = 4 * bank_size
pub const dump_size = slot_count * page_size

// A page's place in the memory. Users see it as the page's number.
pub type Slot = Int where 0 <= it < slot_count

// A short dump may have lost its bytes anywhere, so any of its pages may be out of place.
pub data Memory { contents: List<Content>, is_short: Bool } where contents.size == slot_count

// The pages that a short dump lacks count as its last ones. They're unreadable and not blank, since
// any of them may have been written.
pub fn Memory.read(dump: [u8]) -> Memory {
  require dump.size <= dump_size
  claim result.is_short == (dump.size < 131_072)
  claim every slot in 0..slot_count {
    if 128 * (slot + 1) <= dump.size {
      page.spells(dump[128 * slot..128 * (slot + 1)], result.contents[slot])
    } else {
      result.contents[slot] is :unreadable
    }
  }

  Memory {
    contents: List.filled_by(slot_count, slot => {
      bytes = dump.slice(slot * page_size, (slot + 1) * page_size) else return :unreadable
      page.decode(bytes)
    }),
    is_short: dump.size < dump_size,
  }
}

// The other modules' claims see the pages through this and `body`, so each has a claim of its own.
pub fn Memory.header(self, slot: Slot) -> Header? {
  claim match @contents[slot] {
    :written(written) => result == written.header
    :blank | :unreadable => result is none
  }

  if @contents[slot] is :written(written) { written.header } else { none }
}

// Returns none unless the page is intact.
pub fn Memory.body(self, slot: Slot) -> read Body? {
  claim match @contents[slot] {
    :written(written) => result == written.body
    :blank | :unreadable => result is none
  }

  :written(written) = @contents[slot] else return none
  written.body
}

// Each erase raises the mark, so the highest is the current one.
pub fn Memory.current_generation(self) -> u16? {
  claim every slot in 0..slot_count {
    if @header(slot) is some(header) { result is some(current) and header.generation <= current }
  }

  claim if result is some(current) {
    any slot in 0..slot_count { @header(slot)?.generation == current }
  }

  var highest: u16? = none
  for slot in 0..slot_count {
    header = @header(slot) else continue
    highest = max(highest else header.generation, header.generation)
  }

  highest
}

pub fn Memory.unreadable(self) -> List<Slot> {
  claim every slot in 0..slot_count { result.has(slot) == (@contents[slot] is :unreadable) }
  claim every i in 1..result.size { result[i - 1] < result[i] }

  var slots = List<Slot>()
  for slot in 0..slot_count {
    if @contents[slot] is :unreadable { slots.push(slot) }
  }

  slots
}
