// Builds memories by hand for the tests of other modules.
import ./memory { Memory, Slot, slot_count }
import ./page { Body, Content, Header, Page }

// Every other page is blank.
pub fn memory_of(pages: [(Slot, Content)]) -> Memory {
  var contents = List.filled(slot_count, Content.blank)
  for (slot, content) in pages { contents[slot] = content }
  Memory { contents }
}

pub fn intact(header: Header, body: Body = Body {}) -> Content {
  :written(Page { header, body })
}

pub fn damaged(header: Header) -> Content { :written(Page { header, body: none }) }
