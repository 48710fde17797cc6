// Builds memories and rolls by hand for the tests of other modules.
import csv
import ./memory { Memory, Slot, slot_count }
import ./page { Body, Content, Header, Page }
import ./record { Definition, Field, Label }
import ./rescue
import ./roll { Roll }
import ./roll_call { RollCall }

// The dump has its full length, and every other page is blank.
pub fn memory_of(pages: [(Slot, Content)]) -> Memory {
  var contents = List.filled(slot_count, Content.blank)
  for (slot, content) in pages { contents[slot] = content }
  Memory { contents, is_short: false }
}

pub fn intact(header: Header, body: Body = Body {}) -> Content { :written(Page { header, body }) }

pub fn damaged(header: Header) -> Content { :written(Page { header, body: none }) }

pub fn weighing(tag: Label, tenths: u16) -> List<u8> {
  record.encode([:label(tag), :tenths(tenths)])
}

pub fn definition(title: Label) -> List<u8> {
  fields: List<Field> = [
    Field { name: "tag", kind: :label },
    Field { name: "weight", kind: :tenths },
  ]
  Definition { title, fields }.encode()
}

// A session's first page. It has one whole weighing, and then a tag whose weight is on the next
// page.
pub fn opening(title: Label, whole: Label, cut: Label, generation: u16 = 2) -> Content {
  intact(
    Header { generation, owed: 3 },
    Body {
      records: [definition(title), weighing(whole, 3000)],
      beginning: record.encode([:label(cut)]),
    },
  )
}

// The last page of a session, which begins with the weight that `opening` owes.
pub fn closing(link: u8, owed_weight: u16, last: List<u8>, generation: u16 = 2) -> Content {
  intact(
    Header { generation, counter: 1, link, is_last: true, carried: 3 },
    Body { ending: record.encode([:tenths(owed_weight)]), records: [last] },
  )
}

// The bytes that read back as `memory_of(pages)`.
pub fn dump_of(pages: [(Slot, Content)]) -> List<u8> {
  memory_of(pages).contents.flat_map(content => match content {
    :blank => List.filled(page.page_size, page.blank_byte)
    :unreadable => List.filled(page.page_size, u8(0))
    :written(Page { header, body }) =>
      page.encode(header, body else panic("damage the bytes instead"))
  })
}

// What's read from the dump of those pages once it has lost its last byte.
pub fn short_memory_of(pages: [(Slot, Content)]) -> Memory {
  Memory.read(dump_of(pages)[..memory.dump_size - 1])
}

// Reads a sheet back, without the marks that protect its cells from a spreadsheet.
pub fn cells_of(sheet: Str) -> List<List<Text>> {
  csv.rows(sheet, ',').map(row => row.map(cell => csv.unescape_formula(cell)))
}

// A first page with these tags' weighings, and no cut record.
pub fn first_page(title: Label, tags: [Label], is_last: Bool = false) -> Content {
  records = [definition(title)] + tags.map(tag => weighing(tag, 3000))
  intact(Header { generation: 2, is_last }, Body { records })
}

// A current page whose link names only blank pages, so that it's a fragment.
pub fn loose_page(take records: List<List<u8>>) -> Content {
  intact(Header { generation: 2, counter: 9, link: 255 }, Body { records })
}

pub fn loose_tags(tags: [Label]) -> Content { loose_page(tags.map(tag => weighing(tag, 4000))) }

// The pages go in the first slots, so fragments are numbered in this order.
pub fn in_order(pages: [Content]) -> List<(Slot, Content)> {
  List.filled_by(pages.size, at => (Slot(at), pages[at]))
}

// Writes out a roll from a short form, as in "Steers: S1 S2; Cows: C1".
pub fn roll_file(sessions: Str) -> Text {
  var file = "session,tag\n"
  for session in sessions.split(';') {
    (title, tags) = session.cut(':')
    for tag in (tags else "").words() { file.add("{title},{tag}\n") }
  }

  file
}

pub fn roll_of(sessions: Str) -> Roll { Roll.read(roll_file(sessions)) }

// Rescues a memory that has these pages in its first slots, and calls the roll on it.
pub fn call_roll_on(pages: [Content], book: Roll) -> RollCall {
  dump = memory_of(in_order(pages))
  roll_call.call(dump, rescue.rescue(dump), book)
}
