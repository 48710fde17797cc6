// One page of the scale's memory. README.md gives the layout.
//
// The header and the body have separate checksums, so a page whose body is damaged can still hold
// its place in a chain.
part proofs/page

import crc

pub const page_size = 128
const header_size = 16
pub const body_size = page_size - header_size
pub const counter_period = 16

const page_marker: u8 = 0xc5
const first_flag: u8 = 1
const last_flag: u8 = 2

// What flash memory holds until it's written.
pub const blank_byte: u8 = 0xff

pub type Counter = Int where 0 <= it < counter_period

pub data Header {
  generation: u16,
  counter: Counter = 0,

  // The position of the page before this one, within a bank. A session's first page has none.
  link: u8? = none,
  is_last: Bool = false,

  // How many bytes of this page finish a record that began on the page before.
  carried: u8 = 0,

  // How many bytes of this page's last record are on the next page.
  owed: u8 = 0,
}

// The records on a page, without their length bytes. `ending` and `beginning` are the halves of the
// records that straddle its two edges.
pub data Body { ending: List<u8> = [], records: List<List<u8>> = [], beginning: List<u8> = [] }
  where ending.size <= body_size and beginning.size <= body_size

// A damaged page has no body.
pub data Page { header: Header, body: Body? }

// What one place in the memory holds. It's unreadable if even its header is damaged.
pub type Content = blank | unreadable | written(Page)

pub fn encode(header: Header, body: Body) -> List<u8> {
  require body.ending.size == header.carried
  require header.owed > 0 or body.beginning.is_empty()

  var stored = copy body.ending
  for record in body.records {
    stored.push(u8(record.size))
    stored.extend(record)
  }

  if header.owed > 0 {
    stored.push(u8(body.beginning.size + header.owed))
    stored.extend(body.beginning)
  }

  if stored.size > body_size { panic("the records don't fit on a page") }
  var flags = u8(header.counter) << 4
  if header.link is none { flags |= first_flag }
  if header.is_last { flags |= last_flag }
  var bytes: List<u8> = [page_marker, flags]
  bytes.put_be16(header.generation)
  bytes.extend([header.link else 0, header.carried, header.owed, u8(stored.size)])
  bytes.put_be32(crc.crc32(0, stored))
  bytes.put_be32(crc.crc32(0, bytes))
  bytes.extend(stored)
  bytes.grow_to(page_size, blank_byte)
  bytes
}

pub fn decode(bytes: [u8]) -> Content {
  require bytes.size == page_size
  claim spells(bytes, result)

  if bytes.all(byte => byte == blank_byte) { return :blank }
  if bytes[0] != page_marker or crc.crc32(0, bytes[..12]) != bytes.load_be32(12) {
    return :unreadable
  }

  flags = bytes[1]
  header = Header {
    generation: bytes.load_be16(2),
    counter: flags >> 4,
    link: if (flags & first_flag) == 0 { bytes[4] } else { none },
    is_last: (flags & last_flag) != 0,
    carried: bytes[5],
    owed: bytes[6],
  }

  if bytes[header_size..].slice(0, bytes[7]) is some(stored)
      and crc.crc32(0, stored) == bytes.load_be32(8) {
    return :written(Page { header, body: split_body(header, stored) })
  }

  :written(Page { header, body: none })
}

// Returns none if the records' lengths disagree with the boundaries that the header gives.
fn split_body(header: Header, stored: [u8]) -> Body? {
  require stored.size <= body_size
  claim if result is some(body) { lays_out(stored, header, body) }
  claim every body: Body {
    if lays_out(stored, header, body) { result == body }
  }

  var body = Body { ending: copy try stored.slice(0, header.carried) }
  var at = Int(header.carried)
  while at < stored.size {
    invariant if at <= stored.size {
      stored[..at] == body.ending + framed(body.records) and body.beginning.size == 0
    } else {
      body.beginning.size + at - stored.size <= 255
        and stored
          == body.ending
            + framed(body.records)
            + [u8.wrap(body.beginning.size + at - stored.size)]
            + body.beginning
    }

    invariant every whole: Body {
      if lays_out(stored, header, whole) {
        body.ending == whole.ending
          and body.records.is_prefix_of(whole.records)
          and (at <= stored.size or (body == whole and at - stored.size == header.owed))
      }
    }

    end = at + 1 + stored[at]
    if end > stored.size {
      body.beginning = copy stored[at + 1..]
    } else {
      body.records.push(copy stored[at + 1..end])
    }

    at = end
  }

  if at - stored.size == header.owed { body } else { none }
}
