// What a page's bytes say. This restates README.md's table, and so shares no constants with the
// code.
part of page

spec fn has_sound_header(bytes: [u8]) -> Bool {
  bytes.size == 128 and bytes[0] == 0xc5 and crc.crc32(0, bytes[..12]) == bytes.load_be32(12)
}

spec fn spells_header(bytes: [u8], header: Header) -> Bool {
  has_sound_header(bytes)
    and header.counter == bytes[1] / 16
    and (if header.link is some(link) {
      bytes[1] % 2 == 0 and link == bytes[4]
    } else {
      bytes[1] % 2 == 1
    })
    and header.is_last == (bytes[1] / 2 % 2 == 1)
    and header.generation == 256 * Int(bytes[2]) + bytes[3]
    and header.carried == bytes[5]
    and header.owed == bytes[6]
}

spec fn framed(records: [List<u8>]) -> [u8] {
  records.flat_map(record => [u8.wrap(record.size)] + record)
}

// The used bytes are the end of one record, then whole records, and then the start of another.
spec fn lays_out(stored: [u8], header: Header, body: Body) -> Bool {
  cut_size = body.beginning.size + header.owed
  body.ending.size == header.carried
    and (every record in body.records { record.size <= 255 })
    and cut_size <= 255
    and (header.owed > 0 or body.beginning.size == 0)
    and stored
      == body.ending
        + framed(body.records)
        + if header.owed > 0 { [u8.wrap(cut_size)] + body.beginning } else { [] }
}

spec fn spells_body(bytes: [u8], header: Header, body: Body) -> Bool {
  bytes.size == 128
    and bytes[7] <= 112
    and crc.crc32(0, bytes[16..16 + Int(bytes[7])]) == bytes.load_be32(8)
    and lays_out(bytes[16..16 + Int(bytes[7])], header, body)
}

// The content is all that the bytes say, and nothing else.
pub spec fn spells(bytes: [u8], content: Content) -> Bool {
  match content {
    :blank => every byte in bytes { byte == 0xff }
    :unreadable => not has_sound_header(bytes) and any byte in bytes { byte != 0xff }
    :written(page) => spells_header(bytes, page.header)
      and if page.body is some(body) {
        spells_body(bytes, page.header, body)
      } else {
        every body: Body { not spells_body(bytes, page.header, body) }
      }
  }
}
