fn middle_header() -> Header {
  Header { generation: 0x0102, counter: 9, link: 77, carried: 2, owed: 3 }
}

fn middle_body() -> Body {
  Body { ending: [1, 2], records: [[3], [4, 5]], beginning: [6] }
}

// Makes both checksums right again after an edit.
fn reseal(edit bytes: List<u8>) {
  bytes.store_be32(8, crc.crc32(0, bytes[16..min(16 + Int(bytes[7]), 128)]))
  bytes.store_be32(12, crc.crc32(0, bytes[..12]))
}

test "a page has the layout that README.md gives" {
  bytes = encode(middle_header(), middle_body())
  expect bytes.size == 128
  expect bytes[..8] == [0xc5, 0x90, 1, 2, 77, 2, 3, 9]
  expect bytes[16..26] == [1, 2, 1, 3, 2, 4, 5, 4, 6, 0xff]
  expect encode(Header { generation: 1, is_last: true }, Body {})[1] == 3
}

type Piece = List<u8> where it.size <= 20
type Pieces = List<Piece> where it.size <= 3

test "a page reads back as it was written" (
  generation: u16,
  counter: Counter,
  link: u8?,
  is_last: Bool,
  ending: Piece,
  records: Pieces,
  straddler: Piece,
  cut: u8,
) {
  kept = Int(cut) % max(straddler.size, 1)
  body = Body { ending, records: records.map(record => record), beginning: copy straddler[..kept] }
  header = Header {
    generation,
    counter,
    link,
    is_last,
    carried: u8(ending.size),
    owed: u8(straddler.size - kept),
  }

  expect decode(encode(header, body)) == :written(Page { header, body })
}

test "a flipped bit spoils the part of the page that it's in" {
  var bytes = encode(middle_header(), middle_body())
  at = each(0..25)
  bytes[at] ^= u8(1) << each(0..8)
  if at < header_size {
    expect decode(bytes) == :unreadable
  } else {
    expect decode(bytes) == :written(Page { header: middle_header(), body: none })
  }
}

test "only a page that was never written is blank" {
  expect decode(List.filled(page_size, blank_byte)) == :blank
  expect decode(List.filled(page_size, u8(0))) == :unreadable
}

test "a body that disagrees with its header is damaged, though its checksum is right" {
  var bytes = encode(middle_header(), middle_body())
  (at, byte) = each((5, 200), (6, 0), (6, 4), (7, 113))
  bytes[at] = u8(byte)
  reseal(edit bytes)
  expect decode(bytes) is :written(Page { body: none, .. })
}
