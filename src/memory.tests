// A dump whose first pages are empty, and have these generation marks.
fn dump_with_marks(generations: [u16]) -> List<u8> {
  var dump = generations.flat_map(generation => page.encode(Header { generation }, Body {}))
  dump.grow_to(dump_size, page.blank_byte)
  dump
}

test "the current generation is the highest, wherever its page is" {
  expect Memory.read(dump_with_marks([3, 65535, 0])).current_generation() == 65535
  expect Memory.read(dump_with_marks([0])).current_generation() == 0
  expect Memory.read(dump_with_marks([])).current_generation() is none
}

test "the pages that a short dump lacks are unreadable" {
  memory = Memory.read(dump_with_marks([7])[..3 * page_size - 1])
  expect memory.header(0) == Header { generation: 7 } and memory.body(0) == Body {}
  expect memory.contents[1] == :blank
  expect memory.contents[2..].all(content => content == :unreadable)
}
