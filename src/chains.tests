import ./helpers { damaged, intact, memory_of }
import ./page { Content, Header }

fn first() -> Content { intact(Header { generation: 1 }) }

fn after(slot: Slot, counter: page.Counter, generation: u16 = 1) -> Header {
  Header { generation, counter, link: u8(slot % 256) }
}

test "interleaved chains are pulled apart, and pass through a damaged body" {
  memory = memory_of([
    (900, first()),
    (10, first()),
    (11, damaged(after(900, 1))),
    (12, intact(after(10, 1))),
    (3, intact(after(11, 2))),
  ])
  expect rebuild(memory) == [[10, 12], [900, 11, 3]]
}

test "an unreadable page breaks its chain in two" {
  memory =
    memory_of([(1, first()), (2, :unreadable), (3, intact(after(2, 2))), (4, intact(after(3, 3)))])
  expect rebuild(memory) == [[1], [3, 4]]
}

test "a leftover that fits in every way but its generation stays apart" {
  memory = memory_of([(1, first()), (2, intact(after(1, 1, generation: 0)))])
  expect rebuild(memory) == [[1], [2]]
}

test "no join is made in a loop" {
  memory = memory_of(List.filled_by(16, at => (Slot(at), intact(after((at + 15) % 16, at)))))
  expect joins.successor(memory, 15) == 0
  expect rebuild(memory) == List.filled_by(16, at => List.filled(1, Slot(at)))
}

test "a blank memory has no chains" { expect rebuild(memory_of([])) == [] }
