import ./helpers { damaged, intact, memory_of }
import ./page { Body, Header }

// Three pages, with a record across each of the two joins.
fn three_pages(is_middle_damaged: Bool) -> Memory {
  middle = Header { generation: 1, counter: 1, link: 10, carried: 2, owed: 1 }
  memory_of([
    (10, intact(Header { generation: 1, owed: 2 }, Body { records: [[1]], beginning: [2] })),
    (
      20,
      if is_middle_damaged {
        damaged(middle)
      } else {
        intact(middle, Body { ending: [3, 4], beginning: [5] })
      },
    ),
    (
      30,
      intact(
        Header { generation: 1, counter: 2, link: 20, carried: 1 },
        Body { ending: [6], records: [[7]] },
      ),
    ),
  ])
}

fn whole(begins_on: Slot, ends_on: Slot, bytes: [u8]) -> Finding {
  :record(Record { begins_on, ends_on, bytes })
}

test "a record that straddles a join is put back together" {
  expect read(three_pages(false), [10, 20, 30])
    == [whole(10, 10, [1]), whole(10, 20, [2, 3, 4]), whole(20, 30, [5, 6]), whole(30, 30, [7])]
}

test "the halves on each side of a damaged page stay apart" {
  expect read(three_pages(true), [10, 20, 30]) == [
    whole(10, 10, [1]),
    :first_half(10, [2]),
    :damaged_page(20),
    :second_half(30, [6]),
    whole(30, 30, [7]),
  ]
}

test "the halves at the ends of a chain stay apart" {
  expect read(three_pages(false), [20]) == [:second_half(20, [3, 4]), :first_half(20, [5])]
}
