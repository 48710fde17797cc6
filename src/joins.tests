import ./helpers { damaged, intact, memory_of }
import ./page { Content, Header }

// These fit together when the earlier one is page 5, 261, 517 or 773.
fn earlier() -> Header { Header { generation: 7, counter: 3, link: 200, owed: 4 } }
fn later() -> Header { Header { generation: 7, counter: 4, link: 5, carried: 4 } }

fn pair_with(slot: Slot, content: Content) -> Memory {
  memory_of([(261, intact(earlier())), (40, intact(later())), (slot, content)])
}

test "pages that agree are joined, even if a body is damaged" {
  expect successor(pair_with(0, :blank), 261) == 40
  expect successor(pair_with(0, :blank), 40) is none
  expect successor(pair_with(261, damaged(earlier())), 261) == 40
}

test "the counter wraps" {
  memory = memory_of([
    (5, intact(Header { ..earlier(), counter: 15 })),
    (6, intact(Header { ..later(), counter: 0 })),
  ])
  expect successor(memory, 5) == 6
}

test "any one disagreement prevents a join" {
  header = each(
    Header { ..later(), link: 6 },
    Header { ..later(), link: none },
    Header { ..later(), counter: 5 },
    Header { ..later(), carried: 3 },
    Header { ..later(), generation: 6 },
    Header { ..later(), generation: 8 },
  )
  expect successor(pair_with(40, intact(header)), 261) is none
}

test "any one disagreement rules out a page in another bank" {
  header = each(
    Header { ..earlier(), counter: 2 },
    Header { ..earlier(), owed: 5 },
    Header { ..earlier(), generation: 6 },
    Header { ..earlier(), is_last: true },
  )
  expect successor(pair_with(517, intact(header)), 261) == 40
  expect successor(pair_with(517, intact(header)), 517) is none
}

test "a lookalike in another bank makes the join ambiguous" {
  memory = pair_with(517, each(intact(earlier()), damaged(earlier())))
  expect possible_predecessors(memory, 40) == [261, 517]
  expect successor(memory, 261) is none and successor(memory, 517) is none
}

test "a page in another bank that's unreadable or from a later week makes the join ambiguous" {
  memory = pair_with(773, each(Content.unreadable, intact(Header { generation: 8 })))
  expect possible_predecessors(memory, 40) == [261, 773]
  expect successor(memory, 261) is none
}

test "an unreadable page that the link doesn't name makes no difference" {
  expect successor(pair_with(774, :unreadable), 261) == 40
}

test "two pages that would both continue one are both refused" {
  memory = pair_with(41, intact(later()))
  expect possible_successors(memory, 261) == [40, 41]
  expect successor(memory, 261) is none
}
