import ./helpers {
  closing, damaged, definition, intact, memory_of, opening, short_memory_of, weighing,
}
import ./page { Body, Header }

fn Rescue.tables(self) -> List<Text> {
  @sessions.map(session => {
    rows = session.rows.map(row => row.values.map(value => value.cell()).join("="))
    "{session.definition.title}: {rows.join(" ")}"
  })
}

fn Rescue.leftovers(self) -> List<(Reason, List<Slot>)> {
  @fragments.map(fragment => (fragment.reason, fragment.pages))
}

test "sessions are recovered whole, in the order of their titles" {
  rescued = rescue(memory_of([
    (5, opening("Steers", "S1", "S2")),
    (6, opening("Heifers", "H1", "H2")),
    (7, closing(5, 5200, weighing("S3", 5300))),
    (8, closing(6, 3200, weighing("H3", 3300))),
  ]))
  expect rescued.tables()
    == ["Heifers: H1=300.0 H2=320.0 H3=330.0", "Steers: S1=300.0 S2=520.0 S3=530.0"]
  expect rescued.fragments == [] and rescued.sessions.all(session => session.losses == [])
}

test "sessions with one title are in the order of their first pages" {
  rescued = rescue(memory_of([
    (900, opening("Steers", "C1", "C2")),
    (6, opening("Steers", "B1", "B2")),
    (5, opening("Steers", "A1", "A2")),
    (1, closing(900 % 256, 5200, weighing("C3", 5300))),
  ]))
  expect rescued.sessions.map(session => session.pages[0]) == [5, 6, 900]
}

test "where two sessions could swap their endings, neither animal gets a weight" {
  rescued = rescue(memory_of([
    (5, opening("Steers", "S1", "S2")),
    (261, opening("Heifers", "H1", "H2")),
    (7, closing(5, 5200, weighing("S3", 5300))),
    (8, closing(5, 3200, weighing("H3", 3300))),
  ]))
  expect rescued.tables() == ["Heifers: H1=300.0", "Steers: S1=300.0"]
  expect rescued.leftovers() == [(:ambiguous_join, [7]), (:ambiguous_join, [8])]
  expect rescued.sessions[1].losses == [:first_half(5, [2, 'S', '2'])]
}

test "the only readable fit isn't taken when the real page may be the unreadable one" {
  rescued = rescue(memory_of([
    (5, :unreadable),
    (261, opening("Heifers", "H1", "H2")),
    (7, closing(5, 5200, weighing("S3", 5300))),
  ]))
  expect rescued.tables() == ["Heifers: H1=300.0"]
  expect rescued.leftovers() == [(:ambiguous_join, [7])]
}

test "erased pages neither finish a current session nor make one of their own" {
  rescued = rescue(memory_of([
    (5, opening("Steers", "S1", "S2")),
    (7, closing(5, 5200, weighing("S3", 5300), generation: 1)),
    (10, opening("Last year", "L1", "L2", generation: 1)),
    (11, closing(10, 3200, weighing("L3", 3300), generation: 1)),
  ]))
  expect rescued.tables() == ["Steers: S1=300.0"]
  expect rescued.leftovers() == [(:erased, [7]), (:erased, [10, 11])]
}

test "a chain without its first page's fields is a fragment" {
  rescued = rescue(memory_of([
    (5, damaged(Header { generation: 2, owed: 3 })),
    (6, :unreadable),
    (7, closing(5, 5200, weighing("S3", 5300))),
    (8, closing(6, 3200, weighing("H3", 3300))),
    (9, intact(Header { generation: 2 }, Body { records: [weighing("X1", 1)] })),
  ]))
  expect rescued.sessions == []
  expect rescued.leftovers()
    == [(:fields_lost, [5, 7]), (:predecessor_lost, [8]), (:fields_lost, [9])]
}

test "a page whose records don't fit the fields is cut off, with the weight that it would supply" {
  rescued = rescue(memory_of([
    (5, opening("Steers", "S1", "S2")),
    (7, closing(5, 5200, record.encode([:whole(1)]))),
    (9, intact(Header { generation: 2 }, Body { records: [definition("Odd"), [0x82]] })),
  ]))
  expect rescued.tables() == ["Steers: S1=300.0"]
  expect rescued.leftovers() == [(:wrong_fields, [7]), (:wrong_fields, [9])]
  expect rescued.fragments[0].findings[0] is :second_half(7, _)
}

test "in a short dump, first pages keep their reasons, and a session of one page can be complete" {
  closed = Header { generation: 2, is_last: true }
  dump = short_memory_of([
    (5, intact(closed, Body { records: [definition("Bulls"), weighing("B1", 9000)] })),
    (6, intact(closed, Body { records: [weighing("X1", 1)] })),
    (7, intact(closed, Body { records: [definition("Odd"), [0x82]] })),
    (8, closing(99, 5200, weighing("S3", 5300))),
  ])
  rescued = rescue(dump)
  expect rescued.tables() == ["Bulls: B1=900.0"] and rescued.sessions[0].is_complete(dump)
  expect rescued.leftovers() == [(:fields_lost, [6]), (:wrong_fields, [7]), (:short_dump, [8])]
}

test "pages that link in a loop give no weighing across any of their joins" {
  body = Body { ending: record.encode([:tenths(1)]), beginning: record.encode([:label("A")]) }
  rescued = rescue(memory_of(List.filled_by(16, at => {
    header = Header { generation: 2, counter: at, link: u8((at + 15) % 16), carried: 3, owed: 3 }
    (Slot(at), intact(header, body))
  })))

  expect rescued.sessions == [] and rescued.fragments.size == 16
  for fragment in rescued.fragments {
    expect fragment.reason is :ambiguous_join
    expect fragment.findings is [:second_half(_, _), :first_half(_, _)]
  }
}
