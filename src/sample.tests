import ./joins
import ./memory { Memory }

fn healthy() -> Plan {
  Plan { seed: 1, sessions: 7, head: 60, damage: 0, crossings: 0 }
}

fn ambiguous_joins(plan: Plan) -> Int {
  made = make(plan)
  written = Memory.read(made.dump)
  made.current.sum(
    truth => truth.slots.count(slot => joins.possible_predecessors(written, slot).size > 1)
  )
}

test "a seed always gives the same dump" {
  expect make(healthy()) == make(healthy())
  expect make(healthy()).dump != make(Plan { ..healthy(), seed: 2 }).dump
}

test "a sample has leftovers, and its last session was never closed" {
  made = make(healthy())
  written = Memory.read(made.dump)
  generations = written.contents.filter_map(content => if content is :written(found) {
    some(found.header.generation)
  } else {
    none
  })

  expect Set.of(generations) == Set.of([u16(40), 41, 42])
  expect made.current.map(truth => truth.slots.any(slot => written.header(slot)?.is_last == true))
    == [true, true, true, true, true, true, false]
}

test "each crossing makes two joins ambiguous" {
  expect ambiguous_joins(healthy()) == 0
  expect ambiguous_joins(Plan { ..healthy(), crossings: 2 }) == 4
}

test "damage spoils bodies and headers, and never leaves a page blank" {
  before = Memory.read(make(healthy()).dump).contents
  after = Memory.read(make(Plan { ..healthy(), damage: 100 }).dump).contents
  expect after.has(:unreadable)
    and after.any(content => content is :written(page.Page { body: none, .. }))
  expect after.map(content => content is :blank) == before.map(content => content is :blank)
}

test "sessions that don't fit in the memory are refused" {
  expect make(Plan { ..healthy(), sessions: 1024, head: 0 }).current.size == 1024
  expect make(Plan { ..healthy(), head: 2000 }) fails MemoryFull {}
}
