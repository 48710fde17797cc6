// Rescues generated samples, and compares what comes out with what was really weighed.
import ./helpers { cells_of }
import ./joins
import ./memory { Memory, Slot, dump_size }
import ./page { page_size }
import ./record { Value }
import ./rescue
import ./sample { Percent, Plan, Sample, Truth }
import ./sheets

type Sessions = Int where 1 <= it <= 20
type Head = Int where 0 <= it <= 200

// A weighing, and the pages that hold its first and last bytes.
data Placed { values: List<Value>, begins_on: Slot, ends_on: Slot }

fn Placed.cells(self) -> List<Text> { @values.map(value => value.cell()) }

fn Placed.pages(self) -> Text {
  if @begins_on == @ends_on { "{@begins_on}" } else { "{@begins_on} > {@ends_on}" }
}

// Works that out from byte offsets alone: a session is one stream, cut every 112 bytes.
fn placed_rows(truth: Truth) -> List<Placed> {
  var placed = List<Placed>(), offset = 1 + truth.weighings.definition.encode().size
  for values in truth.weighings.rows {
    last_byte = offset + record.encode(values).size
    ends_on = truth.slots.get(last_byte / 112) else break
    placed.push(Placed { values, begins_on: truth.slots[offset / 112], ends_on })
    offset = last_byte + 1
  }

  placed
}

// `joins.successor` is proved to give exactly the certain joins.
fn is_readable(dump: Memory, row: Placed) -> Bool {
  dump.body(row.begins_on) is not none
    and dump.body(row.ends_on) is not none
    and (row.begins_on == row.ends_on or joins.successor(dump, row.begins_on) == row.ends_on)
}

fn check_against_truth(made: Sample, size: Size = dump_size) {
  dump = Memory.read(made.dump[..size])
  rescued = rescue.rescue(dump)
  if dump.current_generation() != 42 { return check_fragments(made, rescued) }

  // A session is recovered if its first page is intact, as far as its first uncertain join.
  recoverable = made.current.filter(truth => dump.body(truth.slots[0]) is not none)
  expect rescued.sessions.size == recoverable.size
  var in_fragments = List<Placed>()
  for fragment in rescued.fragments {
    for found in fragment.findings.filter_map(finding => finding.whole_record()) {
      values = record.decode(found.bytes) else panic("the scale wrote it")
      in_fragments.push(Placed { values, begins_on: found.begins_on, ends_on: found.ends_on })
    }
  }

  all_sheets = sheets.export(dump, rescued)
  for at, truth in recoverable {
    var kept = 1
    while kept < truth.slots.size
        and joins.successor(dump, truth.slots[kept - 1]) == truth.slots[kept] {
      kept += 1
    }

    session = rescued.sessions[at]
    expect session.definition == truth.weighings.definition
    expect session.pages == truth.slots[..kept]
    expected =
      placed_rows(truth).filter(row => session.pages.has(row.ends_on) and is_readable(dump, row))
    expect session.rows.map(row => row.values) == expected.map(row => row.values)

    // So does the file that has its title.
    words = truth.weighings.definition.title.lower_ascii().replace(" ", "-")
    expect all_sheets[at].name == "session-{(at + 1).zero_pad(2)}-{words}.csv"
    expect cells_of(all_sheets[at].text)
      == [truth.weighings.definition.fields.map(field => "{field.name}")]
        + expected.map(row => row.cells())
  }

  // Every other weighing that can be read is in a fragment, and fragments.csv has just those.
  var due = List<List<Text>>()
  for truth in made.current {
    for row in placed_rows(truth) {
      is_in_session = rescued.sessions.any(session => session.pages.has(row.ends_on))
      expect in_fragments.has(row) == (is_readable(dump, row) and not is_in_session)
      if is_readable(dump, row) and not is_in_session { due.push([row.pages()] + row.cells()) }
    }
  }

  listed = cells_of(all_sheets[recoverable.size].text).filter(line => line[3] == "record")
  expect all_sheets[recoverable.size].name == "fragments.csv"
  expect listed.map(line => [line[2]] + line[5..].filter(cell => not cell.is_empty())).sorted()
    == due.sorted()

  check_fragments(made, rescued)
}

// Even among the erased pages, no record is one that the scale never wrote.
fn check_fragments(made: Sample, rescued: rescue.Rescue) {
  written = Set.of((made.current + made.erased).flat_map(truth => truth.weighings.records()))
  for fragment in rescued.fragments {
    for finding in fragment.findings {
      if finding is :record(found) { expect written.has(found.bytes) }
    }
  }

  for session in rescued.sessions {
    for row in session.rows { expect written.has(record.encode(row.values)) }
  }
}

test "a rescue gives all that's certain, and nothing that's false" (
  seed: Int,
  sessions: Sessions,
  head: Head,
  damage: Percent,
  crossings: u8,
) {
  set_time_limit(120s)
  check_against_truth(sample.make(Plan { seed, sessions, head, damage, crossings }))
}

test "a crowded memory with many crossings gives all that's certain, and nothing that's false" {
  set_time_limit(120s)
  check_against_truth(sample.make(Plan {
    seed: each(1..=4),
    sessions: 30,
    head: 180,
    damage: each(0, 3, 20),
    crossings: 40,
  }))
}

test "a dump that was cut short gives all that's certain, and nothing that's false" {
  made = sample.make(Plan { seed: 5, sessions: 20, head: 100, damage: 0, crossings: 20 })
  check_against_truth(made, each(0, 1000, dump_size / 2, dump_size * 3 / 4, dump_size - 5000))
}

type Offset = Int where 0 <= it < dump_size
type PageCount = Int where 1 <= it <= 300
type ByteCount = Int where 1 <= it <= 300

// A splice is as long as some whole pages but starts anywhere, so the pages after it can still be
// read.
type Loss = pages(Slot, PageCount) | splice(Offset, PageCount) | bytes(Offset, ByteCount)

fn Loss.apply(self, edit dump: List<u8>) {
  (at, count) = match self {
    :pages(slot, count) => (slot * page_size, count * page_size)
    :splice(at, count) => (Int(at), count * page_size)
    :bytes(at, count) => (Int(at), Int(count))
  }

  dump.remove_range(min(at, dump.size), min(at + count, dump.size))
}

// Each readable page of the file, with its whole records.
fn pages_in(file: [u8]) -> List<(List<Slot>, List<List<u8>>)> {
  var pages = List<(List<Slot>, List<List<u8>>)>()
  for slot in 0..file.size / page_size {
    :written(found) = page.decode(file[slot * page_size..(slot + 1) * page_size]) else continue
    pages.push(([Slot(slot)], found.body?.records else []))
  }

  pages
}

test "whatever a dump has lost, each page stands alone with all its whole records" (
  seed: Int,
  sessions: Sessions,
  head: Head,
  damage: Percent,
  first_loss: Loss,
  more_losses: List<Loss>,
) {
  set_time_limit(120s)
  made = sample.make(Plan { seed, sessions, head, damage, crossings: 1 })
  var file = copy made.dump
  for loss in [first_loss] + more_losses { loss.apply(edit file) }
  rescued = rescue.rescue(Memory.read(file))
  check_fragments(made, rescued)

  in_sessions = rescued.sessions.map(
    session => (
      session.pages,
      [session.definition.encode()] + session.rows.map(row => record.encode(row.values)),
    )
  )
  in_fragments = rescued.fragments.map(
    fragment => (
      fragment.pages,
      fragment.findings.filter_map(finding => finding.whole_record()?.bytes),
    )
  )
  expect (in_sessions + in_fragments).sorted() == pages_in(file)
}
