// Sorts the chains into recovered sessions and fragments.
import ./chains { is_chain, runs_to_the_end, times_in }
import ./findings { Finding, Record }
import ./joins
import ./memory { Memory, Slot, slot_count }
import ./record { Definition, Value }

pub data Row { source: Record, values: List<Value> }

// `losses` has whatever is on its pages besides whole records.
pub data Session {
  definition: Definition,
  pages: List<Slot>,
  rows: List<Row>,
  losses: List<Finding>,
}

// Why a fragment isn't part of a session.
pub type Reason =
  | erased            // Its generation isn't the current one.
  | fields_lost       // It begins a session, but the definition can't be read.
  | wrong_fields      // Its first page has a record that doesn't fit the session's fields.
  | ambiguous_join    // A page agrees with its first, but the join could be made another way.
  | predecessor_lost  // No readable page agrees with its first.
  | short_dump        // It isn't a first page, and the dump is too short to say what it follows.

pub data Fragment { reason: Reason, pages: List<Slot>, findings: List<Finding> }

pub data Rescue { sessions: List<Session>, fragments: List<Fragment> }

pub fn Session.is_closed(self, memory: Memory) -> Bool {
  @pages.last() is some(last) and memory.header(last)?.is_last == true
}

// It was closed on the scale, and every record of it was recovered.
pub fn Session.is_complete(self, memory: Memory) -> Bool {
  @losses.is_empty() and @is_closed(memory)
}

// The fragments that may belong to a current session.
pub fn Rescue.uncertain(self) -> List<Fragment> {
  @fragments.filter(fragment => fragment.reason is not :erased)
}

pub fn Rescue.erased(self) -> List<Fragment> {
  @fragments.filter(fragment => fragment.reason is :erased)
}

// Nothing current is missing. An unreadable page counts, since it could have been a whole session.
pub fn Rescue.is_complete(self, memory: Memory) -> Bool {
  claim result
    == ((every session in @sessions { session.is_complete(memory) })
      and (every fragment in @fragments { fragment.reason is :erased })
      and every slot in 0..slot_count { memory.contents[slot] is not :unreadable })

  @sessions.all(session => session.is_complete(memory))
    and @uncertain().is_empty()
    and memory.unreadable().is_empty()
}

// The session is one chain of certain joins from a first page, and its rows come from that chain.
spec fn is_sound(memory: Memory, session: Session) -> Bool {
  is_chain(memory, session.pages)
    and (memory.header(session.pages[0]) is some(first) and first.link is none)
    and every row in session.rows {
      findings.is_vouched_for(memory, row.source)
        and row.source.bytes == record.row_bytes(row.values)
        and session.pages.has(row.source.begins_on)
        and session.pages.has(row.source.ends_on)
    }
}

// The fields are those that its own first page defines, and each row has a value for each of them.
spec fn has_own_fields(memory: Memory, session: Session) -> Bool {
  session.pages.first() is some(first)
    and memory.body(first) is some(body)
    and body.records.first() is some(opening)
    and record.defines(opening, session.definition)
    and every row in session.rows { record.fits(row.values, session.definition) }
}

// The rows are all the whole records on its pages after the definition, and the rest are losses.
spec fn has_everything(memory: Memory, session: Session) -> Bool {
  found = findings.found_on(memory, session.pages)
  whole = found.filter_map(finding => finding.whole_record())
  whole.size > 0
    and record.defines(whole[0].bytes, session.definition)
    and session.rows.map(row => row.source) == whole[1..]
    and session.losses == found.filter(finding => finding is not :record(_))
}

spec fn is_current(memory: Memory, slot: Slot) -> Bool {
  memory.header(slot) is some(header) and every other in 0..slot_count {
    if memory.header(other) is some(rival) { rival.generation <= header.generation }
  }
}

// It's an intact first page, with a definition that all its other whole records fit.
spec fn opens_session(memory: Memory, slot: Slot) -> Bool {
  memory.header(slot) is some(header)
    and header.link is none
    and memory.body(slot) is some(body)
    and body.records.size > 0
    and any definition: Definition {
      record.defines(body.records[0], definition)
        and every bytes in body.records[1..] { record.is_row(bytes, definition) }
    }
}

// A record that ends on this page doesn't fit the fields.
spec fn has_misfit(memory: Memory, slot: Slot, definition: Definition) -> Bool {
  any misfit: Record {
    misfit.ends_on == slot
      and findings.is_vouched_for(memory, misfit)
      and not record.is_row(misfit.bytes, definition)
  }
}

spec fn stops_with_cause(memory: Memory, session: Session) -> Bool {
  session.pages.last() is some(last) and every next in 0..slot_count {
    if joins.is_certain(memory, last, next) { has_misfit(memory, next, session.definition) }
  }
}

spec fn may_be_in_loop(memory: Memory, pages: [Slot]) -> Bool {
  pages.size == 1 and joins.has_certain_predecessor(memory, pages[0])
}

// It's only called erased if it is, it couldn't have been a session, and it isn't cut short.
spec fn is_apart_with_cause(memory: Memory, fragment: Fragment) -> Bool {
  fragment.pages.first() is some(first)
    and (fragment.reason is :erased) == not is_current(memory, first)
    and not (is_current(memory, first) and opens_session(memory, first))
    and (runs_to_the_end(memory, fragment.pages)
      or (may_be_in_loop(memory, fragment.pages) and fragment.reason is not :wrong_fields))
}

// A fragment is held to the same standard for its joins and its whole records.
spec fn is_sound_fragment(memory: Memory, fragment: Fragment) -> Bool {
  is_chain(memory, fragment.pages) and every finding in fragment.findings {
    if finding is :record(whole) { findings.is_vouched_for(memory, whole) }
  }
}

pub fn rescue(memory: Memory) -> Rescue {
  // No record is put together across an ambiguous join, in a session or out of one.
  claim every session in result.sessions { is_sound(memory, session) }
  claim every fragment in result.fragments { is_sound_fragment(memory, fragment) }

  // A session's weighings are under the right names.
  claim every session in result.sessions { has_own_fields(memory, session) }

  // Nothing on a page is dropped, and it all stays in the order that it was written.
  claim every session in result.sessions { has_everything(memory, session) }
  claim every fragment in result.fragments {
    fragment.findings == findings.found_on(memory, fragment.pages)
  }

  // No weighing is given twice, unless the scale wrote it twice.
  claim every source: Record {
    result.sessions.sum(session => session.rows.count(row => row.source == source))
        + result.fragments.sum(fragment => fragment.findings.count_of(:record(source)))
      <= findings.times_written(memory, source)
  }

  // Each readable page is in one session or one fragment, once.
  claim every slot in 0..slot_count {
    result.sessions.sum(session => times_in(session.pages, slot))
        + result.fragments.sum(fragment => times_in(fragment.pages, slot))
      == Int(memory.header(slot) is not none)
  }

  // No page with an older mark is in a session.
  claim every session in result.sessions {
    every slot in session.pages { is_current(memory, slot) }
  }

  // Nothing is kept out of a session without cause.
  claim every session in result.sessions { stops_with_cause(memory, session) }
  claim every fragment in result.fragments { is_apart_with_cause(memory, fragment) }

  current = memory.current_generation()
  var sessions = List<Session>(), fragments = List<Fragment>()
  all_chains = chains.rebuild(memory)
  for at, chain in all_chains {
    invariant every slot in 0..slot_count {
      sessions.sum(session => times_in(session.pages, slot))
          + fragments.sum(fragment => times_in(fragment.pages, slot))
        == all_chains[..at].sum(done => times_in(done, slot))
    }

    invariant every source: Record {
      sessions.sum(session => session.rows.count(row => row.source == source))
          + fragments.sum(fragment => fragment.findings.count_of(:record(source)))
        <= all_chains[..at].sum(done => times_in(done, source.ends_on))
          * findings.times_written(memory, source)
    }

    (front, rest) = divide(memory, chain, current)
    if front is some(session) { sessions.push(session) }
    if rest is some(fragment) { fragments.push(fragment) }
  }

  sessions.sort_by(session => session.definition.title[..])
  Rescue { sessions, fragments }
}

// A rescue is never called complete while a page is unreadable, or while a current page is damaged
// or outside the sessions, or a session was never closed.
pub proof fn complete_means_nothing_is_missing(memory: Memory, slot: Slot) {
  claim if rescue(memory) returns rescued and rescued.is_complete(memory) {
    memory.contents[slot] is not :unreadable
      and (every session in rescued.sessions {
        session.losses.size == 0
          and session.pages.last() is some(last)
          and memory.header(last)?.is_last == true
      })
      and (not is_current(memory, slot)
        or (memory.body(slot) is not none
          and any session in rescued.sessions { session.pages.has(slot) }))
  }

  if rescue(memory) returns rescued and rescued.is_complete(memory) and is_current(memory, slot) {
    prove every fragment in rescued.fragments { not fragment.pages.has(slot) } by {
      chains.has_one_generation(memory, fragment.pages)
    }

    prove every session in rescued.sessions {
      if session.pages.has(slot) { memory.body(slot) is not none }
    } by {
      findings.lists_damage(memory, session.pages, slot)
    }
  }
}

// It's one of the whole records on that page.
spec fn is_whole_on(memory: Memory, slot: Slot, whole: Record) -> Bool {
  whole.begins_on == slot
    and whole.ends_on == slot
    and memory.body(slot) is some(body)
    and body.records.has(whole.bytes)
}

// Whatever bytes a dump has lost, and wherever, nothing is put together from two of its pages, and
// its rescue is never called complete.
pub proof fn short_dump_is_never_joined(dump: [u8]) {
  require dump.size < 131_072
  claim if Memory.read(dump) returns loaded and rescue(loaded) returns rescued {
    (every session in rescued.sessions {
      session.pages.size == 1
        and every row in session.rows { is_whole_on(loaded, session.pages[0], row.source) }
    })
      and (every fragment in rescued.fragments {
        fragment.pages.size == 1 and every finding in fragment.findings {
          if finding is :record(whole) { is_whole_on(loaded, fragment.pages[0], whole) }
        }
      })
      and not rescued.is_complete(loaded)
  }
}

// A chain is a session as far as its records fit its fields, and a fragment from there on.
fn divide(memory: Memory, chain: [Slot], current: u16?) -> (Session?, Fragment?) {
  proved require is_chain(memory, chain)
  proved require runs_to_the_end(memory, chain) or may_be_in_loop(memory, chain)
  proved require is_current(memory, chain[0]) == (memory.header(chain[0])?.generation == current)
  claim if result.0 is some(session) { stops_with_cause(memory, session) }
  claim if result.1 is some(fragment) { is_apart_with_cause(memory, fragment) }
  claim if result.0 is some(session) {
    is_sound(memory, session) and every slot in session.pages {
      memory.header(slot) is some(header) and header.generation == current
    }
  }

  claim if result.1 is some(fragment) { is_sound_fragment(memory, fragment) }
  claim every slot in 0..slot_count {
    (if result.0 is some(session) { times_in(session.pages, slot) } else { 0 })
        + (if result.1 is some(fragment) { times_in(fragment.pages, slot) } else { 0 })
      == times_in(chain, slot)
  }

  claim if result.0 is some(session) {
    has_own_fields(memory, session) and has_everything(memory, session)
  }

  claim if result.1 is some(fragment) {
    fragment.findings == findings.found_on(memory, fragment.pages)
  }

  claim every source: Record {
    (if result.0 is some(session) { session.rows.count(row => row.source == source) } else { 0 })
        + (if result.1 is some(fragment) { fragment.findings.count_of(:record(source)) } else { 0 })
      <= times_in(chain, source.ends_on) * findings.times_written(memory, source)
  }

  proof chains.has_one_generation(memory, chain)
  first = memory.header(chain[0]) else panic("a chain's pages have headers")
  if first.generation != current { return (none, fragment_of(memory, chain, :erased)) }
  if first.link is not none {
    return (none, fragment_of(memory, chain, why_detached(memory, chain[0])))
  }

  definition =
    definition_on(memory, chain[0]) else return (none, fragment_of(memory, chain, :fields_lost))
  kept = pages_that_fit(memory, chain, definition)
  (
    if kept > 0 { session_of(memory, chain[..kept], definition) } else { none },
    if kept < chain.size { fragment_of(memory, chain[kept..], :wrong_fields) } else { none },
  )
}

fn why_detached(memory: Memory, slot: Slot) -> Reason {
  if memory.is_short { return :short_dump }
  candidates = joins.possible_predecessors(memory, slot)
  if candidates.any(other => memory.header(other) is not none) {
    :ambiguous_join
  } else {
    :predecessor_lost
  }
}

fn definition_on(memory: Memory, slot: Slot) -> Definition? {
  body = try memory.body(slot)
  Definition.decode(try body.records.first())
}

// A session's first record is its definition, and the rest are its weighings.
fn weighings(found: [Finding]) -> List<Record> {
  claim every source: Record {
    result.count_of(source)
        + Int(found.filter_map(finding => finding.whole_record()).first() == source)
      == found.count_of(:record(source))
  }

  var records = found.filter_map(finding => finding.whole_record())
  proof findings.counts_whole_records(found)
  if not records.is_empty() { _ = records.remove(0) }
  records
}

fn pages_that_fit(memory: Memory, chain: [Slot], definition: Definition) -> Size {
  proved require is_chain(memory, chain)
  proved require memory.header(chain[0]) is some(first) and first.link is none
  proved require memory.body(chain[0]) is some(body) and body.records.size > 0
  claim result <= chain.size
  claim if result < chain.size { has_misfit(memory, chain[result], definition) }
  claim if result == 0 {
    memory.body(chain[0]) is some(body)
      and any bytes in body.records[1..] { not record.is_row(bytes, definition) }
  }

  proof findings.has_first_record(memory, chain)
  prove times_in(chain, chain[0]) == 1
  found = findings.read(memory, chain)
  for weighing in weighings(found) {
    if definition.read_row(weighing.bytes) is none {
      prove found.has(:record(weighing))
      prove weighings(found).count_of(weighing) >= 1
      prove if weighing.ends_on == chain[0] {
        memory.body(chain[0]) is some(body) and body.records[1..].count_of(weighing.bytes) >= 1
      }

      return chain.find(weighing.ends_on) else panic("a record ends in its own chain")
    }
  }

  chain.size
}

fn session_of(memory: Memory, pages: [Slot], definition: Definition) -> Session {
  proved require is_chain(memory, pages)
  proved require memory.body(pages[0]) is some(body)
    and body.records.first() is some(opening)
    and record.defines(opening, definition)
  claim result.pages == pages and result.definition == definition
  claim if memory.header(pages[0]) is some(first) and first.link is none {
    is_sound(memory, result)
  }

  claim has_own_fields(memory, result)
  claim has_everything(memory, result)
  claim every source: Record {
    result.rows.count(row => row.source == source)
      <= times_in(pages, source.ends_on) * findings.times_written(memory, source)
  }

  found = findings.read(memory, pages)
  proof findings.has_first_record(memory, pages)
  prove found.filter_map(finding => finding.whole_record()).size > 0
  rows = weighings(found).map(source => Row {
    source,
    values: definition.read_row(source.bytes) else panic("a session ends before any misfit"),
  })

  prove rows.map(row => row.source) == weighings(found)
  prove every source: Record {
    rows.count(row => row.source == source) == weighings(found).count_of(source)
  }

  Session { definition, pages, rows, losses: found.filter(finding => finding is not :record(_)) }
}

fn fragment_of(memory: Memory, pages: [Slot], reason: Reason) -> Fragment {
  proved require is_chain(memory, pages)

  Fragment { reason, pages, findings: findings.read(memory, pages) }
}
