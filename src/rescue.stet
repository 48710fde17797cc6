// Sorts the chains into recovered sessions and fragments.
part proofs/rescue

import ./chains { is_chain, runs_to_the_end, times_in }
import ./findings { Finding, Record }
import ./joins
import ./memory { Memory, Slot, slot_count }
import ./record { Definition, Value }

pub data Row { source: Record, values: List<Value> }

// `losses` has whatever is on its pages besides whole records.
pub data Session {
  definition: Definition,
  pages: List<Slot>,
  rows: List<Row>,
  losses: List<Finding>,
}

// Why a fragment isn't part of a session.
pub type Reason =
  | erased            // Its generation isn't the current one.
  | fields_lost       // It begins a session, but the definition can't be read.
  | wrong_fields      // Its first page has a record that doesn't fit the session's fields.
  | ambiguous_join    // A page agrees with its first, but the join could be made another way.
  | predecessor_lost  // No readable page agrees with its first.
  | short_dump        // It isn't a first page, and the dump is too short to say what it follows.

pub data Fragment { reason: Reason, pages: List<Slot>, findings: List<Finding> }

pub data Rescue { sessions: List<Session>, fragments: List<Fragment> }

pub fn Session.is_closed(self, memory: Memory) -> Bool {
  @pages.last() is some(last) and memory.header(last)?.is_last == true
}

// It was closed on the scale, and every record of it was recovered.
pub fn Session.is_complete(self, memory: Memory) -> Bool {
  @losses.is_empty() and @is_closed(memory)
}

// The fragments that may belong to a current session.
pub fn Rescue.uncertain(self) -> List<Fragment> {
  @fragments.filter(fragment => fragment.reason is not :erased)
}

pub fn Rescue.erased(self) -> List<Fragment> {
  @fragments.filter(fragment => fragment.reason is :erased)
}

// Nothing current is missing. An unreadable page counts, since it could have been a whole session.
pub fn Rescue.is_complete(self, memory: Memory) -> Bool {
  claim result
    == ((every session in @sessions { session.is_complete(memory) })
      and (every fragment in @fragments { fragment.reason is :erased })
      and every slot in 0..slot_count { memory.contents[slot] is not :unreadable })

  @sessions.all(session => session.is_complete(memory))
    and @uncertain().is_empty()
    and memory.unreadable().is_empty()
}

pub fn rescue(memory: Memory) -> Rescue {
  // No record is put together across an ambiguous join, in a session or out of one.
  claim every session in result.sessions { is_sound(memory, session) }
  claim every fragment in result.fragments { is_sound_fragment(memory, fragment) }

  // A session's weighings are under the right names.
  claim every session in result.sessions { has_own_fields(memory, session) }

  // Nothing on a page is dropped, and it all stays in the order that it was written.
  claim every session in result.sessions { has_everything(memory, session) }
  claim every fragment in result.fragments {
    fragment.findings == findings.found_on(memory, fragment.pages)
  }

  // No weighing is given twice, unless the scale wrote it twice.
  claim every source: Record {
    result.sessions.sum(session => session.rows.count(row => row.source == source))
        + result.fragments.sum(fragment => fragment.findings.count_of(:record(source)))
      <= findings.times_written(memory, source)
  }

  // Each readable page is in one session or one fragment, once.
  claim every slot in 0..slot_count {
    result.sessions.sum(session => times_in(session.pages, slot))
        + result.fragments.sum(fragment => times_in(fragment.pages, slot))
      == Int(memory.header(slot) is not none)
  }

  // No page with an older mark is in a session.
  claim every session in result.sessions {
    every slot in session.pages { is_current(memory, slot) }
  }

  // Nothing is kept out of a session without cause.
  claim every session in result.sessions { stops_with_cause(memory, session) }
  claim every fragment in result.fragments { is_apart_with_cause(memory, fragment) }

  current = memory.current_generation()
  var sessions = List<Session>(), fragments = List<Fragment>()
  all_chains = chains.rebuild(memory)
  for at, chain in all_chains {
    invariant every slot in 0..slot_count {
      sessions.sum(session => times_in(session.pages, slot))
          + fragments.sum(fragment => times_in(fragment.pages, slot))
        == all_chains[..at].sum(done => times_in(done, slot))
    }

    invariant every source: Record {
      sessions.sum(session => session.rows.count(row => row.source == source))
          + fragments.sum(fragment => fragment.findings.count_of(:record(source)))
        <= all_chains[..at].sum(done => times_in(done, source.ends_on))
          * findings.times_written(memory, source)
    }

    (front, rest) = divide(memory, chain, current)
    if front is some(session) { sessions.push(session) }
    if rest is some(fragment) { fragments.push(fragment) }
  }

  sessions.sort_by(session => session.definition.title[..])
  Rescue { sessions, fragments }
}

// A chain is a session as far as its records fit its fields, and a fragment from there on.
fn divide(memory: Memory, chain: [Slot], current: u16?) -> (Session?, Fragment?) {
  proved require is_chain(memory, chain)
  proved require runs_to_the_end(memory, chain) or may_be_in_loop(memory, chain)
  proved require is_current(memory, chain[0]) == (memory.header(chain[0])?.generation == current)
  claim if result.0 is some(session) { stops_with_cause(memory, session) }
  claim if result.1 is some(fragment) { is_apart_with_cause(memory, fragment) }
  claim if result.0 is some(session) {
    is_sound(memory, session) and every slot in session.pages {
      memory.header(slot) is some(header) and header.generation == current
    }
  }

  claim if result.1 is some(fragment) { is_sound_fragment(memory, fragment) }
  claim every slot in 0..slot_count {
    (if result.0 is some(session) { times_in(session.pages, slot) } else { 0 })
        + (if result.1 is some(fragment) { times_in(fragment.pages, slot) } else { 0 })
      == times_in(chain, slot)
  }

  claim if result.0 is some(session) {
    has_own_fields(memory, session) and has_everything(memory, session)
  }

  claim if result.1 is some(fragment) {
    fragment.findings == findings.found_on(memory, fragment.pages)
  }

  claim every source: Record {
    (if result.0 is some(session) { session.rows.count(row => row.source == source) } else { 0 })
        + (if result.1 is some(fragment) { fragment.findings.count_of(:record(source)) } else { 0 })
      <= times_in(chain, source.ends_on) * findings.times_written(memory, source)
  }

  proof chains.has_one_generation(memory, chain)
  first = memory.header(chain[0]) else panic("a chain's pages have headers")
  if first.generation != current { return (none, fragment_of(memory, chain, :erased)) }
  if first.link is not none {
    return (none, fragment_of(memory, chain, why_detached(memory, chain[0])))
  }

  definition =
    definition_on(memory, chain[0]) else return (none, fragment_of(memory, chain, :fields_lost))
  kept = pages_that_fit(memory, chain, definition)
  (
    if kept > 0 { session_of(memory, chain[..kept], definition) } else { none },
    if kept < chain.size { fragment_of(memory, chain[kept..], :wrong_fields) } else { none },
  )
}

fn why_detached(memory: Memory, slot: Slot) -> Reason {
  if memory.is_short { return :short_dump }
  candidates = joins.possible_predecessors(memory, slot)
  if candidates.any(other => memory.header(other) is not none) {
    :ambiguous_join
  } else {
    :predecessor_lost
  }
}

fn definition_on(memory: Memory, slot: Slot) -> Definition? {
  body = try memory.body(slot)
  Definition.decode(try body.records.first())
}

// A session's first record is its definition, and the rest are its weighings.
fn weighings(found: [Finding]) -> List<Record> {
  claim every source: Record {
    result.count_of(source)
        + Int(found.filter_map(finding => finding.whole_record()).first() == source)
      == found.count_of(:record(source))
  }

  var records = found.filter_map(finding => finding.whole_record())
  proof findings.counts_whole_records(found)
  if not records.is_empty() { _ = records.remove(0) }
  records
}

fn pages_that_fit(memory: Memory, chain: [Slot], definition: Definition) -> Size {
  proved require is_chain(memory, chain)
  proved require memory.header(chain[0]) is some(first) and first.link is none
  proved require memory.body(chain[0]) is some(body) and body.records.size > 0
  claim result <= chain.size
  claim if result < chain.size { has_misfit(memory, chain[result], definition) }
  claim if result == 0 {
    memory.body(chain[0]) is some(body)
      and any bytes in body.records[1..] { not record.is_row(bytes, definition) }
  }

  proof findings.has_first_record(memory, chain)
  prove times_in(chain, chain[0]) == 1
  found = findings.read(memory, chain)
  for weighing in weighings(found) {
    if definition.read_row(weighing.bytes) is none {
      prove found.has(:record(weighing))
      prove weighings(found).count_of(weighing) >= 1
      prove if weighing.ends_on == chain[0] {
        memory.body(chain[0]) is some(body) and body.records[1..].count_of(weighing.bytes) >= 1
      }

      return chain.find(weighing.ends_on) else panic("a record ends in its own chain")
    }
  }

  chain.size
}

fn session_of(memory: Memory, pages: [Slot], definition: Definition) -> Session {
  proved require is_chain(memory, pages)
  proved require memory.body(pages[0]) is some(body)
    and body.records.first() is some(opening)
    and record.defines(opening, definition)
  claim result.pages == pages and result.definition == definition
  claim if memory.header(pages[0]) is some(first) and first.link is none {
    is_sound(memory, result)
  }

  claim has_own_fields(memory, result)
  claim has_everything(memory, result)
  claim every source: Record {
    result.rows.count(row => row.source == source)
      <= times_in(pages, source.ends_on) * findings.times_written(memory, source)
  }

  found = findings.read(memory, pages)
  proof findings.has_first_record(memory, pages)
  prove found.filter_map(finding => finding.whole_record()).size > 0
  rows = weighings(found).map(source => Row {
    source,
    values: definition.read_row(source.bytes) else panic("a session ends before any misfit"),
  })

  prove rows.map(row => row.source) == weighings(found)
  prove every source: Record {
    rows.count(row => row.source == source) == weighings(found).count_of(source)
  }

  Session { definition, pages, rows, losses: found.filter(finding => finding is not :record(_)) }
}

fn fragment_of(memory: Memory, pages: [Slot], reason: Reason) -> Fragment {
  proved require is_chain(memory, pages)

  Fragment { reason, pages, findings: findings.read(memory, pages) }
}
