// What makes a session or a fragment right, and what follows for a whole rescue.
part of rescue

// The session is one chain of certain joins from a first page, and its rows come from that chain.
spec fn is_sound(memory: Memory, session: Session) -> Bool {
  is_chain(memory, session.pages)
    and (memory.header(session.pages[0]) is some(first) and first.link is none)
    and every row in session.rows {
      findings.is_vouched_for(memory, row.source)
        and row.source.bytes == record.row_bytes(row.values)
        and session.pages.has(row.source.begins_on)
        and session.pages.has(row.source.ends_on)
    }
}

// The fields are those that its own first page defines, and each row has a value for each of them.
spec fn has_own_fields(memory: Memory, session: Session) -> Bool {
  session.pages.first() is some(first)
    and memory.body(first) is some(body)
    and body.records.first() is some(opening)
    and record.defines(opening, session.definition)
    and every row in session.rows { record.fits(row.values, session.definition) }
}

// The rows are all the whole records on its pages after the definition, and the rest are losses.
spec fn has_everything(memory: Memory, session: Session) -> Bool {
  found = findings.found_on(memory, session.pages)
  whole = found.filter_map(finding => finding.whole_record())
  whole.size > 0
    and record.defines(whole[0].bytes, session.definition)
    and session.rows.map(row => row.source) == whole[1..]
    and session.losses == found.filter(finding => finding is not :record(_))
}

spec fn is_current(memory: Memory, slot: Slot) -> Bool {
  memory.header(slot) is some(header) and every other in 0..slot_count {
    if memory.header(other) is some(rival) { rival.generation <= header.generation }
  }
}

// It's an intact first page, with a definition that all its other whole records fit.
spec fn opens_session(memory: Memory, slot: Slot) -> Bool {
  memory.header(slot) is some(header)
    and header.link is none
    and memory.body(slot) is some(body)
    and body.records.size > 0
    and any definition: Definition {
      record.defines(body.records[0], definition)
        and every bytes in body.records[1..] { record.is_row(bytes, definition) }
    }
}

// A record that ends on this page doesn't fit the fields.
spec fn has_misfit(memory: Memory, slot: Slot, definition: Definition) -> Bool {
  any misfit: Record {
    misfit.ends_on == slot
      and findings.is_vouched_for(memory, misfit)
      and not record.is_row(misfit.bytes, definition)
  }
}

spec fn stops_with_cause(memory: Memory, session: Session) -> Bool {
  session.pages.last() is some(last) and every next in 0..slot_count {
    if joins.is_certain(memory, last, next) { has_misfit(memory, next, session.definition) }
  }
}

spec fn may_be_in_loop(memory: Memory, pages: [Slot]) -> Bool {
  pages.size == 1 and joins.has_certain_predecessor(memory, pages[0])
}

// It's only called erased if it is, it couldn't have been a session, and it isn't cut short.
spec fn is_apart_with_cause(memory: Memory, fragment: Fragment) -> Bool {
  fragment.pages.first() is some(first)
    and (fragment.reason is :erased) == not is_current(memory, first)
    and not (is_current(memory, first) and opens_session(memory, first))
    and (runs_to_the_end(memory, fragment.pages)
      or (may_be_in_loop(memory, fragment.pages) and fragment.reason is not :wrong_fields))
}

// A fragment is held to the same standard for its joins and its whole records.
spec fn is_sound_fragment(memory: Memory, fragment: Fragment) -> Bool {
  is_chain(memory, fragment.pages) and every finding in fragment.findings {
    if finding is :record(whole) { findings.is_vouched_for(memory, whole) }
  }
}

// A rescue is never called complete while a page is unreadable, or while a current page is damaged
// or outside the sessions, or a session was never closed.
pub proof fn complete_means_nothing_is_missing(memory: Memory, slot: Slot) {
  claim if rescue(memory) returns rescued and rescued.is_complete(memory) {
    memory.contents[slot] is not :unreadable
      and (every session in rescued.sessions {
        session.losses.size == 0
          and session.pages.last() is some(last)
          and memory.header(last)?.is_last == true
      })
      and (not is_current(memory, slot)
        or (memory.body(slot) is not none
          and any session in rescued.sessions { session.pages.has(slot) }))
  }

  if rescue(memory) returns rescued and rescued.is_complete(memory) and is_current(memory, slot) {
    prove every fragment in rescued.fragments { not fragment.pages.has(slot) } by {
      chains.has_one_generation(memory, fragment.pages)
    }

    prove every session in rescued.sessions {
      if session.pages.has(slot) { memory.body(slot) is not none }
    } by {
      findings.lists_damage(memory, session.pages, slot)
    }
  }
}

// It's one of the whole records on that page.
spec fn is_whole_on(memory: Memory, slot: Slot, whole: Record) -> Bool {
  whole.begins_on == slot
    and whole.ends_on == slot
    and memory.body(slot) is some(body)
    and body.records.has(whole.bytes)
}

// Whatever bytes a dump has lost, and wherever, nothing is put together from two of its pages, and
// its rescue is never called complete.
pub proof fn short_dump_is_never_joined(dump: [u8]) {
  require dump.size < 131_072
  claim if Memory.read(dump) returns loaded and rescue(loaded) returns rescued {
    (every session in rescued.sessions {
      session.pages.size == 1
        and every row in session.rows { is_whole_on(loaded, session.pages[0], row.source) }
    })
      and (every fragment in rescued.fragments {
        fragment.pages.size == 1 and every finding in fragment.findings {
          if finding is :record(whole) { is_whole_on(loaded, fragment.pages[0], whole) }
        }
      })
      and not rescued.is_complete(loaded)
  }
}
