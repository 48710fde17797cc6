// The rules for placing a fragment, in terms of rows and sessions, and what they rule out. They
// drop a title's and a tag's spaces for themselves, so that they'd catch a slip in `name_of`.
part of placing

// At that position, one of the rows has a tag with this key.
spec fn has_key(rows: [List<Value>], position: Int, key: TagKey) -> Bool {
  any values in rows {
    values.get(position) is some(value) and plain(Name(value.cell().trim())) == key
  }
}

spec fn times_listed(listed: Crossings, key: [u8]) -> Int {
  listed.tags.count(tag => plain(tag) == key)
}

spec fn are_listed(listed: Crossings, rows: [List<Value>], position: Int) -> Bool {
  every values in rows {
    values.get(position) is some(value)
      and times_listed(listed, plain(Name(value.cell().trim()))) > 0
  }
}

pub spec fn values_of(session: Session) -> [List<Value>] { session.rows.map(row => row.values) }

// The rows are the values of all the fragment's whole records, in order.
pub spec fn are_rows_of(fragment: Fragment, rows: [List<Value>]) -> Bool {
  whole = fragment.findings.filter_map(finding => finding.whole_record())
  rows.size == whole.size
    and every at, values in rows { record.row_bytes(values) == whole[at].bytes }
}

pub spec fn starts_session(memory: Memory, fragment: Fragment) -> Bool {
  fragment.pages.first() is some(first)
    and memory.header(first) is some(header)
    and header.link is none
}

// Any two of the rows have the same kinds of value, as many and in the same order.
spec fn agree_in_kinds(rows: [List<Value>]) -> Bool {
  every one in rows {
    every other in rows {
      one.size == other.size and every at, value in one { value.kind() == other[at].kind() }
    }
  }
}

// It has whole records, which agree in their kinds and of which none is malformed, and it wasn't
// cut off for one that didn't fit.
pub spec fn is_usable(fragment: Fragment, rows: [List<Value>]) -> Bool {
  rows.size > 0
    and are_rows_of(fragment, rows)
    and agree_in_kinds(rows)
    and fragment.reason is not :wrong_fields
}

// As far as the dump shows, the fragment could be a later part of the session.
spec fn could_continue(
  memory: Memory,
  session: Session,
  rows: [List<Value>],
  has_first_page: Bool,
) -> Bool {
  not (session.pages.last() is some(last) and memory.header(last)?.is_last == true)
    and not has_first_page
    and every values in rows { record.fits(values, session.definition) }
}

// Neither the dump nor the roll rules out that the fragment was weighed under this title, with its
// tags at this position. If the roll is true and full, that holds for where it was really weighed.
pub spec fn could_be_from(
  memory: Memory,
  rescued: Rescue,
  roll: Roll,
  rows: [List<Value>],
  has_first_page: Bool,
  way: Way,
) -> Bool {
  roll.titles.get(way.title) is some(listed)
    and are_listed(listed, rows, way.position)
    and every session in rescued.sessions {
      if session.definition.title.trim() == Str(way.title) {
        could_continue(memory, session, rows, has_first_page)
          and record.is_first_tag_field(session.definition, way.position)
          and not share_a_crossing(roll, rows, way, values_of(session), way)
      }
    }
}

// The fragment could be from there, and from nowhere else, on the roll or off it.
pub spec fn is_only_way(
  memory: Memory,
  rescued: Rescue,
  roll: Roll,
  rows: [List<Value>],
  has_first_page: Bool,
  way: Way,
) -> Bool {
  (every other: Way {
    could_be_from(memory, rescued, roll, rows, has_first_page, other) == (other == way)
  })
    and every session in rescued.sessions {
      roll.titles.has(Name(session.definition.title.trim()))
        or not could_continue(memory, session, rows, has_first_page)
    }
}

pub spec fn would_be_placed(
  memory: Memory,
  rescued: Rescue,
  roll: Roll,
  fragment: Fragment,
  rows: [List<Value>],
  way: Way,
) -> Bool {
  is_usable(fragment, rows)
    and is_only_way(memory, rescued, roll, rows, starts_session(memory, fragment), way)
}

// Under one title, both sets of rows have a tag that's listed there just once.
pub spec fn share_a_crossing(
  roll: Roll,
  rows: [List<Value>],
  way: Way,
  other_rows: [List<Value>],
  other_way: Way,
) -> Bool {
  way.title == other_way.title and roll.titles.get(way.title) is some(listed) and any key: TagKey {
    has_key(rows, way.position, key)
      and has_key(other_rows, other_way.position, key)
      and times_listed(listed, key) == 1
  }
}

// Another of the fragments would be placed too, and clashes with the one at `at`.
pub spec fn is_contested(
  memory: Memory,
  rescued: Rescue,
  roll: Roll,
  fragments: [Fragment],
  at: Int,
  rows: [List<Value>],
  way: Way,
) -> Bool {
  any other_at, other in fragments {
    other_at != at and any other_rows: List<List<Value>> {
      any other_way: Way {
        would_be_placed(memory, rescued, roll, other, other_rows, other_way)
          and share_a_crossing(roll, rows, way, other_rows, other_way)
      }
    }
  }
}

// A fragment is placed just if it has only one way to fit, and no other such clashes with it.
pub spec fn follows_rules(
  memory: Memory,
  rescued: Rescue,
  roll: Roll,
  fragments: [Fragment],
  outcomes: [Outcome],
) -> Bool {
  outcomes.size == fragments.size and every at, fragment in fragments {
    every way: Way {
      (outcomes[at] == :placed(way)) == any rows: List<List<Value>> {
        would_be_placed(memory, rescued, roll, fragment, rows, way)
          and not is_contested(memory, rescued, roll, fragments, at, rows, way)
      }
    }
  }
}

pub spec fn is_host(rescued: Rescue, title: Name, host: Host) -> Bool {
  rescued.sessions.get(host.at) is some(session)
    and session.definition.title.trim() == Str(title)
    and record.is_first_tag_field(session.definition, host.tag_position)
    and every key: TagKey {
      host.keys.has(key) == has_key(values_of(session), host.tag_position, key)
    }
}

pub spec fn are_hosts(rescued: Rescue, roll: Roll, hosts: Map<Name, Host>) -> Bool {
  (every title, host in hosts { is_host(rescued, title, host) })
    and every at, session in rescued.sessions {
      if roll.titles.has(Name(session.definition.title.trim())) {
        hosts.get(Name(session.definition.title.trim()))?.at == at
      }
    }
}

pub spec fn are_unlisted(rescued: Rescue, roll: Roll, places: [Size]) -> Bool {
  (every at in places { at < rescued.sessions.size }) and every at, session in rescued.sessions {
    places.has(at) == not roll.titles.has(Name(session.definition.title.trim()))
  }
}

spec fn times_weighed(rows: [List<Value>], position: Int, key: TagKey) -> Int {
  rows.count(
    values => values.get(position) is some(value) and plain(Name(value.cell().trim())) == key
  )
}

// Suppose that a fragment was really weighed under `truth`, so that it's a later part of any
// recovered session with that title, and that the roll lists each of their crossings, with any
// capitals and zeros and without the scale's spaces. Then it's never placed under another title,
// nor read with another value as its tag.
pub proof fn true_roll_never_misleads(
  memory: Memory,
  rescued: Rescue,
  roll: Roll,
  fragment: Fragment,
  rows: [List<Value>],
  truth: Way,
  chosen: Way,
) {
  require roll.titles.has(truth.title), every values in rows { truth.position < values.size }
  require every key: TagKey {
    times_weighed(rows, truth.position, key) <= times_listed(roll.titles[truth.title], key)
  }

  require every session in rescued.sessions {
    if session.definition.title.trim() == Str(truth.title) {
      could_continue(memory, session, rows, starts_session(memory, fragment))
        and record.is_first_tag_field(session.definition, truth.position)
        and every key: TagKey {
          times_weighed(values_of(session) + rows, truth.position, key)
            <= times_listed(roll.titles[truth.title], key)
        }
    }
  }

  claim if would_be_placed(memory, rescued, roll, fragment, rows, chosen) { chosen == truth }

  // The truth is always one of the ways that it fits, so a fragment with only one has no other.
  prove could_be_from(memory, rescued, roll, rows, starts_session(memory, fragment), truth)
}
