// Decides, from the roll, which session each current fragment belongs to.
//
// A fragment is only placed if no other session could have it, on the roll or not. Placing joins no
// pages, so only whole records count.
part proofs/placing

import ./findings { Record }
import ./memory { Memory }
import ./names { Name, name_of }
import ./record { Value }
import ./rescue { Fragment, Rescue, Session }
import ./roll { Crossings, Roll }
import ./tags { TagKey, key_of, plain }

// A listed title, and the position of the tag in each record.
pub data Way { title: Name, position: Size }

pub type Outcome =
  | untried  // It has no whole record.
  | placed(Way)
  | fits_nothing           // It may still fit a session that isn't on the roll.
  | fits_many(List<Text>)  // These are the titles to show, distinct and sorted.
  | clashes

// The recovered session of a listed title. `at` is its place among the rescue's sessions.
pub data Host { at: Size, tag_position: Size, keys: Set<TagKey> }

// Each holds the title.
pub type Mismatch = shared_title(Name) | no_tag_field(Name)

// A fragment's whole records. `columns` has the keys of their cells at each position that they all
// have.
type Piece {
  rows: List<List<Value>>,
  columns: List<Set<TagKey>>,
  is_empty: Bool,
  is_spoiled: Bool,  // A record is malformed, or unlike the others, or didn't fit its session.
  has_first_page: Bool,
}
  claim @is_empty or @is_spoiled or any values in @rows { values.size == @columns.size }
  claim every values in @rows { values.size >= @columns.size }
  claim every position, keys in @columns {
    every key: TagKey { keys.has(key) == has_key(@rows, position, key) }
  }

// Returns the recovered session of each listed title that has one.
pub fn find_hosts(rescued: Rescue, roll: Roll) -> Map<Name, Host> {
  claim if succeeds { are_hosts(rescued, roll, result) }

  var hosts = Map<Name, Host>()
  for at, session in rescued.sessions {
    title = name_of(session.definition.title)
    if not roll.titles.has(title) { continue }
    if hosts.has(title) { fail Mismatch.shared_title(title) }
    tag_position = session.definition.tag_position() else fail Mismatch.no_tag_field(title)
    keys = keys_at(session.rows.map(row => row.values), tag_position)
    hosts[title] = Host { at, tag_position, keys }
  }

  hosts
}

// Returns the place of each recovered session whose title isn't on the roll.
pub fn find_unlisted(rescued: Rescue, roll: Roll) -> List<Size> {
  claim are_unlisted(rescued, roll, result)

  var unlisted = List<Size>()
  for at, session in rescued.sessions {
    if not roll.titles.has(name_of(session.definition.title)) { unlisted.push(at) }
  }

  unlisted
}

// Returns an outcome for each of the rescue's uncertain fragments.
pub fn place(memory: Memory, rescued: Rescue, roll: Roll, hosts: Map<Name, Host>) -> List<Outcome> {
  proved require are_hosts(rescued, roll, hosts)
  claim follows_rules(memory, rescued, roll, rescued.uncertain(), result)

  pieces = rescued.uncertain().map(fragment => piece_of(memory, fragment))
  unlisted = find_unlisted(rescued, roll)
  alone = pieces.map(piece => fit(memory, rescued, roll, hosts, unlisted, piece))
  prove every at, fragment in rescued.uncertain() {
    every way: Way {
      every rows: List<List<Value>> {
        would_be_placed(memory, rescued, roll, fragment, rows, way)
          == (alone[at] == :placed(way) and rows == pieces[at].rows)
      }
    }
  }

  outcomes = List.filled_by(alone.size, at => {
    if has_rival(roll, pieces, alone, at) { Outcome.clashes } else { alone[at] }
  })

  // This step keeps the proof quick.
  prove every at, outcome in outcomes {
    every way: Way {
      (outcome == :placed(way))
        == (alone[at] == :placed(way)
          and not is_contested(
            memory,
            rescued,
            roll,
            rescued.uncertain(),
            at,
            pieces[at].rows,
            way,
          ))
    }
  }

  outcomes
}

// The values of each of a fragment's whole records that isn't malformed.
pub fn rows_of(fragment: Fragment) -> List<List<Value>> {
  claim every rows: List<List<Value>> {
    are_rows_of(fragment, rows) == (result.size == whole_records(fragment).size and rows == result)
  }

  whole_records(fragment).filter_map(whole => record.decode(whole.bytes))
}

fn whole_records(fragment: Fragment) -> List<Record> {
  fragment.findings.filter_map(finding => finding.whole_record())
}

fn piece_of(memory: Memory, fragment: Fragment) -> Piece {
  claim result.has_first_page == starts_session(memory, fragment)
  claim every rows: List<List<Value>> {
    is_usable(fragment, rows)
      == (not result.is_empty and not result.is_spoiled and rows == result.rows)
  }

  rows = rows_of(fragment)
  record_count = whole_records(fragment).size
  width = rows.map(values => values.size).min() else 0
  Piece {
    rows,
    columns: List.filled_by(width, position => keys_at(rows, position)),
    is_empty: record_count == 0,
    is_spoiled: rows.size < record_count or not are_alike(rows) or fragment.reason is :wrong_fields,
    has_first_page: memory.header(fragment.pages[0]) is some(first) and first.link is none,
  }
}

// If they aren't, one of them doesn't fit its own session's fields, so the fields can't be trusted
// to rule that session out.
fn are_alike(rows: [List<Value>]) -> Bool {
  claim result == agree_in_kinds(rows)

  rows.all(values => record.kinds(values) == record.kinds(rows[0]))
}

fn keys_at(rows: [List<Value>], position: Size) -> Set<TagKey> {
  claim every key: TagKey { result.has(key) == has_key(rows, position, key) }

  Set.of(rows.map(values => key_of(name_of(values[position].cell()))))
}

// The outcome for a fragment, unless another clashes with it.
fn fit(
  memory: Memory,
  rescued: Rescue,
  roll: Roll,
  hosts: Map<Name, Host>,
  unlisted: [Size],
  piece: Piece,
) -> Outcome {
  proved require are_hosts(rescued, roll, hosts) and are_unlisted(rescued, roll, unlisted)
  claim every way: Way {
    (result == :placed(way))
      == (not piece.is_empty
        and not piece.is_spoiled
        and is_only_way(memory, rescued, roll, piece.rows, piece.has_first_page, way))
  }

  if piece.is_empty { return :untried }
  if piece.is_spoiled { return :fits_nothing }
  ways = ways_on_roll(memory, rescued, roll, hosts, piece)
  if ways.is_empty() { return :fits_nothing }
  prove ways.size < 2 or (ways[0] != ways[1] and ways.has(ways[0]) and ways.has(ways[1]))
  off_roll = unlisted.filter(at => may_continue(memory, rescued.sessions[at], piece))
  prove off_roll.is_empty() == every session in rescued.sessions {
    roll.titles.has(Name(session.definition.title.trim()))
      or not could_continue(memory, session, piece.rows, piece.has_first_page)
  }

  if ways.size == 1 and off_roll.is_empty() { return :placed(ways[0]) }
  titles =
    ways.map(way => Text(way.title)) + off_roll.map(at => "{rescued.sessions[at].definition.title}")
  :fits_many(Set.of(titles).keys().sorted())
}

fn ways_on_roll(
  memory: Memory,
  rescued: Rescue,
  roll: Roll,
  hosts: Map<Name, Host>,
  piece: Piece,
) -> List<Way> {
  proved require are_hosts(rescued, roll, hosts) and not piece.is_empty and not piece.is_spoiled
  claim every way: Way {
    result.count_of(way)
      == Int(could_be_from(memory, rescued, roll, piece.rows, piece.has_first_page, way))
  }

  var ways = List<Way>()
  for title, listed in roll.titles {
    invariant every way: Way {
      ways.count_of(way) == Int(
        not _rest.has(way.title)
          and could_be_from(memory, rescued, roll, piece.rows, piece.has_first_page, way)
      )
    }

    spec earlier = ways
    for position in 0..piece.columns.size {
      invariant every way: Way {
        ways.count_of(way)
          == earlier.count_of(way) + Int(
            way.title == title
              and way.position < position
              and could_be_from(memory, rescued, roll, piece.rows, piece.has_first_page, way)
          )
      }

      keys = piece.columns[position]
      var is_fit = keys.all(key => listed.times(key) > 0)

      // This step keeps the proof quick.
      prove is_fit == are_listed(listed, piece.rows, position)
      if is_fit and hosts.get(title) is some(host) {
        is_fit = position == host.tag_position
          and may_continue(memory, rescued.sessions[host.at], piece)
          and not clash(listed, keys, host.keys)
      }

      prove is_fit == could_be_from(memory, rescued, roll, piece.rows, piece.has_first_page, Way {
        title,
        position,
      })

      if is_fit { ways.push(Way { title, position }) }
    }
  }

  ways
}

fn may_continue(memory: Memory, session: Session, piece: Piece) -> Bool {
  claim result == could_continue(memory, session, piece.rows, piece.has_first_page)

  not session.is_closed(memory)
    and not piece.has_first_page
    and piece.rows.all(values => session.definition.accepts(values))
}

// The fragment at `at` would be placed, and so would another that clashes with it.
fn has_rival(roll: Roll, pieces: [Piece], alone: [Outcome], at: Size) -> Bool {
  proved require pieces.size == alone.size
  claim result
    == (alone[at] is :placed(way) and any other, outcome in alone {
      other != at
        and outcome is :placed(rival)
        and share_a_crossing(roll, pieces[at].rows, way, pieces[other].rows, rival)
    })

  :placed(way) = alone[at] else return false
  listed = roll.titles[way.title]
  keys = pieces[at].columns[way.position]
  for other, outcome in alone {
    :placed(rival) = outcome else continue
    if other == at or rival.title != way.title { continue }
    if clash(listed, keys, pieces[other].columns[rival.position]) { return true }
  }

  false
}

// An animal that crossed the scale once can't be in both.
fn clash(listed: Crossings, one: Set<TagKey>, other: Set<TagKey>) -> Bool {
  claim result == any key: TagKey {
    one.has(key) and other.has(key) and times_listed(listed, key) == 1
  }

  one.any(key => other.has(key) and listed.times(key) == 1)
}
