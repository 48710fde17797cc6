// Gathers each listed title's weighings, and finds the animals that have none.
import ./memory { Memory }
import ./placing { Host, Outcome }
import ./record { Definition, Value }
import ./rescue { Fragment, Rescue }
import ./roll { Crossings, Roll }

// Each holds its number in the report.
pub type Source = session(Int) | fragment(Int)

// All the weighings from one source.
pub data Batch { source: Source, tag_position: Size, rows: List<List<Value>> }

// What's known of a title on the roll. It has a definition if its session was recovered.
pub data Tally {
  title: Text,
  definition: Definition?,
  batches: List<Batch>,
  weighed_count: Int,
  weigh_again: List<Text>,
  not_listed: List<Text>,
}

// `outcomes` has one for each uncertain fragment.
pub data RollCall { tallies: List<Tally>, unlisted_sessions: List<Int>, outcomes: List<Outcome> }

pub fn Source.name(self) -> Text {
  match self {
    :session(number) => "session {number}"
    :fragment(number) => "fragment {number}"
  }
}

pub fn Tally.listed_count(self) -> Int { @weighed_count + @weigh_again.size }

pub fn RollCall.is_all_weighed(self) -> Bool { @tallies.all(tally => tally.weigh_again.is_empty()) }

pub fn call(memory: Memory, rescued: Rescue, roll: Roll) -> RollCall {
  hosts = placing.find_hosts(rescued, roll)
  outcomes = placing.place(memory, rescued, roll, hosts)
  fragments = rescued.uncertain()
  var tallies = List<Tally>(), unlisted_sessions = List<Int>()
  for title, listed in roll.titles {
    var batches = placed_batches(fragments, outcomes, title), definition: Definition? = none
    if hosts.get(title) is some(host) {
      definition = rescued.sessions[host.at].definition
      batches.insert(0, session_batch(rescued, host))
    }

    tallies.push(tally_of(title, listed, definition, batches))
  }

  for at, session in rescued.sessions {
    if not roll.titles.has(session.definition.title) { unlisted_sessions.push(at + 1) }
  }

  RollCall { tallies, unlisted_sessions, outcomes }
}

fn session_batch(rescued: Rescue, host: Host) -> Batch {
  rows = rescued.sessions[host.at].rows.map(row => row.values)
  Batch { source: :session(host.at + 1), tag_position: host.tag_position, rows }
}

fn placed_batches(fragments: [Fragment], outcomes: [Outcome], title: Str) -> List<Batch> {
  var batches = List<Batch>()
  for at, outcome in outcomes {
    if outcome is :placed(way) and way.title == title {
      rows = placing.rows_of(fragments[at])
      batches.push(Batch { source: :fragment(at + 1), tag_position: way.position, rows })
    }
  }

  batches
}

fn tally_of(
  title: Str,
  listed: Crossings,
  take definition: Definition?,
  take batches: List<Batch>,
) -> Tally {
  var weighed = Set<Text>()
  for batch in batches {
    weighed.add_all(placing.tags_at(batch.rows, batch.tag_position))
  }

  weigh_again = listed.keys().filter(tag => not weighed.has(tag))
  Tally {
    title,
    definition,
    batches,
    weighed_count: listed.size - weigh_again.size,
    weigh_again,
    not_listed: weighed.keys().filter(tag => not listed.has(tag)),
  }
}
