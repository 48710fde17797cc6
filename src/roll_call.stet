// Gathers each listed title's weighings, and finds the animals that have none.
part proofs/roll_call

import ./memory { Memory }
import ./names { Name, name_of }
import ./placing { Host, Outcome, Way }
import ./record { Definition, Value }
import ./rescue { Fragment, Rescue }
import ./roll { Crossings, Roll }
import ./tags { key_of }

// Each holds its number in the report.
pub type Source = session(Int) | fragment(Int)

// All the weighings from one source.
pub data Batch { source: Source, tag_position: Size, rows: List<List<Value>> }

// What's known of a title on the roll. It has a definition if its session was recovered.
pub data Tally {
  title: Name,
  definition: Definition?,
  batches: List<Batch>,
  weighed_count: Int,
  weigh_again: List<Name>,
  not_listed: List<Text>,  // These tags are only shown, so they keep the scale's spaces.
}

// `outcomes` has one for each uncertain fragment.
pub data RollCall { tallies: List<Tally>, unlisted_sessions: List<Int>, outcomes: List<Outcome> }

pub fn Source.name(self) -> Text {
  match self {
    :session(number) => "session {number}"
    :fragment(number) => "fragment {number}"
  }
}

pub fn Tally.listed_count(self) -> Int { @weighed_count + @weigh_again.size }

pub fn RollCall.is_all_weighed(self) -> Bool {
  claim result == every tally in @tallies { tally.weigh_again.size == 0 }

  @tallies.all(tally => tally.weigh_again.is_empty())
}

pub fn call(memory: Memory, rescued: Rescue, roll: Roll) -> RollCall {
  claim if succeeds {
    placing.follows_rules(memory, rescued, roll, rescued.uncertain(), result.outcomes)
  }

  claim if succeeds {
    result.tallies.size == roll.titles.size and every at, tally in result.tallies {
      tally.title == roll.titles.key_at(at) and answers_for_all(tally, roll.titles.value_at(at))
    }
  }

  claim if succeeds {
    every tally in result.tallies {
      every batch in tally.batches {
        belongs(memory, rescued, roll, rescued.uncertain(), tally.title, batch)
      }
    }
  }

  // Nothing that belongs to a title is left out of its tally.
  claim if succeeds {
    every tally in result.tallies { has_all_sources(rescued, result.outcomes, tally) }
  }

  // No session or fragment is given twice, under one title or under two.
  claim if succeeds {
    every at, tally in result.tallies {
      has_no_source_twice(tally.batches) and every other in result.tallies[..at] {
        every batch in tally.batches {
          every rival in other.batches { rival.source != batch.source }
        }
      }
    }
  }

  hosts = placing.find_hosts(rescued, roll)
  outcomes = placing.place(memory, rescued, roll, hosts)
  fragments = rescued.uncertain()
  var tallies = List<Tally>()
  for at in 0..roll.titles.size {
    invariant tallies.size == at and every done, tally in tallies {
      tally.title == roll.titles.key_at(done)
        and answers_for_all(tally, roll.titles.value_at(done))
        and has_no_source_twice(tally.batches)
        and has_all_sources(rescued, outcomes, tally)
        and every batch in tally.batches {
          belongs(memory, rescued, roll, fragments, tally.title, batch)
            and if batch.source is :fragment(number) {
              outcomes[number - 1] is :placed(way) and way.title == tally.title
            }
        }
    }

    title = roll.titles.key_at(at)
    listed = roll.titles.value_at(at)
    var batches = placed_batches(fragments, outcomes, title), definition: Definition? = none
    if hosts.get(title) is some(host) {
      definition = rescued.sessions[host.at].definition
      batches.insert(0, session_batch(rescued, host))
    }

    tallies.push(tally_of(title, listed, definition, batches))
  }

  unlisted_sessions = placing.find_unlisted(rescued, roll).map(at => at + 1)
  RollCall { tallies, unlisted_sessions, outcomes }
}

fn session_batch(rescued: Rescue, host: Host) -> Batch {
  rows = rescued.sessions[host.at].rows.map(row => row.values)
  Batch { source: :session(host.at + 1), tag_position: host.tag_position, rows }
}

fn placed_batches(fragments: [Fragment], outcomes: [Outcome], title: Name) -> List<Batch> {
  claim has_no_source_twice(result) and has_all_fragments(outcomes, title, result)
  claim every batch in result { is_placed(fragments, outcomes, title, batch) }

  var batches = List<Batch>()
  for at, outcome in outcomes {
    invariant has_no_source_twice(batches) and every batch in batches {
      is_placed(fragments, outcomes, title, batch)
        and batch.source is :fragment(number)
        and number <= at
    }

    if outcome is :placed(way) and way.title == title {
      rows = placing.rows_of(fragments[at])
      batches.push(Batch { source: :fragment(at + 1), tag_position: way.position, rows })
    }
  }

  batches
}

fn tally_of(
  title: Name,
  listed: Crossings,
  take definition: Definition?,
  take batches: List<Batch>,
) -> Tally {
  claim answers_for_all(result, listed)
  claim result.title == title
    and result.definition == old definition
    and result.batches == old batches

  weighed = batches.flat_map(batch => batch.rows.map(values => values[batch.tag_position].cell()))
  weighed_names = weighed.map(tag => name_of(tag))
  prove weighed_names == row_tags(batches)
  weigh_again = tags.unweighed(listed.tags, weighed_names)
  Tally {
    title,
    definition,
    batches,
    weighed_count: Set.of(listed.tags).size - weigh_again.size,
    weigh_again,
    not_listed: Set.of(weighed).keys().filter(tag => listed.times(key_of(name_of(tag))) == 0),
  }
}
