// Tells the foreman what was recovered, what wasn't, and why.
import printf
import ./findings { Finding }
import ./joins
import ./memory { Memory, Slot, slot_count }
import ./placing { Outcome }
import ./rescue { Fragment, Reason, Rescue, Session }
import ./roll_call { RollCall }

const pages_per_line = 12
const tags_per_line = 8

// Where the report lists each page that may be current, as in "session 2".
type Homes = Map<Slot, Text>

pub table explain(reason: Reason) -> Str {
  :erased           => "left over from an erased session"
  :fields_lost      => "the session's fields can't be read"
  :wrong_fields     => "a record doesn't fit the session's fields"
  :ambiguous_join   => "the join to the page before is ambiguous"
  :predecessor_lost => "the page before is lost"
  :short_dump       => "the dump is short, so no join is certain"
}

pub fn summarize(memory: Memory, rescued: Rescue) -> Text {
  homes = page_homes(memory, rescued)
  var text = overview(memory, rescued)
  if not rescued.sessions.is_empty() { text.add("\nRecovered sessions\n") }
  for at, session in rescued.sessions {
    state = if session.is_complete(memory) { "complete" } else { "INCOMPLETE" }
    fields = session.definition.fields.map(field => field.name).join(", ")
    count = session.rows.size.with_noun("weighing")
    text.add("{at + 1}. {session.definition.title}: {count}, {state}\n")
    text.add("   fields: {fields}\n")
    text.add(describe_chain(memory, homes, session.pages, session.losses))
  }

  uncertain = rescued.uncertain()
  if not uncertain.is_empty() { text.add("\nUncertain fragments\n") }
  for at, fragment in uncertain {
    count = fragment.findings.count(finding => finding is :record(_)).with_noun("whole record")
    text.add("{at + 1}. {count}: {explain(fragment.reason)}\n")
    before = joins.possible_predecessors(memory, fragment.pages[0])
    if not memory.is_short and not before.is_empty() {
      text.add("   may follow {any_of(homes, before)}\n")
    }

    text.add(describe_chain(memory, homes, fragment.pages, fragment.findings))
  }

  unreadable = memory.unreadable()
  if not unreadable.is_empty() {
    text.add("\nUnreadable pages, which may be current or erased\n")
    text.add("   pages: {page_list(unreadable, ",")}\n")
  }

  text
}

fn overview(memory: Memory, rescued: Rescue) -> Text {
  in_sessions = rescued.sessions.sum(session => session.pages.size)
  in_fragments = rescued.uncertain().sum(fragment => fragment.pages.size)
  erased = rescued.erased().sum(fragment => fragment.pages.size)
  blank = memory.contents.count(content => content is :blank)
  weighings = rescued.sessions.sum(session => session.rows.size).with_noun("weighing")
  var text = "Recovered {weighings} in {rescued.sessions.size.with_noun("session")}"
  if memory.current_generation() is some(current) { text.add(" of generation {current}") }
  text.add(".\nPages: {in_sessions} in sessions, {in_fragments} in fragments, {erased} erased, ")
  text.add("{memory.unreadable().size} unreadable, {blank} blank.\n")
  if memory.is_short {
    text.add("The dump is short, so no pages are joined. Take it from the scale again.\n")
  }

  text
}

// Lists the pages, those that are damaged, and where the chain might go on. A short dump can't show
// that, since its pages may be out of place.
fn describe_chain(memory: Memory, homes: Homes, pages: [Slot], found: [Finding]) -> Text {
  var text = "   pages: {page_list(pages, " >")}\n"
  for finding in found {
    if finding is :damaged_page(slot) {
      text.add("   page {slot} is damaged, and its records are lost\n")
    }
  }

  last = pages[pages.size - 1]
  if memory.is_short or memory.header(last)?.is_last == true { return text }
  after = joins.possible_successors(memory, last)
  if after.is_empty() {
    text.add("   the next page is lost, or was never written\n")
  } else {
    text.add("   may go on at {any_of(homes, after)}\n")
  }

  text
}

fn page_list(slots: [Slot], separator: Str) -> Text {
  lines = slots.chunks(pages_per_line).map(line => line.map(slot => "{slot}").join("{separator} "))
  lines.join("{separator}\n          ")
}

fn any_of(homes: Homes, slots: [Slot]) -> Text {
  slots
    .map(slot => {
      home = homes.get(slot) else panic("only a page that may be current can join a current one")
      "page {slot} ({home})"
    })
    .join(" or ")
}

fn page_homes(memory: Memory, rescued: Rescue) -> Homes {
  var homes = Map<Slot, Text>()
  for at, session in rescued.sessions {
    for slot in session.pages { homes[slot] = "session {at + 1}" }
  }

  for at, fragment in rescued.uncertain() {
    for slot in fragment.pages { homes[slot] = "fragment {at + 1}" }
  }

  for slot in memory.unreadable() { homes[slot] = "unreadable" }
  homes
}

// The report's last part, if there's a roll.
pub fn summarize_roll(called: RollCall) -> Text {
  weighed = called.tallies.sum(tally => tally.weighed_count)
  listed = called.tallies.sum(tally => tally.listed_count())
  var lines: List<Text> = ["", "Roll: {weighed} of {listed} weighed"]
  for at, tally in called.tallies {
    sources = tally.batches.map(batch => batch.source.name())
    origin = if sources.is_empty() { "" } else { ", from {sources.join(", ")}" }
    lines.push("{at + 1}. {tally.title}: {tally.weighed_count} of {tally.listed_count()}{origin}")
    lines.append(tag_lines("   weigh again: ", tally.weigh_again.map(tag => Text(tag))))
    lines.append(tag_lines("   not on the roll: ", tally.not_listed))
  }

  for number in called.unlisted_sessions { lines.push("Session {number} isn't on the roll.") }
  for at, outcome in called.outcomes {
    if why_not_placed(outcome) is some(why) { lines.push("Fragment {at + 1} isn't placed: {why}.") }
  }

  // Unlike the dump, a roll can have tabs and terminal escapes in its text.
  lines.map(line => printf.replace_control_chars(line) + "\n").join("")
}

fn tag_lines(label: Str, tags: [Text]) -> List<Text> {
  groups = tags.chunks(tags_per_line).map(group => group.join(", "))
  List.filled_by(groups.size, at => {
    margin = if at == 0 { "{label}" } else { " ".repeat(label.size) }
    "{margin}{groups[at]}{if at + 1 < groups.size { "," } else { "" }}"
  })
}

fn why_not_placed(outcome: Outcome) -> Text? {
  match outcome {
    :untried | :placed(_) => none
    :fits_nothing => "it fits nothing on the roll"
    :fits_many(titles) => "it fits in more than one way ({titles.join(", ")})"
    :clashes => "it clashes with another"
  }
}
