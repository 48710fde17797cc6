// Compares the placing of fragments with a slow model of its rules, on rolls that may be wrong.
import random { Rng }
import ./helpers { call_roll_on, intact }
import ./names { Name }
import ./page { Body, Content, Header }
import ./placing { Outcome, Way }
import ./record { Definition, Field, Label, Value }
import ./roll { Roll }
import ./roll_call { RollCall }

// Each session and each fragment is one page. A session's fields are all text.
data Session { title: Label, names: List<Label>, rows: List<List<Label>>, is_closed: Bool }
data Fragment { rows: List<List<Label>>, is_first: Bool, is_malformed: Bool }
data World { sessions: List<Session>, fragments: List<Fragment>, lines: List<(Label, Label)> }

const titles: List<Label> = ["D", "C", "B", "A"]

const tag_starts: List<Label> = ["a", "A", "a0", "A00"]

// Each of five tags has four spellings, so two tags match if they end in the same digit.
fn any_tag(edit rng: Rng) -> Label { "{tag_starts[rng.below(tag_starts.size)]}{rng.below(5)}" }

fn is_match(one: Label, other: Label) -> Bool { one.bytes.last() == other.bytes.last() }

fn any_row(edit rng: Rng, width: Size) -> List<Label> {
  List.filled_by(width, _ => any_tag(edit rng))
}

fn any_session(edit rng: Rng, title: Label) -> Session {
  layouts: List<List<Label>> = [["tag"], ["Tag", "dam"], ["dam", "TAG"], ["tag", "tag"]]
  names = layouts[rng.below(layouts.size)]
  rows = List.filled_by(rng.below(3), _ => any_row(edit rng, names.size))
  Session { title, names, rows, is_closed: rng.below(3) == 0 }
}

fn any_fragment(edit rng: Rng) -> Fragment {
  rows = List.filled_by(rng.below(3), _ => {
    width = rng.between(1, 2)
    any_row(edit rng, width)
  })

  Fragment { rows, is_first: rng.below(5) == 0, is_malformed: rng.below(10) == 0 }
}

fn any_world(edit rng: Rng) -> World {
  recovered = titles.filter(_ => rng.below(2) == 0)
  World {
    sessions: recovered.map(title => any_session(edit rng, title)),
    fragments: List.filled_by(4, _ => any_fragment(edit rng)),
    lines: List.filled_by(rng.below(12), _ => (titles[rng.below(3)], any_tag(edit rng))),
  }
}

fn encoded(rows: [List<Label>]) -> List<List<u8>> {
  rows.map(row => record.encode(row.map(cell => Value.label(cell))))
}

fn Session.page(self) -> Content {
  fields = @names.map(name => Field { name, kind: :label })
  records = [Definition { title: @title, fields }.encode()] + encoded(@rows)
  intact(Header { generation: 2, is_last: @is_closed }, Body { records })
}

fn Fragment.page(self) -> Content {
  var records = encoded(@rows)
  if @is_malformed { records.push([0x82]) }
  intact(Header { generation: 2, link: if @is_first { none } else { 255 } }, Body { records })
}

fn column(rows: [List<Label>], position: Size) -> List<Label> { rows.map(row => row[position]) }

fn World.times_listed(self, title: Label, tag: Label) -> Int {
  @lines.count(line => line.0 == title and is_match(line.1, tag))
}

fn World.clash(self, title: Label, one: [Label], other: [Label]) -> Bool {
  one.any(tag => other.any(rival => is_match(tag, rival)) and @times_listed(title, tag) == 1)
}

fn World.lists(self, title: Label, fragment: Fragment, position: Size) -> Bool {
  fragment.rows.all(row => position < row.size and @times_listed(title, row[position]) > 0)
}

// A way into a session that isn't on the roll has no position.
fn World.ways(self, fragment: Fragment) -> List<(Label, Size?)> {
  var ways = List<(Label, Size?)>()
  if fragment.is_malformed { return ways }

  // All the values are text, so records only disagree in how many they have.
  if Set.of(fragment.rows.map(row => row.size)).size > 1 { return ways }
  for title in titles {
    is_listed = @lines.any(line => line.0 == title)
    session = @sessions.first_where(session => session.title == title) else {
      for position in 0..2 {
        if @lists(title, fragment, position) { ways.push((title, position)) }
      }

      continue
    }

    if session.is_closed or fragment.is_first { continue }
    if fragment.rows.any(row => row.size != session.names.size) { continue }
    position = if session.names[0] == "dam" { 1 } else { 0 }
    if not is_listed {
      ways.push((title, none))
    } else if @lists(title, fragment, position)
        and not @clash(title, column(fragment.rows, position), column(session.rows, position)) {
      ways.push((title, position))
    }
  }

  ways
}

fn World.outcome(self, at: Size) -> Outcome {
  fragment = @fragments[at]
  if fragment.rows.is_empty() and not fragment.is_malformed { return :untried }
  ways = @ways(fragment)
  if ways.all(way => way.1 is none) { return :fits_nothing }
  [(title, some(position))] = ways else return :fits_many(
    titles.reversed().filter(title => ways.any(way => way.0 == title)).map(title => "{title}")
  )

  for other_at, other in @fragments {
    [(other_title, some(other_position))] = @ways(other) else continue
    if other_at != at
        and other_title == title
        and @clash(title, column(fragment.rows, position), column(other.rows, other_position)) {
      return :clashes
    }
  }

  :placed(Way { title: Name(title), position })
}

fn World.really_called(self) -> RollCall {
  pages = @sessions.map(session => session.page()) + @fragments.map(fragment => fragment.page())
  book = Roll.read("session,tag\n" + @lines.map(((title, tag)) => "{title},{tag}\n").join(""))
  call_roll_on(pages, book)
}

test "each fragment has the model's outcome" {
  set_time_limit(120s)
  var seen = List<Outcome>()
  for seed in 1..=800 {
    var rng = random.new(seed)
    world = any_world(edit rng)
    due = List.filled_by(world.fragments.size, at => world.outcome(at))
    expect (seed, world.really_called().outcomes) == (seed, due)
    for outcome in due { seen.push_unique(outcome) }
  }

  // The worlds reach each kind of outcome.
  expect seen.has(:untried) and seen.has(:fits_nothing) and seen.has(:clashes)
  expect seen.has(:fits_many(["B"])) and seen.has(:fits_many(["A", "B", "C"]))
  expect seen.has(:placed(Way { title: "B", position: 1 }))
}

fn spaced(edit rng: Rng, label: Label) -> Label {
  before = " ".repeat(rng.below(3))
  "{before}{label}{" ".repeat(rng.below(3))}"
}

// A roll's cell can also have spaces after its leading apostrophe, and inside its quotes.
fn spaced_cell(edit rng: Rng, label: Label) -> Label {
  var cell = spaced(edit rng, label)
  if rng.below(2) == 0 { cell = spaced(edit rng, "'{cell}") }
  if rng.below(2) == 0 { cell = spaced(edit rng, "\"{cell}\"") }
  cell
}

fn add_spaces(edit rng: Rng, edit rows: List<List<Label>>) {
  for edit row in rows {
    for edit cell in row { cell = spaced(edit rng, cell) }
  }
}

fn World.add_spaces(edit self, edit rng: Rng) {
  for edit session in @sessions {
    session.title = spaced(edit rng, session.title)
    add_spaces(edit rng, edit session.rows)
  }

  for edit fragment in @fragments { add_spaces(edit rng, edit fragment.rows) }
  for edit line in @lines {
    line.0 = spaced_cell(edit rng, line.0)
    line.1 = spaced_cell(edit rng, line.1)
  }
}

// Whose weighings each title has and who goes back, or else why the roll is refused.
fn World.answer(self) -> List<Text> {
  called = @really_called() catch placing.Mismatch(mismatch) { return ["{mismatch}"] }
  called.tallies.map(tally => {
    rows = tally.batches.flat_map(batch => batch.rows.map(row => row.map(value => value.cell())))
    weighings = rows.map(row => row.map(cell => cell.trim()).join(" "))
    strangers = Set.of(tally.not_listed.map(tag => "{tag.trim()}")).keys()
    "{tally.title}: {tally.weighed_count} {weighings} {tally.weigh_again} {strangers}"
  }) + ["{called.unlisted_sessions.size} unlisted"]
}

test "spaces around titles and tags never change who has a weighing or who goes back" {
  set_time_limit(120s)
  for seed in 1..=250 {
    var rng = random.new(seed), world = any_world(edit rng)

    // Now and then, two sessions share a title.
    if rng.below(8) == 0 { world.sessions.push(any_session(edit rng, "B")) }
    due = world.answer()
    world.add_spaces(edit rng)
    expect (seed, world.answer()) == (seed, due)
  }
}
