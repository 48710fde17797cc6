// The CSV files that `export` writes.
part proofs/sheets

import codec
import csv { ColumnFormat }
import ./findings { Finding, Record }
import ./memory { Memory }
import ./record { Definition, Value }
import ./report
import ./rescue { Rescue, Session }
import ./roll
import ./roll_call { RollCall, Tally }
import ./spreadsheet

pub data Sheet { name: Text, text: Text }

// One line of a sheet: our own remarks, and then values from the dump.
data Line { remarks: List<Text> = [], values: List<Value> = [] }

const remark_columns: List<Text> = ["source", "why", "pages", "found", "bytes"]

// The most that a session's title can have. A longer one from a roll might not fit in a file's
// name.
const max_title_bytes = 127

// Sessions and fragments have the numbers that the report gives them.
pub fn export(memory: Memory, rescued: Rescue) -> List<Sheet> {
  // Each session has a sheet under its own number and title, with its weighings and no others.
  claim result.size == rescued.sessions.size + 2
  claim every at, session in rescued.sessions {
    result[at].name == file_name("session", at + 1, session.definition.title)
      and shows_session(result[at].text, session)
  }

  var sheets = List<Sheet>(), uncertain = List<Line>(), erased = List<Line>()
  for at, session in rescued.sessions {
    name = file_name("session", at + 1, session.definition.title)
    sheets.push(Sheet { name, text: session_sheet(session) })
    uncertain.append(
      finding_lines(memory, "session {at + 1}", "the session is incomplete", session.losses)
    )
  }

  for at, fragment in rescued.uncertain() {
    why = report.explain(fragment.reason)
    uncertain.append(finding_lines(memory, "fragment {at + 1}", why, fragment.findings))
  }

  for at, fragment in rescued.erased() {
    why = report.explain(fragment.reason)
    erased.append(finding_lines(memory, "erased {at + 1}", why, fragment.findings))
  }

  sheets.push(Sheet { name: "fragments.csv", text: numbered_sheet(remark_columns, uncertain) })
  sheets.push(Sheet { name: "erased.csv", text: numbered_sheet(remark_columns, erased) })
  sheets
}

// The sheets that a roll adds: one for each title, and then reweigh.csv.
pub fn export_roll(called: RollCall) -> List<Sheet> {
  var sheets = List<Sheet>(), reweigh = spreadsheet.text_line(roll.heading)
  for at, tally in called.tallies {
    sheets.push(Sheet {
      name: file_name("roll", at + 1, Str(tally.title)),
      text: tally_sheet(tally),
    })

    for tag in tally.weigh_again {
      reweigh.add(spreadsheet.text_line([Text(tally.title), Text(tag)]))
    }
  }

  sheets.push(Sheet { name: "reweigh.csv", text: reweigh })
  sheets
}

// The title comes from the dump or the roll, so only its ASCII letters and digits go into the name.
fn file_name(kind: Str, number: Int, title: Str) -> Text {
  var name = "{kind}-{number.zero_pad(2)}"
  start = title.bytes.first_items(max_title_bytes)
  for word in start.split_where(byte => not byte.is_letter() and not byte.is_digit()) {
    if not word.is_empty() { name.add("-{word.utf8_lossy().lower_ascii()}") }
  }

  name + ".csv"
}

fn session_sheet(session: Session) -> Text {
  claim shows_session(result, session)

  var text = Line { values: field_names(session.definition) }.to_csv()
  spec heading = plain_line(field_names(session.definition))
  for at, row in session.rows {
    invariant reads_as(
      text.bytes,
      heading + session.rows[..at].flat_map(done => plain_line(done.values)),
    )

    line = Line { values: row.values }.to_csv()
    proof reads_in_parts(text.bytes, line.bytes)
    proof reads_in_parts(
      heading + session.rows[..at].flat_map(done => plain_line(done.values)),
      plain_line(row.values),
    )
    text.add(line)
  }

  text
}

fn tally_sheet(tally: Tally) -> Text {
  rows = tally.batches.flat_map(batch => {
    batch.rows.map(values => Line { remarks: [batch.source.name()], values })
  })

  definition = tally.definition else return numbered_sheet(["source"], rows)
  var text = Line { remarks: ["source"], values: field_names(definition) }.to_csv()
  for line in rows { text.add(line.to_csv()) }
  text
}

// There are as many columns for values as the longest line needs.
fn numbered_sheet(remark_names: [Text], all_lines: [Line]) -> Text {
  width = all_lines.map(line => line.values.size).max() else 0
  heading = remark_names + List.filled_by(width, at => "value {at + 1}")
  var text = Line { remarks: heading }.to_csv()
  for line in all_lines { text.add(line.to_csv(padding: width - line.values.size)) }
  text
}

// `padding` is how many empty cells follow the values.
fn Line.to_csv(self, padding: Size = 0) -> Text {
  claim if @remarks.is_empty() and padding == 0 { reads_as(result.bytes, plain_line(@values)) }

  var formats = List.filled(@remarks.size, ColumnFormat.general)
  for value in @values { formats.push(format_for(value)) }

  cells = @remarks + @values.map(value => value.cell()) + List.filled(padding, "")
  prove if @remarks.is_empty() and padding == 0 {
    csv.join_cells(cells, cells.size, ',') == with_commas(@values)
  } by {
    cells_show_values(cells, @values, cells.size)
  }

  spreadsheet.csv_line(cells, formats)
}

fn format_for(value: Value) -> ColumnFormat {
  if value is :label(label) { spreadsheet.format_for_text(label) } else { :general }
}

fn field_names(definition: Definition) -> List<Value> {
  definition.fields.map(field => Value.label(field.name))
}

// A line of fragments.csv or erased.csv for each finding, with the remarks in `remark_columns`.
fn finding_lines(memory: Memory, source: Str, why: Str, found: [Finding]) -> List<Line> {
  found.map(finding => {
    var line = finding_line(memory, finding)
    line.remarks.insert(0, source)
    line.remarks.insert(1, why)
    line
  })
}

// A line without its source and reason. Its remarks are the pages, what was found, and its bytes
// unless the values say it all.
fn finding_line(memory: Memory, finding: Finding) -> Line {
  // A half gives no value that isn't whole on its own page, and a second half gives none at all.
  claim match finding {
    :record(_) => true
    :first_half(_, bytes) => record.row_bytes(result.values).is_prefix_of(bytes)
    :second_half(_, _) | :damaged_page(_) => result.values.size == 0
  }

  match finding {
    :record(found) => record_line(memory, found)
    :first_half(slot, bytes) => Line {
      remarks: ["{slot}", "first half", hex(bytes)],
      values: record.leading_values(bytes),
    }

    // This may start in the middle of a value, so any reading of it would be a guess.
    :second_half(slot, bytes) => Line { remarks: ["{slot}", "second half", hex(bytes)] }
    :damaged_page(slot) => Line { remarks: ["{slot}", "damaged page", ""] }
  }
}

fn record_line(memory: Memory, found: Record) -> Line {
  var pages = "{found.begins_on}"
  if found.ends_on != found.begins_on { pages.add(" > {found.ends_on}") }
  if is_first_on_first_page(memory, found) and Definition.decode(found.bytes) is some(definition) {
    values = [Value.label(definition.title)] + field_names(definition)
    return Line { remarks: [pages, "fields", ""], values }
  }

  values = record.decode(found.bytes)
    else return Line { remarks: [pages, "malformed record", hex(found.bytes)] }
  Line { remarks: [pages, "record", ""], values }
}

// That's where a session's definition is stored.
fn is_first_on_first_page(memory: Memory, found: Record) -> Bool {
  memory.header(found.ends_on) is some(header)
    and header.link is none
    and memory.body(found.ends_on) is some(body)
    and body.records.first() == found.bytes
}

fn hex(bytes: [u8]) -> Text {
  if bytes.is_empty() { "" } else { "0x{codec.hex(bytes)}" }
}
