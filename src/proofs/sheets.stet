// What a session's sheet has to say.
part of sheets

// They're the same, apart from the quotes and apostrophes that a CSV writer may add.
spec fn reads_as(text: [u8], plain: [u8]) -> Bool { csv.appends_ignoring_quotes(text, "", plain) }

spec fn with_commas(values: [Value]) -> [u8] {
  last = values.last() else return []
  if values.size == 1 { return record.shown(last) }
  with_commas(values[..values.size - 1]) + [','] + record.shown(last)
}

spec fn plain_line(values: [Value]) -> [u8] { with_commas(values) + "\r\n".bytes }

// The text is the session's field names, and then its rows.
pub spec fn shows_session(text: Str, session: Session) -> Bool {
  names = session.definition.fields.map(field => Value.label(field.name))
  reads_as(text.bytes, plain_line(names) + session.rows.flat_map(row => plain_line(row.values)))
}

proof fn reads_in_parts(front: [u8], back: [u8]) {
  claim csv.appends_ignoring_quotes(front + back, front, back)

  if back.size > 0 { reads_in_parts(front, back[..back.size - 1]) }
}

proof fn cells_show_values(cells: [Text], values: [Value], count: Int) {
  require cells.size == values.size, 0 <= count <= cells.size
  require every at, value in values { cells[at].bytes == record.shown(value) }
  claim csv.join_cells(cells, count, ',') == with_commas(values[..count])

  if count > 0 { cells_show_values(cells, values, count - 1) }
}
