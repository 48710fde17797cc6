// Writes a session as the scale does. Only samples need this.
import ./memory { Slot, bank_size }
import ./page { Body, Header, body_size, counter_period, page_size }

// A page that hasn't been given a slot, and so has no link yet.
pub data Draft { header: Header, body: Body }

// Fills each page to its last byte, so that most joins have a record across them.
pub fn paginate(generation: u16, records: [List<u8>]) -> List<Draft> {
  require records.all(record => record.size < body_size)

  var drafts = List<Draft>(), header = Header { generation }, body = Body {}, room = body_size
  for record in records {
    if record.size < room {
      body.records.push(record)
      room -= 1 + record.size
      continue
    }

    // If there's any room left, the length byte and the start of the record go there.
    if room > 0 {
      body.beginning = copy record[..room - 1]
      header.owed = u8(record.size - body.beginning.size)
    }

    drafts.push(Draft { header, body })
    header = Header { generation, counter: drafts.size % counter_period, carried: header.owed }
    if room > 0 {
      body = Body { ending: copy record[room - 1..] }
      room = body_size - header.carried
    } else {
      body = Body { records: [record] }
      room = body_size - 1 - record.size
    }
  }

  header.is_last = true
  drafts.push(Draft { header, body })
  drafts
}

// Writes each of a session's pages in its slot, linked to the one before.
pub fn write(edit dump: [u8], drafts: [Draft], slots: [Slot]) {
  require drafts.size == slots.size

  for at, draft in drafts {
    link: u8? = if at > 0 { u8(slots[at - 1] % bank_size) } else { none }
    start = slots[at] * page_size
    dump[start..start + page_size].copy_from(
      page.encode(Header { ..draft.header, link }, draft.body)
    )
  }
}
