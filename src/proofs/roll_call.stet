// What makes a title's tally right. These rules drop a title's and a tag's spaces for themselves,
// so that they'd catch a slip in `name_of`.
part of roll_call

// The batch is all the rows of the session with that title, or of a fragment that can only be from
// there.
spec fn belongs(
  memory: Memory,
  rescued: Rescue,
  roll: Roll,
  fragments: [Fragment],
  title: Name,
  batch: Batch,
) -> Bool {
  match batch.source {
    :session(number) => rescued.sessions.get(number - 1) is some(session)
      and session.definition.title.trim() == Str(title)
      and record.is_first_tag_field(session.definition, batch.tag_position)
      and batch.rows == placing.values_of(session)
    :fragment(number) => fragments.get(number - 1) is some(fragment)
      and placing.would_be_placed(memory, rescued, roll, fragment, batch.rows, Way {
        title,
        position: batch.tag_position,
      })
  }
}

// The tag of each row, as the scale spells it, but without the spaces at its ends.
spec fn row_tags(batches: [Batch]) -> [Name] {
  cells = batches.flat_map(
    batch => batch.rows.map(values => values.get(batch.tag_position)?.cell() else "")
  )
  cells.map(cell => Name(cell.trim()))
}

// Each listed animal has a row or is to be weighed again, and never both.
spec fn answers_for_all(tally: Tally, listed: Crossings) -> Bool {
  every tag: Name {
    tally.weigh_again.has(tag)
      == (listed.tags.has(tag) and not tags.has_weighing(listed.tags, row_tags(tally.batches), tag))
  }
}

spec fn has_all_sources(rescued: Rescue, outcomes: [Outcome], tally: Tally) -> Bool {
  has_all_fragments(outcomes, tally.title, tally.batches)
    and every at, session in rescued.sessions {
      if session.definition.title.trim() == Str(tally.title) {
        tally.definition == session.definition and tally.batches.first()?.source == :session(at + 1)
      }
    }
}

spec fn has_all_fragments(outcomes: [Outcome], title: Name, batches: [Batch]) -> Bool {
  every at, outcome in outcomes {
    if outcome is :placed(way) and way.title == title {
      any batch in batches { batch.source == :fragment(at + 1) }
    }
  }
}

spec fn has_no_source_twice(batches: [Batch]) -> Bool {
  every later in 0..batches.size {
    every earlier in 0..later { batches[earlier].source != batches[later].source }
  }
}

spec fn is_placed(fragments: [Fragment], outcomes: [Outcome], title: Name, batch: Batch) -> Bool {
  batch.source is :fragment(number)
    and outcomes.get(number - 1) is some(:placed(way))
    and way.title == title
    and way.position == batch.tag_position
    and fragments.get(number - 1) is some(fragment)
    and every rows: List<List<Value>> {
      if placing.are_rows_of(fragment, rows) { batch.rows == rows }
    }
}
