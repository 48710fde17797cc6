// The CSV files that `sample` writes beside its dump.
import csv
import ./herd { Weighings }
import ./roll
import ./sample { Sample }
import ./spreadsheet

// Every weighing of the sample's current sessions, after its session's title.
//
// Exports are checked against the key, so it doesn't share their way of writing a line. It can do
// without their marks, since herd.stet invents no text that a spreadsheet would change.
pub fn answer_key(made: Sample) -> Text {
  var sheet = csv.Writer.for_people(',')
  for truth in made.current {
    for row in truth.weighings.rows {
      sheet.write_cell(truth.weighings.definition.title)
      for value in row { sheet.write_cell(value.cell()) }
      sheet.end_row()
    }
  }

  sheet.take_text()
}

// Every crossing of the sample's current sessions, even those that were never written to a page.
pub fn true_roll(made: Sample) -> Text {
  var text = spreadsheet.text_line(roll.heading)
  for truth in made.current {
    Weighings { definition, rows } = truth.weighings
    position = definition.tag_position() else panic("a sample's sessions have tags")
    for row in rows {
      text.add(spreadsheet.text_line([definition.title, row[position].cell()]))
    }
  }

  text
}
