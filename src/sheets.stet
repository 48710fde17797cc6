// The CSV files that the commands write.
import csv
import ./sample { Sample }

// Every weighing of the sample's current sessions, after its session's title.
pub fn answer_key(made: Sample) -> Text {
  var sheet = csv.Writer.for_people(',')
  for truth in made.current {
    for row in truth.weighings.rows {
      sheet.write_cell(truth.weighings.definition.title)
      for value in row { sheet.write_cell(value.cell()) }
      sheet.end_row()
    }
  }

  sheet.take_text()
}
