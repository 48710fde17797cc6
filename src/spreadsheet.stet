// Writes lines of CSV, with a ' on any text that a spreadsheet would run or change.
import csv { ColumnFormat }
import time

const non_letters = ascii_set_where(byte => not byte.is_letter())

// A column can hold a tag on one line and a weight on the next, so each line has its own formats.
pub fn csv_line(cells: [Text], take formats: List<ColumnFormat>) -> Text {
  var writer = csv.Writer.for_people(',', formats)
  writer.write_row(cells)
  writer.take_text()
}

// A line in which each cell is text that has to stay as it's spelled, such as a title or a tag.
pub fn text_line(cells: [Text]) -> Text {
  csv_line(cells, cells.map(cell => format_for_text(cell)))
}

// `:words` keeps a spreadsheet from turning the tag 007 into 7, but not MAR12 into a date. `:codes`
// does both, but it would put a ' on every tag that has a letter and a digit.
pub fn format_for_text(cell: Str) -> ColumnFormat {
  text = cell.trim().lower_ascii()
  if names_a_month(text) or looks_like_a_time(text) { :codes } else { :words }
}

// A month may be shortened as far as three letters.
fn names_a_month(lowercase: Str) -> Bool {
  lowercase.split_in(non_letters).any(word => {
    word.size >= 3 and time.month_names.any(month => month.lower_ascii().starts_with(word))
  })
}

fn looks_like_a_time(lowercase: Str) -> Bool {
  lowercase.get(0)?.is_digit() == true
    and (lowercase.has(':') or ["am", "pm", " a", " p"].any(ending => lowercase.ends_with(ending)))
}
