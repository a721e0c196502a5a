// Copies records out of their file, for a cell's list.
import csv
import ./csv_rows { next_row, read_header }

// Returns the header and the records at these positions as CSV, with each value as the text has it.
pub fn as_csv(text: Str, positions: [Size]) -> Text {
  var reader = csv.reader(text, ',')
  var writer = csv.Writer.for_programs(',', line_ending: :lf)
  writer.write_row(read_header(edit reader))
  var read_count = 0
  for position in positions {
    if position < read_count {
      panic("the positions are in file order, and none is repeated")
    }

    while read_count <= position {
      if not next_row(edit reader) { panic("each position is that of a record in this text") }
      read_count += 1
    }

    writer.write_row(reader.row)
  }

  writer.take_text()
}
