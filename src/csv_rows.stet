// Reads the rows of a CSV file, which may be the records or the table.
import csv
import ./problem { Problem }

// Reads the next row that has anything in it, and returns false if there's none.
pub fn next_row(edit reader: csv.Reader) -> Bool {
  while (reader.next() catch e { fail Problem("{e}") }) {
    if reader.row.any(cell => not cell.is_blank()) { return true }
  }

  false
}

pub fn read_header(edit reader: csv.Reader) -> List<Text> {
  if not next_row(edit reader) { fail Problem("the file is empty") }
  copy reader.row
}

// A row of another width has values under the wrong columns, as when a comma wasn't quoted.
pub fn check_width(row: [Text], header: [Text]) {
  if row.size == header.size { return }
  cells = row.size.with_noun("cell", "cells")
  fail Problem("the row has {cells}, but the header has {header.size}")
}
