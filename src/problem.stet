// The failure for input that can't be used.
import csv

pub data Problem { message: Text }

pub Problem is Shown {
  fn text(self) -> Text { @message }
}

pub fn Problem.new(message: Str) -> Problem { Problem { message } }

// Says where the problem is, as in "line 3: …".
pub fn Problem.within(self, place: Str) -> Problem { Problem("{place}: {@message}") }

// Reads the next row that has anything in it, and returns false if there's none.
pub fn next_row(edit reader: csv.Reader) -> Bool {
  while (reader.next() catch e { fail Problem("{e}") }) {
    if reader.row.any(cell => not cell.is_blank()) { return true }
  }

  false
}

// A row of another width has values under the wrong columns, as when a comma wasn't quoted.
pub fn check_width(row: [Text], header: [Text]) {
  if row.size == header.size { return }
  cells = row.size.with_noun("cell", "cells")
  fail Problem("the row has {cells}, but the header has {header.size}")
}
