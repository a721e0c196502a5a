// The failure for input that can't be used.
import csv

pub data Problem { message: Text }

pub Problem is Shown {
  fn text(self) -> Text { @message }
}

pub fn Problem.new(message: Str) -> Problem { Problem { message } }

// Says where the problem is, as in "line 3: …".
pub fn Problem.within(self, place: Str) -> Problem { Problem("{place}: {@message}") }

// Reads the next row that has anything in it, and returns false if there's none.
pub fn next_row(edit reader: csv.Reader) -> Bool {
  while (reader.next() catch e { fail Problem("{e}") }) {
    if reader.row.any(cell => not cell.is_blank()) { return true }
  }

  false
}
