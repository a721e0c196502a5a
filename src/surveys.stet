// What each column of the records has in it, from which `suggest` lists its changes.
import csv
import unicode
import ./amounts
import ./csv_rows { check_width, next_row, read_header }
import ./dates { DateOrder }
import ./names

// The most different values that a survey lists for one column.
const max_values = 20

// What a survey finds in a column. A blank can be read as an amount and as a date.
pub type Profile {
  pub readonly name: Text,
  spellings: Map<Text, Text> = Map(),  // by name key, until there are too many
  is_blank: Bool = true,
  reads_as_amounts: Bool = true,
  reads_as_dates: Bool = true,
}

fn Profile.add(edit self, cell: Str, order: DateOrder) {
  if @spellings.size <= max_values { _ = @spellings.get_or_insert(names.key(cell), cell) }
  if not cell.is_empty() { @is_blank = false }
  if @reads_as_amounts {
    _ = amounts.read_cell(cell) catch _ { @reads_as_amounts = false }
  }

  if @reads_as_dates {
    _ = dates.read_cell(cell, order) catch _ { @reads_as_dates = false }
  }
}

// Returns the different values as they were first written, or none if there are too many.
pub fn Profile.values(self) -> List<Text>? {
  if @spellings.size <= max_values { @spellings.values() } else { none }
}

pub fn Profile.has_amounts(self) -> Bool { @reads_as_amounts and not @is_blank }
pub fn Profile.has_dates(self) -> Bool { @reads_as_dates and not @is_blank }

// Describes each column that a rule could name, from left to right.
pub fn profiles(text: Str, order: DateOrder) -> List<Profile> {
  var reader = csv.reader(text, ',')
  header = read_header(edit reader)
  var found = header.map(title => Profile { name: unicode.trim(title) })
  while next_row(edit reader) {
    check_width(reader.row, header) catch e { fail e.within("line {reader.line}") }
    for at, edit profile in found { profile.add(unicode.trim(reader.row[at]), order) }
  }

  var uses = Map<Text, Int>()
  for title in header { uses.increment(names.key(title)) }
  found.filter(profile => {
    not profile.name.is_empty() and uses.get(names.key(profile.name)) == 1
  })
}
