// The downloadable records. Each column that a recipe needs is read once, and kept in a form that
// thousands of recipes can use without parsing it again.
import csv
import time { Date }
import unicode
import ./amounts { Amount }
import ./csv_rows { check_width, next_row, read_header }
import ./dates { DateOrder }
import ./names { is_same_name }
import ./problem { Problem }

// Labels are compared without regard to case, but ids are compared exactly.
pub type Kind = label | id | amount | date

pub data Need { column: Text, kind: Kind }

// A column of text, with a number for each distinct value.
pub type Coded {
  pub readonly codes: List<Size> = [],            // one for each record
  pub readonly spellings: List<Text> = [],        // one for each code, as it was first written
  pub readonly code_of: Map<Text, Size> = Map(),  // in the order of the codes
}
  claim @spellings.size == @code_of.size
  claim every code in @codes { code < @code_of.size }
  claim every at, entry in @code_of.entry_list() { entry.value == at }

// The value that a record's code stands for.
pub spec fn Coded.key(self, record: Int) -> Text? { @code_of.keys().get(try @codes.get(record)) }

pub spec fn Coded.id(self, record: Int) -> Size? {
  code = try @codes.get(record)
  if (try @spellings.get(code)).is_empty() { none } else { code }
}

pub fn Coded.spelling(self, record: Size) -> Str { @spellings[@codes[record]] }
pub fn Coded.is_blank(self, record: Size) -> Bool { @spelling(record).is_empty() }

fn Coded.push(edit self, key: Str, spelling: Str) {
  claim @codes.size == old @codes.size + 1 and @key(@codes.size - 1) == key
  claim every record in 0..old @codes.size { @key(record) == (old self).key(record) }

  next_code = @spellings.size
  code = @code_of.get_or_insert(key, next_code)
  if code == next_code { @spellings.push(spelling) }
  @codes.push(code)
}

// A blank amount or date is none.
type Column = labels(Coded) | ids(Coded) | amounts(List<Amount?>) | dates(List<Date?>)

fn Column.new(kind: Kind) -> Column {
  match kind {
    :label => :labels(Coded {})
    :id => :ids(Coded {})
    :amount => :amounts([])
    :date => :dates([])
  }
}

spec fn Column.size(self) -> Int {
  match self {
    :labels(coded) | :ids(coded) => coded.codes.size
    :amounts(values) => values.size
    :dates(values) => values.size
  }
}

fn Column.push(edit self, cell: Str, order: DateOrder) {
  claim if succeeds { @size() == (old self).size() + 1 }

  match edit self {
    :labels(coded) => coded.push(names.key(cell), cell)
    :ids(coded) => coded.push(cell, cell)
    :amounts(values) => values.push(amounts.read_cell(cell))
    :dates(values) => values.push(dates.read_cell(cell, order))
  }
}

pub type Records { pub readonly size: Size, columns: Map<Need, Column> }
  claim every _, column in @columns { column.size() == @size }

// What one record has in a column, for claims. A blank amount, date or id is none.
pub spec fn Records.amount_at(self, column: Text, record: Int) -> Amount? {
  :amounts(values) = try @columns.get(Need { column, kind: :amount }) else return none
  try values.get(record)
}

pub spec fn Records.date_at(self, column: Text, record: Int) -> Date? {
  :dates(values) = try @columns.get(Need { column, kind: :date }) else return none
  try values.get(record)
}

// The label's name key.
pub spec fn Records.label_at(self, column: Text, record: Int) -> Text? {
  (try @codes_for(Need { column, kind: :label })).key(record)
}

// The id's code, which stands for no other id.
pub spec fn Records.id_at(self, column: Text, record: Int) -> Size? {
  (try @codes_for(Need { column, kind: :id })).id(record)
}

pub spec fn Records.codes_for(self, need: Need) -> Coded? {
  match try @columns.get(need) {
    :labels(coded) | :ids(coded) => coded
    :amounts(_) | :dates(_) => none
  }
}

pub fn Records.coded(self, need: Need) -> read Coded {
  from self

  match @column(need) {
    :labels(coded) | :ids(coded) => coded
    :amounts(_) | :dates(_) => panic("only labels and ids have codes")
  }
}

pub fn Records.amounts(self, column: Str) -> [Amount?] {
  :amounts(values) = @column(Need { column, kind: :amount }) else panic("it was read as amounts")
  values
}

pub fn Records.dates(self, column: Str) -> [Date?] {
  :dates(values) = @column(Need { column, kind: :date }) else panic("it was read as dates")
  values
}

// What was read, in the order that it was asked for.
pub fn Records.needs(self) -> Set<Need> { Set.of(@columns.keys()) }

fn Records.column(self, need: Need) -> read Column {
  from self

  @columns.get(need) else panic("each column that a recipe uses was among the needs")
}

fn find_column(header: [Text], name: Str) -> Size {
  if header.count(title => is_same_name(title, name)) > 1 {
    fail Problem("more than one column is named \"{name}\"")
  }

  header.find_where(title => is_same_name(title, name))
    else fail Problem("there's no column \"{name}\". The columns are: {header.join(", ")}")
}

data Source { need: Need, position: Size, column: Column }

pub fn read(text: Str, needs: Set<Need>, order: DateOrder) -> Records {
  var reader = csv.reader(text, ',')
  header = read_header(edit reader)
  var sources = needs.map(need => Source {
    need,
    position: find_column(header, need.column),
    column: Column(need.kind),
  })

  var size = 0
  while next_row(edit reader) {
    invariant every source in sources { source.column.size() == size }

    check_width(reader.row, header) catch e { fail e.within("line {reader.line}") }
    for edit source in sources {
      source.column.push(unicode.trim(reader.row[source.position]), order) catch e {
        fail e.within("line {reader.line}, column {source.need.column}")
      }
    }

    size += 1
  }

  var columns = Map<Need, Column>()
  for source in take sources { columns[source.need] = source.column }
  Records { size, columns }
}

// Returns the header and the records at these positions as CSV, with each value as the text has it.
pub fn excerpt(text: Str, positions: [Size]) -> Text {
  var reader = csv.reader(text, ',')
  var writer = csv.Writer.for_programs(',', line_ending: :lf)
  writer.write_row(read_header(edit reader))
  var read_count = 0
  for position in positions {
    if position < read_count {
      panic("the positions are in file order, and none is repeated")
    }

    while read_count <= position {
      if not next_row(edit reader) { panic("each position is that of a record in this text") }
      read_count += 1
    }

    writer.write_row(reader.row)
  }

  writer.take_text()
}

// The most different values that a survey lists for one column.
const max_values = 20

// What a survey finds in a column. A blank can be read as an amount and as a date.
pub type Profile {
  pub readonly name: Text,
  spellings: Map<Text, Text> = Map(),  // by name key, until there are too many
  is_blank: Bool = true,
  reads_as_amounts: Bool = true,
  reads_as_dates: Bool = true,
}

fn Profile.add(edit self, cell: Str, order: DateOrder) {
  if @spellings.size <= max_values { _ = @spellings.get_or_insert(names.key(cell), cell) }
  if not cell.is_empty() { @is_blank = false }
  if @reads_as_amounts {
    _ = amounts.read_cell(cell) catch _ { @reads_as_amounts = false }
  }

  if @reads_as_dates {
    _ = dates.read_cell(cell, order) catch _ { @reads_as_dates = false }
  }
}

// Returns the different values as they were first written, or none if there are too many.
pub fn Profile.values(self) -> List<Text>? {
  if @spellings.size <= max_values { @spellings.values() } else { none }
}

pub fn Profile.has_amounts(self) -> Bool { @reads_as_amounts and not @is_blank }
pub fn Profile.has_dates(self) -> Bool { @reads_as_dates and not @is_blank }

// Describes each column that a rule could name, from left to right.
pub fn survey(text: Str, order: DateOrder) -> List<Profile> {
  var reader = csv.reader(text, ',')
  header = read_header(edit reader)
  var profiles = header.map(title => Profile { name: unicode.trim(title) })
  while next_row(edit reader) {
    check_width(reader.row, header) catch e { fail e.within("line {reader.line}") }
    for at, edit profile in profiles { profile.add(unicode.trim(reader.row[at]), order) }
  }

  var uses = Map<Text, Int>()
  for title in header { uses.increment(names.key(title)) }
  profiles.filter(profile => {
    not profile.name.is_empty() and uses.get(names.key(profile.name)) == 1
  })
}
