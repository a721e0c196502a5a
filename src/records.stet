// The downloadable records. Each column that a recipe needs is read once, and kept in a form that
// thousands of recipes can use without parsing it again.
part records/reading

import csv
import time { Date }
import unicode
import ./amounts { Amount }
import ./csv_rows { check_width, next_row, read_header }
import ./dates { DateOrder }
import ./names { is_same_name }
import ./problem { Problem }

// Labels are compared without regard to case, but ids are compared exactly.
pub type Kind = label | id | amount | date

pub data Need { column: Text, kind: Kind }

// A column of text, with a number for each distinct value.
pub type Coded {
  pub readonly codes: List<Size> = [],            // one for each record
  pub readonly spellings: List<Text> = [],        // one for each code, as it was first written
  pub readonly code_of: Map<Text, Size> = Map(),  // in the order of the codes
}
  claim @spellings.size == @code_of.size
  claim every code in @codes { code < @code_of.size }
  claim every at, entry in @code_of.entry_list() { entry.value == at }

// The value that a record's code stands for.
pub spec fn Coded.key(self, record: Int) -> Text? { @code_of.keys().get(try @codes.get(record)) }

pub spec fn Coded.id(self, record: Int) -> Size? {
  code = try @codes.get(record)
  if (try @spellings.get(code)).is_empty() { none } else { code }
}

pub fn Coded.spelling(self, record: Size) -> Str { @spellings[@codes[record]] }
pub fn Coded.is_blank(self, record: Size) -> Bool { @spelling(record).is_empty() }

fn Coded.push(edit self, key: Str, spelling: Str) {
  claim @codes.size == old @codes.size + 1 and @key(@codes.size - 1) == key
  claim every record in 0..old @codes.size { @key(record) == (old self).key(record) }

  next_code = @spellings.size
  code = @code_of.get_or_insert(key, next_code)
  if code == next_code { @spellings.push(spelling) }
  @codes.push(code)
}

// A blank amount or date is none.
type Column = labels(Coded) | ids(Coded) | amounts(List<Amount?>) | dates(List<Date?>)

fn Column.new(kind: Kind) -> Column {
  match kind {
    :label => :labels(Coded {})
    :id => :ids(Coded {})
    :amount => :amounts([])
    :date => :dates([])
  }
}

spec fn Column.size(self) -> Int {
  match self {
    :labels(coded) | :ids(coded) => coded.codes.size
    :amounts(values) => values.size
    :dates(values) => values.size
  }
}

pub type Records { pub readonly size: Size, columns: Map<Need, Column> }
  claim every _, column in @columns { column.size() == @size }

// What one record has in a column, for claims. A blank amount, date or id is none.
pub spec fn Records.amount_at(self, column: Text, record: Int) -> Amount? {
  :amounts(values) = try @columns.get(Need { column, kind: :amount }) else return none
  try values.get(record)
}

pub spec fn Records.date_at(self, column: Text, record: Int) -> Date? {
  :dates(values) = try @columns.get(Need { column, kind: :date }) else return none
  try values.get(record)
}

// The label's name key.
pub spec fn Records.label_at(self, column: Text, record: Int) -> Text? {
  (try @codes_for(Need { column, kind: :label })).key(record)
}

// The id's code, which stands for no other id.
pub spec fn Records.id_at(self, column: Text, record: Int) -> Size? {
  (try @codes_for(Need { column, kind: :id })).id(record)
}

pub spec fn Records.codes_for(self, need: Need) -> Coded? {
  match try @columns.get(need) {
    :labels(coded) | :ids(coded) => coded
    :amounts(_) | :dates(_) => none
  }
}

pub fn Records.coded(self, need: Need) -> read Coded {
  from self

  match @column(need) {
    :labels(coded) | :ids(coded) => coded
    :amounts(_) | :dates(_) => panic("only labels and ids have codes")
  }
}

pub fn Records.amounts(self, column: Str) -> [Amount?] {
  :amounts(values) = @column(Need { column, kind: :amount }) else panic("it was read as amounts")
  values
}

pub fn Records.dates(self, column: Str) -> [Date?] {
  :dates(values) = @column(Need { column, kind: :date }) else panic("it was read as dates")
  values
}

// What was read, in the order that it was asked for.
pub fn Records.needs(self) -> Set<Need> { Set.of(@columns.keys()) }

fn Records.column(self, need: Need) -> read Column {
  from self

  @columns.get(need) else panic("each column that a recipe uses was among the needs")
}
