// The published table: what its rows and columns stand for, and the figure in each cell.
import csv
import json { Json }
import unicode
import ./amounts { Unit }
import ./csv_rows { check_width, next_row, read_header }
import ./names { is_same_name }
import ./problem { Problem }
import ./rounding { Figure, Rounding }
import ./years

type RoundedTo = Decimal(2) where it > 0

const usual_withheld: List<Text> = [
  "", "x", "[x]", "[c]", "(D)", "*", "..", "withheld", "suppressed",
]

// What staff say about the table. README.md explains each field.
pub data Layout {
  rows: List<Text> = [],
  columns: Text? = none,
  whole_table: Map<Text, Text> = Map(),
  years: Text? = none,
  unit: Unit = :ones,
  rounded_to: RoundedTo? = none,
  rounding: Rounding = :half_up,
  total: List<Text> = ["Total"],
  withheld: List<Text> = usual_withheld,
  zero: List<Text> = [],
}

pub Layout is Json

// Something that the table breaks its figures down by, such as Program or Year.
pub data Heading {
  name: Text,
  labels: Map<Text, Size> = Map(),  // each label's position, by its name key or its year's number
  spellings: List<Text> = [],       // one for each position, as it was first written
  is_years: Bool,
  has_spans: Bool = false,  // whether its years are written as 2021-22
}

// Where a cell or a record stands under one heading. Only a cell can be a total, and only a record
// can be unlisted.
pub type Label = listed(Size) | total | unlisted

// A label for each heading.
pub type Place = List<Label>

// A withheld cell has no figure, so there's nothing in it to use as evidence.
pub data Cell { name: Text, place: Place, figure: Figure? }

pub type Table {
  pub readonly unit: Unit,
  pub readonly headings: List<Heading>,  // the rows' headings, the columns', then the whole table's
  pub readonly row_heading_count: Size,
  pub readonly header: List<Text>,
  pub readonly row_labels: List<List<Text>> = [],
  pub readonly label_keys: Set<Text> = Set(),  // of each label as it's written, totals too
  pub readonly cells: List<Cell> = [],         // in reading order
  pub readonly cell_at: Map<Place, Size> = Map(),
  // each row's first label, first two, and so on
  pub readonly row_starts: Set<List<Label>> = Set(),
  decimals_seen: Set<Size> = Set(),  // among the figures that are judged by their last digit
}
  claim every cell in @cells {
    cell.place.size == @headings.size and not cell.place.has(:unlisted)
  }

  // No two cells have the same place, and `cell_at` finds each by its own.
  claim every at, cell in @cells { @cell_at.get(cell.place) == at }
  claim every place, at in @cell_at { at < @cells.size and @cells[at].place == place }

  claim @row_heading_count <= @headings.size
  claim every labels: List<Label> { @row_starts.has(labels) == @has_row_starting(labels) }

// Whether some row begins with these labels.
pub spec fn Table.has_row_starting(self, labels: [Label]) -> Bool {
  1 <= labels.size <= @row_heading_count and any cell in @cells {
    labels.size <= cell.place.size and cell.place[..labels.size] == labels
  }
}

pub fn Table.published_count(self) -> Size { @cells.count(cell => cell.figure is not none) }

// Whether some figures are judged by fewer decimals than others, as when zeros were dropped.
pub fn Table.has_mixed_decimals(self) -> Bool { @decimals_seen.size > 1 }

fn is_among(text: Str, listed: [Text]) -> Bool {
  key = names.key(text)
  listed.any(name => names.key(name) == key)
}

fn Layout.heading_names(self) -> List<Text> {
  var given = copy @rows
  if @columns is some(name) { given.push(name) }
  given + @whole_table.keys()
}

// The usual markers are only a guess, so they give way to `zero`. A list of staff's own never does.
// A saved recipe spells the usual ones out, so they're known by their value.
fn Layout.marks_withheld(self, text: Str) -> Bool {
  is_among(text, @withheld) and not (@withheld == usual_withheld and is_among(text, @zero))
}

// Fails if the layout makes no sense, whatever the table holds.
pub fn Layout.check(self) {
  given = @heading_names()
  for at, name in given {
    if is_among(name, given[..at]) { fail Problem("the heading \"{name}\" is given twice") }
  }

  if @years is some(name) and not is_among(name, given) {
    fail Problem("\"years\" is \"{name}\", which isn't one of the table's headings")
  }

  if @zero.first_where(marker => @marks_withheld(marker)) is some(marker) {
    fail Problem("\"{marker}\" is listed under both \"withheld\" and \"zero\"")
  }
}

fn Layout.headings(self) -> List<Heading> {
  @check()
  @heading_names()
    .map(name => Heading { name, is_years: @years is some(year) and is_same_name(year, name) })
}

pub fn Heading.label(self, key: Str) -> Label {
  if @labels.get(key) is some(position) { :listed(position) } else { :unlisted }
}

// Returns the label that the text stands for, and lists it if it's new.
fn Heading.add_label(edit self, text: Str, layout: Layout) -> Label {
  if text.is_empty() { fail Problem("a label for {@name} is blank") }
  if is_among(text, layout.total) { return :total }
  var key = names.key(text)
  if @is_years {
    year = years.read_label(text)
      else fail Problem("\"{text}\" isn't a year, and isn't listed under \"total\"")
    if not @labels.is_empty() and year.is_span != @has_spans {
      fail Problem("\"{text}\" isn't written like the years before it")
    }

    @has_spans = year.is_span
    key = "{year.number}"
  }

  next_position = @labels.size
  position = @labels.get_or_insert(key, next_position)
  if position == next_position { @spellings.push(text) }
  :listed(position)
}

// A figure, and how many decimals it was written with, if its step was taken from them.
data Reading { figure: Figure, decimals: Size? = none }

// Returns none for a withheld cell.
fn read_figure(text: Str, layout: Layout) -> Reading? {
  // No marker of staff's own for a withheld cell is read as a figure, whatever else it looks like.
  claim if is_among(text, layout.withheld) and layout.withheld != usual_withheld {
    succeeds and result is none
  }

  claim if succeeds and result is none { is_among(text, layout.withheld) }

  // Nor is what may be a footnote mark, unless staff say that it stands for zero.
  claim if text.bytes is ['(', '1'..='9', ')'] and not is_among(text, layout.zero) {
    fails or result is none
  }

  if layout.marks_withheld(text) { return none }
  if is_among(text, layout.zero) {
    return Reading {
      figure: Figure { value: 0, step: amounts.smallest, rounding: layout.rounding },
    }
  }

  if text.bytes is ['(', '1'..='9', ')'] {
    fail Problem(
      "\"{text}\" may be a footnote mark, so list it under \"withheld\", or write it with a minus sign"
    )
  }

  written = amounts.read(text, layout.unit)
    else fail Problem("\"{text}\" isn't a number, and isn't listed under \"withheld\" or \"zero\"")
  step = layout.rounded_to.map(size => amounts.from_hundredths(size.units)) else written.last_digit
  if written.value % step != 0 {
    fail Problem("\"{text}\" isn't a multiple of \"rounded_to\"")
  }

  decimals = if layout.rounded_to is none { written.decimals } else { none }
  Reading { figure: Figure { value: written.value, step, rounding: layout.rounding }, decimals }
}

fn check_header(header: [Text], layout: Layout) {
  if header.size <= layout.rows.size { fail Problem("there's no column of figures") }
  if layout.columns is none and header.size > layout.rows.size + 1 {
    fail Problem("there are several columns of figures, so \"columns\" has to give their heading")
  }

  for at, name in layout.rows {
    if not header[at].is_empty() and not is_same_name(header[at], name) {
      fail Problem("column {at + 1} is headed \"{header[at]}\", but \"rows\" says \"{name}\"")
    }
  }
}

// A blank straight after a total stands for that total, as in the row "Total,,375".
fn with_totals_filled(written: [Text], layout: Layout) -> List<Text> {
  var labels = copy written
  for at in 1..labels.size {
    if labels[at].is_empty() and is_among(labels[at - 1], layout.total) {
      labels[at] = labels[at - 1]
    }
  }

  labels
}

fn add_starts(edit starts: Set<List<Label>>, row: [Label]) {
  claim every labels: List<Label> {
    starts.has(labels)
      == ((old starts).has(labels)
        or (1 <= labels.size <= row.size and row[..labels.size] == labels))
  }

  for at in 0..row.size { starts.add(row[..at + 1]) }
}

fn Table.add_row(edit self, row: [Text], layout: Layout) {
  check_width(row, @header)
  row_labels = with_totals_filled(row[..layout.rows.size], layout)
  @row_labels.push(row_labels)
  for column in row_labels.size..row.size {
    var labels = copy row_labels
    if layout.columns is not none { labels.push(@header[column]) }
    labels.append(layout.whole_table.values())
    @label_keys.extend(labels.map(label => names.key(label)))
    var place = Place()
    for at, edit heading in @headings { place.push(heading.add_label(labels[at], layout)) }

    // This keeps the proof of Table's first claim short.
    prove place.size == @headings.size and not place.has(:unlisted)
    name = if labels.is_empty() { @header[column] } else { labels.join(" / ") }
    if @cell_at.has(place) { fail Problem("there's already a cell for {name}") }
    reading = read_figure(row[column], layout)
    if reading?.decimals is some(decimals) { @decimals_seen.add(decimals) }
    add_starts(edit @row_starts, place[..@row_heading_count])
    @cell_at[place] = @cells.size
    @cells.push(Cell { name, place, figure: reading?.figure })
  }
}

fn trimmed(row: [Text]) -> List<Text> { row.map(cell => copy unicode.trim(cell)) }

pub fn read(text: Str, layout: Layout) -> Table {
  var reader = csv.reader(text, ',')
  header = trimmed(read_header(edit reader))
  check_header(header, layout)
  var summary = Table {
    unit: layout.unit,
    headings: layout.headings(),
    row_heading_count: layout.rows.size,
    header,
  }

  while next_row(edit reader) {
    summary.add_row(trimmed(reader.row), layout) catch e { fail e.within("line {reader.line}") }
  }

  if summary.cells.all(cell => cell.figure is none) {
    fail Problem("there's no published figure to compare with")
  }

  summary
}
