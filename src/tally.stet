// Counts the records into the table's cells, as a plan says.
import time { Date }
import ./amounts { Amount }
import ./counting
import ./published { Cell, Heading, Label, Place, Table }
import ./records { Coded, Need, Records }
import ./plans { ByColumn, ByYear, Grouping, Plan, Sum }

// Returns the exact total for each of the table's cells. Nothing is counted into a withheld cell.
pub fn totals(plan: Plan, all: Records, summary: Table) -> List<Amount> {
  var sums = List.filled(summary.cells.size, Amount(0))
  match plan.measure {
    :sum(sum) => {
      values = net_amounts(sum, all)
      each_in_cells(plan, all, summary, (record, cell) => sums[cell] += values[record])
    }
    :records => each_in_cells(plan, all, summary, (_, cell) => sums[cell] += amounts.one)
    :distinct_values(column) => {
      ids = all.coded(Need { column, kind: :id })
      var seen = Set<(Size, Size)>()
      each_in_cells(plan, all, summary, (record, cell) => {
        if not ids.is_blank(record) and seen.add((cell, ids.codes[record])) {
          sums[cell] += amounts.one
        }
      })
    }
  }

  sums
}

// A blank amount adds nothing.
fn net_amounts(sum: Sum, all: Records) -> List<Amount> {
  var net = all.amounts(sum.column).map(value => value else 0)
  for column in sum.less {
    for record, value in all.amounts(column) { net[record] -= (value else 0) }
  }

  net
}

// Returns whether the plan counts each record.
fn counted_records(plan: Plan, all: Records) -> List<Bool> {
  claim result.size == all.size
  claim every record, counts in result { counts == counting.is_counted(plan, all, record) }

  var counted = selected_records(plan, all)
  if plan.once_per is some(column) {
    keep_earliest(edit counted, all.coded(Need { column, kind: :id }), dates_of(plan, all))
  }

  counted
}

fn selected_records(plan: Plan, all: Records) -> List<Bool> {
  claim result.size == all.size
  claim every record, is_kept in result { is_kept == counting.is_selected(plan, all, record) }

  var selected = List.filled(all.size, true)
  for at, filter in plan.filters {
    invariant selected.size == all.size
    invariant every record, is_kept in selected {
      is_kept
        == every done in plan.filters[..at] { done.condition.is_met(all, record) == done.keeps }
    }

    is_met = filter.condition.met_by(all)
    selected =
      List.filled_by(all.size, record => is_met[record] == filter.keeps and selected[record])
  }

  selected
}

// Returns each record's date, which is none throughout if the table has no years.
fn dates_of(plan: Plan, all: Records) -> List<Date?> {
  claim every record: Size {
    (result.get(record) else none) == counting.date_of(plan, all, record)
  }

  for grouping in plan.groupings {
    if grouping is :by_year(by) { return copy all.dates(by.date) }
  }

  List.filled(all.size, none)
}

spec fn is_before(dates: [Date?], record: Int, other: Int) -> Bool {
  counting.comes_before(dates.get(record) else none, record, dates.get(other) else none, other)
}

// Keeps one record for each id: the earliest, and of those the first in the file. Records with a
// blank id have nothing to do with each other, so they're all kept.
fn keep_earliest(edit counted: List<Bool>, ids: Coded, dates: [Date?]) {
  claim counted.size == old counted.size
  claim every record, counts in counted {
    counts
      == ((old counted)[record]
        and not (ids.id(record) is some(id) and any other, was_counted in old counted {
          was_counted and ids.id(other) == id and is_before(dates, other, record)
        }))
  }

  earliest = earliest_by_id(counted, ids, dates)
  counted = List.filled_by(counted.size, record => {
    counted[record] and (ids.is_blank(record) or earliest[ids.codes[record]] == record)
  })
}

// Whether `earliest` has the first of the counted records for each code.
spec fn has_earliest(earliest: [Size?], counted: [Bool], ids: Coded, dates: [Date?]) -> Bool {
  (every code, kept in earliest {
    if kept is some(record) {
      counted.get(record) == true and ids.codes.get(record) == code
    }
  })
    and every record, counts in counted {
      not counts
        or (ids.codes.get(record) is some(code)
          and earliest.get(code) is some(some(kept))
          and (kept == record or is_before(dates, kept, record)))
    }
}

fn earliest_by_id(counted: [Bool], ids: Coded, dates: [Date?]) -> List<Size?> {
  claim has_earliest(result, counted, ids, dates)

  var earliest = List<Size?>.filled(ids.spellings.size, none)
  for record, counts in counted {
    invariant has_earliest(earliest, counted[..record], ids, dates)

    if not counts { continue }
    edit kept = earliest[ids.codes[record]]
    if kept is some(other) and not is_earlier(dates[record], dates[other]) { continue }
    kept = record
  }

  earliest
}

// A blank date comes after all others.
fn is_earlier(date: Date?, other: Date?) -> Bool {
  day = date else return false
  day < (other else return true)
}

// Calls `add` with each record that counts, once for each published cell that it counts toward.
fn each_in_cells(plan: Plan, all: Records, summary: Table, add: fn(Size, Size)) {
  labels = List.filled_by(summary.headings.size, at => {
    labels_under(summary.headings[at], plan.groupings[at], all)
  })

  shapes = shapes_of(summary)
  var cells_for = Map<Place, List<Size>>(), place = Place()
  for record, counts in counted_records(plan, all) {
    if not counts { continue }
    place.clear()
    for column in labels { place.push(column[record]) }
    cells = cells_for.get_or_insert_by(place, () => covering_cells(place, shapes, plan, summary))
    for cell in cells { add(record, cell) }
  }
}

// A shape says which of a cell's labels are totals. A table has few shapes, and at most one cell of
// each can cover a place.
type Shape = List<Bool>

spec fn has_shape(cell: Cell, shape: [Bool]) -> Bool {
  shape.size == cell.place.size and every at, label in cell.place { shape[at] == (label is :total) }
}

spec fn has_every_shape(shapes: [Shape], summary: Table) -> Bool {
  every cell in summary.cells {
    any shape in shapes { has_shape(cell, shape) }
  }
}

fn shapes_of(summary: Table) -> List<Shape> {
  claim has_every_shape(result, summary)

  var shapes = Set<Shape>()
  for at, cell in summary.cells {
    invariant every done in summary.cells[..at] {
      any shape in shapes { has_shape(done, shape) }
    }

    shapes.add(cell.place.map(label => label is :total))
  }

  shapes.keys()
}

// Whether `cells` has the position of each cell that takes records with this place, once.
spec fn are_covering(cells: [Size], place: [Label], plan: Plan, summary: Table) -> Bool {
  cells.all_distinct(cell => cell)
    and (every cell in cells { cell < summary.cells.size })
    and every at, cell in summary.cells {
      cells.has(at) == counting.takes(plan, summary, cell, place)
    }
}

fn covering_cells(place: Place, shapes: [Shape], plan: Plan, summary: Table) -> List<Size> {
  proved require has_every_shape(shapes, summary)
  claim are_covering(result, place, plan, summary)

  if is_left_out(place, plan, summary) { return [] }
  var cells = List<Size>()
  for at, shape in shapes {
    invariant cells.all_distinct(cell => cell)
    invariant every cell in cells {
      cell < summary.cells.size and counting.takes(plan, summary, summary.cells[cell], place)
    }

    invariant every position, cell in summary.cells {
      every done in shapes[..at] {
        if has_shape(cell, done) and counting.takes(plan, summary, cell, place) {
          cells.has(position)
        }
      }
    }

    cell = cell_over(place, shape, summary) else continue
    if summary.cells[cell].figure is not none { cells.push_unique(cell) }
  }

  cells
}

fn is_left_out(place: Place, plan: Plan, summary: Table) -> Bool {
  claim result == counting.is_left_out(plan, summary, place)

  for at, label in place {
    if label is :unlisted and not plan.totals_include_unlisted[at] { return true }
  }

  is_withheld = summary.cell_at.get(place) is some(own) and summary.cells[own].figure is none
  is_withheld and plan.totals_leave_out_withheld
}

// Returns the cell of this shape that covers the place, if the table has one.
fn cell_over(place: Place, shape: Shape, summary: Table) -> Size? {
  claim if result is some(at) {
    at < summary.cells.size and counting.covers(summary.cells[at], place)
  }

  claim every at, cell in summary.cells {
    if has_shape(cell, shape) and counting.covers(cell, place) { result == at }
  }

  wider: Place = List.filled_by(place.size, at => if shape[at] { Label.total } else { place[at] })
  prove every cell in summary.cells {
    if has_shape(cell, shape) and counting.covers(cell, place) { cell.place == wider }
  }

  summary.cell_at.get(wider)
}

// Returns each record's label under one heading.
fn labels_under(heading: Heading, grouping: Grouping, all: Records) -> List<Label> {
  claim every record, label in result { label == counting.label_of(heading, grouping, all, record) }

  match grouping {
    :by_year(by) => year_labels(heading, by, all.dates(by.date))
    :by_column(by) =>
      column_labels(heading, by, all.coded(Need { column: by.column, kind: :label }))
  }
}

fn year_labels(heading: Heading, by: ByYear, dates: [Date?]) -> List<Label> {
  claim result.size == dates.size
  claim every record, label in result { label == counting.year_label(heading, by, dates[record]) }

  var label_of = Map<Int, Label>()
  dates.map(date => {
    invariant every known, label in label_of {
      label == counting.listed_as(heading, signed_decimal(known))
    }

    year = by.style.year_of(date else return Label.unlisted)
    label_of.get_or_insert_by(year, () => heading.label("{year}"))
  })
}

fn column_labels(heading: Heading, by: ByColumn, coded: Coded) -> List<Label> {
  claim every record, label in result {
    label == counting.column_label(heading, by, coded.key(record))
  }

  label_of = coded.code_of.map((key, _) => {
    if by.relabeled.get(key) is some(label) { return label }
    label = heading.label(key)
    if label is :unlisted { by.others } else { label }
  })

  coded.codes.map(code => label_of[code])
}

// Returns the values that counted records have under a heading, but that the table has no label
// for. A blank is "".
pub fn unlisted(plan: Plan, all: Records, summary: Table, heading: Size) -> List<Text> {
  grouping = plan.groupings[heading]
  labels = labels_under(summary.headings[heading], grouping, all)
  var values = Set<Text>()
  for record, counts in counted_records(plan, all) {
    if counts and labels[record] is :unlisted { values.add(value_under(grouping, all, record)) }
  }

  values.keys().sorted()
}

fn value_under(grouping: Grouping, all: Records, record: Size) -> Text {
  match grouping {
    :by_year(by) => all.dates(by.date)[record].map(date => "{by.style.year_of(date)}") else ""
    :by_column(by) => all.coded(Need { column: by.column, kind: :label }).spelling(record)
  }
}
