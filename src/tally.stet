// Counts the records into the table's cells, as a plan says.
import time { Date }
import ./amounts { Amount }
import ./counting
import ./published { Cell, Heading, Label, Place, Table }
import ./records { Coded, Need, Records }
import ./plans { ByColumn, ByYear, Grouping, Plan, Sum }

// Returns the exact total for each of the table's cells. Nothing is counted into a withheld cell.
pub fn totals(plan: Plan, all: Records, summary: Table) -> List<Amount> {
  claim result.size == summary.cells.size
  claim every at, cell in summary.cells {
    result[at] == counting.total_of(plan, all, summary, cell)
  }

  placement = place_records(plan, all, summary)
  prove every at, cell in summary.cells {
    placement.records_in(at, all.size) == counting.records_in(plan, all, summary, cell)
  } by {
    same_records(placement, plan, all, summary, at, all.size)
  }

  match plan.measure {
    :sum(sum) => {
      values = net_amounts(sum, all)
      add_up(placement, summary.cells.size, values)
    }
    :records => count_up(placement, summary.cells.size)
    :distinct_values(column) =>
      count_distinct(placement, summary.cells.size, all.coded(Need { column, kind: :id }))
  }
}

proof fn same_records(
  placement: Placement,
  plan: Plan,
  all: Records,
  summary: Table,
  at: Int,
  count: Int,
) {
  require 0 <= at < summary.cells.size
  require every record in 0..count {
    placement.puts(record, at) == counting.is_in(plan, all, summary, summary.cells[at], record)
  }

  claim placement.records_in(at, count) == range_list(0, count)
    .filter(record => counting.is_in(plan, all, summary, summary.cells[at], record))

  if count > 0 { same_records(placement, plan, all, summary, at, count - 1) }
}

// The cells that each record counts toward. Records with the same place share a list of them.
type Placement { cell_lists: List<List<Size>>, list_for: List<Size> }
  claim every cells in @cell_lists { cells.all_distinct(cell => cell) }
  claim every list in @list_for { list < @cell_lists.size }

fn Placement.cells(self, record: Size) -> [Size] { @cell_lists[@list_for[record]] }

spec fn Placement.puts(self, record: Int, cell: Int) -> Bool {
  0 <= record < @list_for.size and @cell_lists[@list_for[record]].has(cell)
}

// Those of the first `count` records that are in the cell.
spec fn Placement.records_in(self, cell: Int, count: Int) -> [Int] {
  range_list(0, count).filter(record => @puts(record, cell))
}

fn add_up(placement: Placement, cell_count: Size, values: [Amount]) -> List<Amount> {
  claim result.size == cell_count and values.size >= placement.list_for.size
  claim every cell, total in result {
    total == placement.records_in(cell, placement.list_for.size)
      .sum(record => values.get(record) else 0)
  }

  var sums = List.filled(cell_count, Amount(0))
  for record in 0..placement.list_for.size {
    invariant every cell, total in sums {
      total == placement.records_in(cell, record).sum(done => values.get(done) else 0)
    }

    add_to_each(edit sums, placement.cells(record), values[record])
  }

  sums
}

fn count_up(placement: Placement, cell_count: Size) -> List<Amount> {
  claim result.size == cell_count
  claim every cell, total in result {
    total == amounts.one * placement.records_in(cell, placement.list_for.size).size
  }

  var sums = List.filled(cell_count, Amount(0))
  for record in 0..placement.list_for.size {
    invariant every cell, total in sums {
      total == amounts.one * placement.records_in(cell, record).size
    }

    add_to_each(edit sums, placement.cells(record), amounts.one)
  }

  sums
}

fn add_to_each(edit sums: List<Amount>, cells: [Size], value: Amount) {
  proved require cells.all_distinct(cell => cell)
  claim sums.size == old sums.size
  claim every cell, total in sums {
    total == (old sums)[cell] + if cells.has(cell) { value } else { 0 }
  }

  for cell in cells { sums[cell] += value }
}

fn count_distinct(placement: Placement, cell_count: Size, ids: Coded) -> List<Amount> {
  claim result.size == cell_count
  claim every cell, total in result {
    total
      == amounts.one
        * counting.distinct_count(ids_in(placement, ids, cell, placement.list_for.size))
  }

  var sums = List.filled(cell_count, Amount(0)), seen = Set<(Size, Size)>()
  for record in 0..placement.list_for.size {
    invariant sums.size == cell_count
    invariant every cell, total in sums {
      total == amounts.one * counting.distinct_count(ids_in(placement, ids, cell, record))
    }

    invariant every cell in 0..cell_count {
      every id: Size {
        seen.has((cell, id)) == ids_in(placement, ids, cell, record).has(id)
      }
    }

    prove every cell in 0..cell_count {
      ids_in(placement, ids, cell, record + 1)
        == if placement.puts(record, cell) {
          ids_in(placement, ids, cell, record) + [ids.id(record)]
        } else {
          ids_in(placement, ids, cell, record)
        }
    }

    if ids.is_blank(record) { continue }
    count_if_new(edit sums, edit seen, placement.cells(record), ids.codes[record])
  }

  sums
}

spec fn ids_in(placement: Placement, ids: Coded, cell: Int, count: Int) -> [Size?] {
  placement.records_in(cell, count).map(record => ids.id(record))
}

// `seen` has each cell with each id that it has counted.
fn count_if_new(edit sums: List<Amount>, edit seen: Set<(Size, Size)>, cells: [Size], id: Size) {
  claim sums.size == old sums.size
  claim every cell, total in sums {
    total
      == (old sums)[cell] + amounts.one * Int(cells.has(cell) and not (old seen).has((cell, id)))
  }

  claim every pair: (Size, Size) {
    seen.has(pair) == ((old seen).has(pair) or (cells.has(pair.0) and pair.1 == id))
  }

  for at, cell in cells {
    invariant every pair: (Size, Size) {
      seen.has(pair) == ((old seen).has(pair) or (cells[..at].has(pair.0) and pair.1 == id))
    }

    if seen.add((cell, id)) { sums[cell] += amounts.one }
  }
}

fn net_amounts(sum: Sum, all: Records) -> List<Amount> {
  claim every record, amount in result { amount == counting.net_amount(sum, all, record) }

  var net = all.amounts(sum.column).map(value => value else 0)
  for at, column in sum.less {
    invariant every record, amount in net {
      amount
        == (all.amount_at(sum.column, record) else 0)
          - sum.less[..at].sum(done => all.amount_at(done, record) else 0)
    }

    less = all.amounts(column)
    for record, edit amount in net { amount -= (less[record] else 0) }
  }

  net
}

// Returns whether the plan counts each record.
fn counted_records(plan: Plan, all: Records) -> List<Bool> {
  claim result.size == all.size
  claim every record, counts in result { counts == counting.is_counted(plan, all, record) }

  var counted = selected_records(plan, all)
  if plan.once_per is some(column) {
    keep_earliest(edit counted, all.coded(Need { column, kind: :id }), dates_of(plan, all))
  }

  counted
}

fn selected_records(plan: Plan, all: Records) -> List<Bool> {
  claim result.size == all.size
  claim every record, is_kept in result { is_kept == counting.is_selected(plan, all, record) }

  var selected = List.filled(all.size, true)
  for at, filter in plan.filters {
    invariant every record, is_kept in selected {
      is_kept
        == every done in plan.filters[..at] { done.condition.is_met(all, record) == done.keeps }
    }

    is_met = filter.condition.met_by(all)
    selected =
      List.filled_by(all.size, record => is_met[record] == filter.keeps and selected[record])
  }

  selected
}

// Returns each record's date, which is none throughout if the table has no years.
fn dates_of(plan: Plan, all: Records) -> List<Date?> {
  claim every record: Size {
    (result.get(record) else none) == counting.date_of(plan, all, record)
  }

  for grouping in plan.groupings {
    if grouping is :by_year(by) { return copy all.dates(by.date) }
  }

  List.filled(all.size, none)
}

spec fn is_before(dates: [Date?], record: Int, other: Int) -> Bool {
  counting.comes_before(dates.get(record) else none, record, dates.get(other) else none, other)
}

// Keeps one record for each id: the earliest, and of those the first in the file. Records with a
// blank id have nothing to do with each other, so they're all kept.
fn keep_earliest(edit counted: List<Bool>, ids: Coded, dates: [Date?]) {
  claim counted.size == old counted.size
  claim every record, counts in counted {
    counts
      == ((old counted)[record]
        and not (ids.id(record) is some(id) and any other, was_counted in old counted {
          was_counted and ids.id(other) == id and is_before(dates, other, record)
        }))
  }

  earliest = earliest_by_id(counted, ids, dates)
  counted = List.filled_by(counted.size, record => {
    counted[record] and (ids.is_blank(record) or earliest[ids.codes[record]] == record)
  })
}

// Whether `earliest` has the first of the counted records for each code.
spec fn has_earliest(earliest: [Size?], counted: [Bool], ids: Coded, dates: [Date?]) -> Bool {
  (every code, kept in earliest {
    if kept is some(record) {
      counted.get(record) == true and ids.codes.get(record) == code
    }
  })
    and every record, counts in counted {
      not counts
        or (ids.codes.get(record) is some(code)
          and earliest.get(code) is some(some(kept))
          and (kept == record or is_before(dates, kept, record)))
    }
}

fn earliest_by_id(counted: [Bool], ids: Coded, dates: [Date?]) -> List<Size?> {
  claim has_earliest(result, counted, ids, dates)

  var earliest = List<Size?>.filled(ids.spellings.size, none)
  for record, counts in counted {
    invariant has_earliest(earliest, counted[..record], ids, dates)

    if not counts { continue }
    edit kept = earliest[ids.codes[record]]
    if kept is some(other) and not is_earlier(dates[record], dates[other]) { continue }
    kept = record
  }

  earliest
}

// A blank date comes after all others.
fn is_earlier(date: Date?, other: Date?) -> Bool {
  day = date else return false
  day < (other else return true)
}

fn place_records(plan: Plan, all: Records, summary: Table) -> Placement {
  claim result.list_for.size == all.size
  claim every record in 0..all.size {
    every at, cell in summary.cells {
      result.puts(record, at) == counting.is_in(plan, all, summary, cell, record)
    }
  }

  labels = List.filled_by(summary.headings.size, at => {
    labels_under(summary.headings[at], plan.groupings[at], all)
  })

  prove plan.groupings.size >= summary.headings.size
  shapes = shapes_of(summary)

  // The first list is for the records that don't count.
  var cell_lists: List<List<Size>> = [[]], list_for = List<Size>()
  var list_at = Map<Place, Size>(), place = Place()
  for record, counts in counted_records(plan, all) {
    invariant list_for.size == record and cell_lists.size >= 1 and cell_lists[0].is_empty()
    invariant every cells in cell_lists { cells.all_distinct(cell => cell) }
    invariant every known, list in list_at {
      list < cell_lists.size and are_covering(cell_lists[list], known, plan, summary)
    }

    invariant every done, list in list_for {
      list < cell_lists.size
        and if counting.is_counted(plan, all, done) {
          are_covering(cell_lists[list], counting.place_of(plan, all, summary, done), plan, summary)
        } else {
          list == 0
        }
    }

    if not counts {
      list_for.push(0)
      continue
    }

    place.clear()
    for column in labels { place.push(column[record]) }
    prove place == counting.place_of(plan, all, summary, record)
    list = list_at.get_or_insert(place, cell_lists.size)
    if list == cell_lists.size {
      cell_lists.push(covering_cells(place, shapes, plan, summary))
    }

    list_for.push(list)
  }

  Placement { cell_lists, list_for }
}

// A shape says which of a cell's labels are totals. A table has few shapes, and at most one cell of
// each can cover a place.
type Shape = List<Bool>

spec fn has_shape(cell: Cell, shape: [Bool]) -> Bool {
  shape.size == cell.place.size and every at, label in cell.place { shape[at] == (label is :total) }
}

spec fn has_every_shape(shapes: [Shape], summary: Table) -> Bool {
  every cell in summary.cells {
    any shape in shapes { has_shape(cell, shape) }
  }
}

fn shapes_of(summary: Table) -> List<Shape> {
  claim has_every_shape(result, summary)

  var shapes = Set<Shape>()
  for at, cell in summary.cells {
    invariant every done in summary.cells[..at] {
      any shape in shapes { has_shape(done, shape) }
    }

    shapes.add(cell.place.map(label => label is :total))
  }

  shapes.keys()
}

// Whether `cells` has the position of each cell that takes records with this place, once.
spec fn are_covering(cells: [Size], place: [Label], plan: Plan, summary: Table) -> Bool {
  cells.all_distinct(cell => cell)
    and (every cell in cells { cell < summary.cells.size })
    and every at, cell in summary.cells {
      cells.has(at) == counting.takes(plan, summary, cell, place)
    }
}

fn covering_cells(place: Place, shapes: [Shape], plan: Plan, summary: Table) -> List<Size> {
  proved require has_every_shape(shapes, summary)
  claim are_covering(result, place, plan, summary)

  if is_left_out(place, plan, summary) { return [] }
  var cells = List<Size>()
  for at, shape in shapes {
    invariant every cell in cells {
      cell < summary.cells.size and counting.takes(plan, summary, summary.cells[cell], place)
    }

    invariant every position, cell in summary.cells {
      every done in shapes[..at] {
        if has_shape(cell, done) and counting.takes(plan, summary, cell, place) {
          cells.has(position)
        }
      }
    }

    cell = cell_over(place, shape, summary) else continue
    if summary.cells[cell].figure is not none { cells.push_unique(cell) }
  }

  cells
}

fn is_left_out(place: Place, plan: Plan, summary: Table) -> Bool {
  claim result == counting.is_left_out(plan, summary, place)

  for at, label in place {
    if label is :unlisted and not plan.totals_include_unlisted[at] { return true }
  }

  is_withheld = summary.cell_at.get(place) is some(own) and summary.cells[own].figure is none
  is_withheld and plan.totals_leave_out_withheld
}

// Returns the cell of this shape that covers the place, if the table has one.
fn cell_over(place: Place, shape: Shape, summary: Table) -> Size? {
  claim if result is some(at) {
    at < summary.cells.size and counting.covers(summary.cells[at], place)
  }

  claim every at, cell in summary.cells {
    if has_shape(cell, shape) and counting.covers(cell, place) { result == at }
  }

  wider: Place = List.filled_by(place.size, at => if shape[at] { Label.total } else { place[at] })
  summary.cell_at.get(wider)
}

// Returns each record's label under one heading.
fn labels_under(heading: Heading, grouping: Grouping, all: Records) -> List<Label> {
  claim every record, label in result { label == counting.label_of(heading, grouping, all, record) }

  match grouping {
    :by_year(by) => year_labels(heading, by, all.dates(by.date))
    :by_column(by) =>
      column_labels(heading, by, all.coded(Need { column: by.column, kind: :label }))
  }
}

fn year_labels(heading: Heading, by: ByYear, dates: [Date?]) -> List<Label> {
  claim result.size == dates.size
  claim every record, label in result { label == counting.year_label(heading, by, dates[record]) }

  var label_of = Map<Int, Label>()
  dates.map(date => {
    invariant every known, label in label_of {
      label == counting.listed_as(heading, signed_decimal(known))
    }

    year = by.style.year_of(date else return Label.unlisted)
    label_of.get_or_insert_by(year, () => heading.label("{year}"))
  })
}

fn column_labels(heading: Heading, by: ByColumn, coded: Coded) -> List<Label> {
  claim every record, label in result {
    label == counting.column_label(heading, by, coded.key(record))
  }

  label_of = coded.code_of.map((key, _) => {
    if by.relabeled.get(key) is some(label) { return label }
    label = heading.label(key)
    if label is :unlisted { by.others } else { label }
  })

  coded.codes.map(code => label_of[code])
}

// Returns the values that counted records have under a heading, but that the table has no label
// for. A blank is "".
pub fn unlisted(plan: Plan, all: Records, summary: Table, heading: Size) -> List<Text> {
  grouping = plan.groupings[heading]
  labels = labels_under(summary.headings[heading], grouping, all)
  var values = Set<Text>()
  for record, counts in counted_records(plan, all) {
    if counts and labels[record] is :unlisted { values.add(value_under(grouping, all, record)) }
  }

  values.keys().sorted()
}

fn value_under(grouping: Grouping, all: Records, record: Size) -> Text {
  match grouping {
    :by_year(by) => all.dates(by.date)[record].map(date => "{by.style.year_of(date)}") else ""
    :by_column(by) => all.coded(Need { column: by.column, kind: :label }).spelling(record)
  }
}
