// What a plan means, for one record and one cell at a time. None of this is ever run: tally.stet
// does the counting, and is proved to give these answers.
import time { Date }
import ./amounts
import ./plans { ByColumn, ByYear, Grouping, Plan, Sum }
import ./published { Cell, Heading, Label, Table }
import ./records { Records }

pub spec fn is_selected(plan: Plan, all: Records, record: Int) -> Bool {
  every filter in plan.filters { filter.condition.is_met(all, record) == filter.keeps }
}

// The date that gives a record its year, which is none if it's blank or the table has no years.
pub spec fn date_of(plan: Plan, all: Records, record: Int) -> Date? {
  :by_year(by) =
    try plan.groupings.first_where(grouping => grouping is :by_year(_)) else return none
  all.date_at(by.date, record)
}

// By date, with blanks last, and then by file order.
pub spec fn comes_before(date: Date?, record: Int, other_date: Date?, other: Int) -> Bool {
  if date == other_date { return record < other }
  date is some(day) and (other_date is none or (other_date is some(later) and day < later))
}

// Whether `once_per` passes over the record, for an earlier one with the same id.
pub spec fn is_repeat(plan: Plan, all: Records, record: Int) -> Bool {
  column = plan.once_per else return false
  id = all.id_at(column, record) else return false
  any other in 0..all.size {
    is_selected(plan, all, other)
      and all.id_at(column, other) == id
      and comes_before(date_of(plan, all, other), other, date_of(plan, all, record), record)
  }
}

pub spec fn is_counted(plan: Plan, all: Records, record: Int) -> Bool {
  is_selected(plan, all, record) and not is_repeat(plan, all, record)
}

pub spec fn listed_as(heading: Heading, key: [u8]) -> Label {
  if heading.labels.get(key) is some(position) { :listed(position) } else { :unlisted }
}

pub spec fn year_label(heading: Heading, by: ByYear, date: Date?) -> Label {
  day = date else return :unlisted
  listed_as(heading, signed_decimal(by.style.year_of(day)))
}

// `relabel` comes first, then the table's own labels, and then `others_under`.
pub spec fn column_label(heading: Heading, by: ByColumn, value: Text?) -> Label {
  key = value else return :unlisted
  if by.relabeled.get(key) is some(label) { return label }
  if heading.labels.has(key) { listed_as(heading, key) } else { by.others?.label else :unlisted }
}

pub spec fn label_of(heading: Heading, grouping: Grouping, all: Records, record: Int) -> Label {
  match grouping {
    :by_year(by) => year_label(heading, by, all.date_at(by.date, record))
    :by_column(by) => column_label(heading, by, all.label_at(by.column, record))
  }
}

// The label that `others_under` gives under a heading. Without that rule, it's unlisted.
pub spec fn others_label(plan: Plan, heading: Int) -> Label {
  some(:by_column(by)) = plan.groupings.get(heading) else return :unlisted
  by.others?.label else :unlisted
}

// Under each row heading from left to right, a label gives way to the one for others if no row
// begins with the labels so far, but one then would.
pub spec fn regrouped(plan: Plan, summary: Table, labels: [Label]) -> [Label] {
  claim result.size == labels.size

  own = labels.last() else return []
  group = regrouped(plan, summary, labels[..labels.size - 1])
  others = others_label(plan, group.size)
  is_left_over =
    not summary.has_row_starting(group + [own]) and summary.has_row_starting(group + [others])
  group + [if is_left_over { others } else { own }]
}

// The record's label under each heading, with each heading taken by itself.
pub spec fn labels_of(plan: Plan, all: Records, summary: Table, record: Int) -> [Label] {
  range_list(0, min(summary.headings.size, plan.groupings.size))
    .map(at => label_of(summary.headings[at], plan.groupings[at], all, record))
}

// The labels that the record is counted under.
pub spec fn place_of(plan: Plan, all: Records, summary: Table, record: Int) -> [Label] {
  regrouped(plan, summary, labels_of(plan, all, summary, record))
}

// Under each heading, the cell is a total or has the same label.
pub spec fn covers(cell: Cell, place: [Label]) -> Bool {
  cell.place.size == place.size
    and every at, label in cell.place { label is :total or label == place[at] }
}

// Whether even the totals leave out the records with this place, for a label that isn't listed.
pub spec fn is_left_out(plan: Plan, place: [Label]) -> Bool {
  any at, label in place {
    label is :unlisted and plan.totals_include_unlisted.get(at) != true
  }
}

// Whether the cell covers the place, and no published cell within it does. So it's the place's own
// cell and is withheld, or it's a withheld total that the table doesn't break down that far.
pub spec fn withholds(summary: Table, cell: Cell, place: [Label]) -> Bool {
  covers(cell, place) and every part in summary.cells {
    if covers(cell, part.place) and covers(part, place) { part.figure is none }
  }
}

// Whether the records with this place are in a withheld cell that this total leaves out.
pub spec fn is_kept_from(plan: Plan, summary: Table, total: Cell, place: [Label]) -> Bool {
  plan.totals_leave_out_withheld and any withheld in summary.cells {
    covers(total, withheld.place) and withholds(summary, withheld, place)
  }
}

// Whether the records with this place count toward the cell. None count toward a withheld one.
pub spec fn takes(plan: Plan, summary: Table, cell: Cell, place: [Label]) -> Bool {
  cell.figure is not none
    and covers(cell, place)
    and not is_left_out(plan, place)
    and not is_kept_from(plan, summary, cell, place)
}

pub spec fn is_in(plan: Plan, all: Records, summary: Table, cell: Cell, record: Int) -> Bool {
  opaque

  is_counted(plan, all, record) and takes(plan, summary, cell, place_of(plan, all, summary, record))
}

// A blank amount adds nothing.
pub spec fn net_amount(sum: Sum, all: Records, record: Int) -> Int {
  (all.amount_at(sum.column, record) else 0)
    - sum.less.sum(column => all.amount_at(column, record) else 0)
}

// The positions of the records that are in the cell.
pub spec fn records_in(plan: Plan, all: Records, summary: Table, cell: Cell) -> [Int] {
  range_list(0, all.size).filter(record => is_in(plan, all, summary, cell, record))
}

// How many different ids these records have, leaving aside blanks.
pub spec fn distinct_count(ids: [Size?]) -> Int {
  id = ids.last() else return 0
  earlier = ids[..ids.size - 1]
  distinct_count(earlier) + Int(id is not none and not earlier.has(id))
}

pub spec fn total_of(plan: Plan, all: Records, summary: Table, cell: Cell) -> Int {
  inside = records_in(plan, all, summary, cell)
  match plan.measure {
    :sum(sum) => inside.sum(record => net_amount(sum, all, record))
    :records => inside.size * amounts.one
    :distinct_values(column) =>
      distinct_count(inside.map(record => all.id_at(column, record))) * amounts.one
  }
}

pub spec fn has_parts(summary: Table, cell: Cell) -> Bool {
  any part in summary.cells { part.place != cell.place and covers(cell, part.place) }
}

// Whether these labels are all listed, but have no row together, and aren't under a total with no
// rows under it. Every row has every column, so it's enough to look at the cells.
pub spec fn lacks_row(summary: Table, place: [Label]) -> Bool {
  not place.has(:unlisted) and every cell in summary.cells {
    if covers(cell, place) { cell.place != place and has_parts(summary, cell) }
  }
}

// The rest is about the harm that a slip in those definitions would do.

// No record is counted in two cells, unless one of them is a total.
pub proof fn no_record_counts_twice(
  plan: Plan,
  all: Records,
  summary: Table,
  record: Int,
  first: Size,
  second: Size,
) {
  require first < second < summary.cells.size
  require is_in(plan, all, summary, summary.cells[first], record)
  require is_in(plan, all, summary, summary.cells[second], record)

  claim summary.cells[first].place.has(:total) or summary.cells[second].place.has(:total)
}

// A record that counts is never lost, if the table publishes the cell with its labels. It's in that
// cell, and in every published total over it.
pub proof fn no_record_is_lost(plan: Plan, all: Records, summary: Table, record: Int, own: Size) {
  require is_counted(plan, all, record), own < summary.cells.size
  require summary.cells[own].place == place_of(plan, all, summary, record)
  require summary.cells[own].figure is not none

  claim is_in(plan, all, summary, summary.cells[own], record)
  claim every cell in summary.cells {
    if cell.figure is not none and covers(cell, summary.cells[own].place) {
      is_in(plan, all, summary, cell, record)
    }
  }
}

// A record never drops out of a group that has a row for others.
pub proof fn no_record_misses_others(
  plan: Plan,
  all: Records,
  summary: Table,
  record: Int,
  heading: Size,
) {
  spec place = place_of(plan, all, summary, record)

  require heading < place.size
  require summary.has_row_starting(place[..heading] + [others_label(plan, heading)])

  claim summary.has_row_starting(place[..heading + 1])

  regrouping_keeps_start(plan, summary, labels_of(plan, all, summary, record), heading + 1)
}

proof fn regrouping_keeps_start(plan: Plan, summary: Table, labels: [Label], size: Int) {
  require 0 <= size <= labels.size

  claim regrouped(plan, summary, labels)[..size] == regrouped(plan, summary, labels[..size])

  if size < labels.size {
    regrouping_keeps_start(plan, summary, labels[..labels.size - 1], size)
  }
}

// Nor is a record ever moved out of a row that has its own labels.
pub proof fn no_record_leaves_its_row(plan: Plan, summary: Table, labels: [Label], own: Cell) {
  require summary.cells.has(own), own.place.starts_with(labels)

  claim regrouped(plan, summary, labels) == labels

  if not labels.is_empty() {
    no_record_leaves_its_row(plan, summary, labels[..labels.size - 1], own)
  }
}

// `once_per` never counts an id twice.
pub proof fn no_id_counts_twice(plan: Plan, all: Records, first: Size, second: Size) {
  require first < second < all.size, is_counted(plan, all, first), is_counted(plan, all, second)

  claim if plan.once_per is some(column) and all.id_at(column, first) is some(id) {
    all.id_at(column, second) != id
  }
}
