// Counts the records into the table's cells, as a plan says. counting.stet and withholding.stet
// define the answers.
part tally/selecting, tally/placing, tally/adding, tally/revealing, tally/missing, tally/holding

import time { Date }
import ./amounts { Amount }
import ./counting
import ./published { Cell, Heading, Label, Place, Table }
import ./records { Coded, Need, Records }
import ./plans { ByColumn, ByYear, Grouping, Plan, Sum }
import ./withholding

// Returns the exact total for each of the table's cells. Nothing is counted into a withheld cell.
pub fn totals(plan: Plan, all: Records, summary: Table) -> List<Amount> {
  claim result.size == summary.cells.size
  claim every at, cell in summary.cells {
    result[at] == counting.total_of(plan, all, summary, cell)
  }

  placement = place_records(plan, all, summary)
  prove every at, cell in summary.cells {
    placement.records_in(at, all.size) == counting.records_in(plan, all, summary, cell)
  } by {
    same_records(placement, plan, all, summary, at, all.size)
  }

  match plan.measure {
    :sum(sum) => {
      values = net_amounts(sum, all)
      add_up(placement, summary.cells.size, values)
    }
    :records => count_up(placement, summary.cells.size)
    :distinct_values(column) =>
      count_distinct(placement, summary.cells.size, all.coded(Need { column, kind: :id }))
  }
}

proof fn same_records(
  placement: Placement,
  plan: Plan,
  all: Records,
  summary: Table,
  at: Int,
  count: Int,
) {
  require 0 <= at < summary.cells.size
  require every record in 0..count {
    placement.puts(record, at) == counting.is_in(plan, all, summary, summary.cells[at], record)
  }

  claim placement.records_in(at, count) == range_list(0, count)
    .filter(record => counting.is_in(plan, all, summary, summary.cells[at], record))

  if count > 0 { same_records(placement, plan, all, summary, at, count - 1) }
}

// Returns the position of each record that's counted in one of the table's cells, in file order.
pub fn records_in(plan: Plan, all: Records, summary: Table, cell: Size) -> List<Size> {
  require cell < summary.cells.size

  claim result == counting.records_in(plan, all, summary, summary.cells[cell])

  placement = place_records(plan, all, summary)
  var inside = List<Size>()
  for record in 0..all.size {
    if placement.cells(record).has(cell) { inside.push(record) }
  }

  inside
}

// Returns the values that counted records have under a heading, but that the table has no label
// for, whether or not `others_under` takes them in. A blank is "".
pub fn unlisted(plan: Plan, all: Records, summary: Table, heading: Size) -> List<Text> {
  // None is missed, whatever `others_under` does with it.
  claim if plan.groupings[heading] is :by_column(by) {
    every record in 0..all.size {
      if counting.is_counted(plan, all, record)
          and all.label_at(by.column, record) is some(key)
          and not summary.headings[heading].labels.has(key)
          and not by.relabeled.has(key) {
        result.has(value_under(plan.groupings[heading], all, record))
      }
    }
  }

  is_unlisted = unlisted_records(summary.headings[heading], plan.groupings[heading], all)
  var values = Set<Text>()
  for record, counts in counted_records(plan, all) {
    invariant every done in 0..record {
      if counting.is_counted(plan, all, done) and is_unlisted[done] {
        values.has(value_under(plan.groupings[heading], all, done))
      }
    }

    if counts and is_unlisted[record] {
      values.add(value_under(plan.groupings[heading], all, record))
    }
  }

  values.keys().sorted()
}

// Returns whether each record lacks a label of its own under the heading.
fn unlisted_records(heading: Heading, grouping: Grouping, all: Records) -> List<Bool> {
  match grouping {
    :by_year(by) => year_labels(heading, by, all.dates(by.date)).map(label => label is :unlisted)
    :by_column(by) => {
      coded = all.coded(Need { column: by.column, kind: :label })
      is_unlisted = coded.code_of.map((key, _) => own_label(heading, by, key) is none)
      coded.codes.map(code => is_unlisted[code])
    }
  }
}

fn value_under(grouping: Grouping, all: Records, record: Size) -> Text {
  match grouping {
    :by_year(by) => all.dates(by.date)[record].map(date => "{by.style.year_of(date)}") else ""
    :by_column(by) => all.coded(Need { column: by.column, kind: :label }).spelling(record)
  }
}
