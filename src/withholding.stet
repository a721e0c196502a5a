// What has to be kept back because the table withholds a cell. None of this is ever run:
// tally.stet, listing.stet and secrets.stet are proved to give these answers. Each word has one
// meaning:
// - A cell is *withheld* if the table gives no figure for it. So is a record that's in such a cell,
//   and in no published part of it, which is `counting.withholds`.
// - A published cell *counts* its records, which is `counting.is_in`. A withheld cell counts none,
//   but either kind of cell *holds* its own.
// - A total is *revealing* if it could give away a withheld cell.
// - A cell is *listable* if `--cell` would list its records.
// - A value is *secret* if a withheld cell holds it, and neither the table nor any list shows it.
import ./counting { covers, is_counted, is_in, is_left_out, place_of, records_in, takes, withholds }
import ./listing
import ./names
import ./plans { Plan, Rule }
import ./published { Cell, Label, Table }
import ./records { Records }

// Whether a record could be in both cells.
pub spec fn overlaps(first: Cell, second: Cell) -> Bool {
  first.place.size == second.place.size and every at, label in first.place {
    label is :total or second.place[at] is :total or label == second.place[at]
  }
}

// Where two cells that overlap cross. Total / North crosses Sport / Total at Sport / North.
pub spec fn crossing(first: Cell, second: Cell) -> [Label] {
  range_list(0, min(first.place.size, second.place.size))
    .map(at => if first.place[at] is :total { second.place[at] } else { first.place[at] })
}

// Whether the second cell is withheld, and either the total is over it and doesn't leave it out, or
// the two cross where the table has no cell.
pub spec fn reveals(plan: Plan, summary: Table, total: Cell, withheld: Cell) -> Bool {
  withheld.figure is none
    and ((covers(total, withheld.place) and not plan.totals_leave_out_withheld)
      or (overlaps(total, withheld)
        and every cell in summary.cells { cell.place != crossing(total, withheld) }))
}

// Whether the cell is a total that gets no figure if it disagrees. The records have no say in this.
pub spec fn is_revealing(plan: Plan, summary: Table, cell: Cell) -> Bool {
  cell.place.has(:total)
    and any withheld in summary.cells { reveals(plan, summary, cell, withheld) }
}

// Whether `--cell` would list the cell at this position.
pub spec fn is_listable(at: Int, plan: Plan, summary: Table) -> Bool {
  summary.cells.get(at) is some(cell)
    and cell.figure is not none
    and not is_revealing(plan, summary, cell)
    and listing.is_named(cell.name, at, summary)
}

// Whether the cell holds the records with this place, though a withheld one doesn't count them.
pub spec fn holds_place(plan: Plan, summary: Table, cell: Cell, place: [Label]) -> Bool {
  if cell.figure is not none { return takes(plan, summary, cell, place) }
  covers(cell, place) and not is_left_out(plan, place)
}

// It's the same as `is_in`, except that a withheld cell has its records too.
pub spec fn holds_record(
  plan: Plan,
  all: Records,
  summary: Table,
  cell: Cell,
  record: Int,
) -> Bool {
  opaque

  is_counted(plan, all, record)
    and holds_place(plan, summary, cell, place_of(plan, all, summary, record))
}

// Whether the cell at this position holds a record that has the value in that column.
pub spec fn holds_value(
  at: Int,
  column: Text,
  value: Text,
  plan: Plan,
  all: Records,
  summary: Table,
) -> Bool {
  summary.cells.get(at) is some(cell) and any record in 0..all.size {
    all.label_at(column, record) == names.key(value)
      and holds_record(plan, all, summary, cell, record)
  }
}

// A record in a withheld cell has the value, and neither the table nor any cell's list shows it.
pub spec fn is_secret(column: Text, value: Text, plan: Plan, all: Records, summary: Table) -> Bool {
  opaque

  not summary.label_keys.has(names.key(value))
    and (any at, cell in summary.cells {
      cell.figure is none and holds_value(at, column, value, plan, all, summary)
    })
    and not any at in 0..summary.cells.size {
      is_listable(at, plan, summary) and holds_value(at, column, value, plan, all, summary)
    }
}

// `plan` is that of the combination's own rules, without the change.
pub spec fn names_secret(change: Rule, plan: Plan, all: Records, summary: Table) -> Bool {
  opaque

  match change {
    :leave_out(condition) | :keep_only(condition) => any value in condition.values {
      is_secret(condition.column, value, plan, all, summary)
    }
    else => false
  }
}

// The rest is about the harm that a slip in those definitions would do.

// No record in the cell is also in a withheld cell, unless it's in a published part of that one. So
// the cell's total is the same with such records as without them.
pub spec fn counts_no_withheld_record(
  plan: Plan,
  all: Records,
  summary: Table,
  cell: Cell,
) -> Bool {
  every record in 0..all.size {
    every withheld in summary.cells {
      if withholds(summary, withheld, place_of(plan, all, summary, record)) {
        not is_in(plan, all, summary, cell, record)
      }
    }
  }
}

// `is_revealing` misses no cell that a withheld one has a share in.
pub proof fn other_cells_count_none_withheld(plan: Plan, all: Records, summary: Table, cell: Cell) {
  require summary.cells.has(cell), not is_revealing(plan, summary, cell)

  claim counts_no_withheld_record(plan, all, summary, cell)

  prove every record in 0..all.size {
    every withheld in summary.cells {
      if withholds(summary, withheld, place_of(plan, all, summary, record)) {
        not is_in(plan, all, summary, cell, record)
      }
    }
  } by {
    takes_no_withheld_place(plan, summary, cell, withheld, place_of(plan, all, summary, record))
  }
}

// If both cells cover the place, they cross at a cell of the table, which is withheld too.
proof fn takes_no_withheld_place(
  plan: Plan,
  summary: Table,
  cell: Cell,
  withheld: Cell,
  place: [Label],
) {
  require summary.cells.has(cell), summary.cells.has(withheld)
  require not is_revealing(plan, summary, cell)

  claim not (withholds(summary, withheld, place) and takes(plan, summary, cell, place))

  if withholds(summary, withheld, place) and cell.figure is not none and covers(cell, place) {
    prove withheld.figure is none and overlaps(cell, withheld)
    prove not reveals(plan, summary, cell, withheld)
    if summary.cells.first_where(part => part.place == crossing(cell, withheld)) is some(both) {
      prove covers(cell, both.place) and covers(withheld, both.place) and covers(both, place)

      // So the cell is over a withheld one, which it has to leave out if it doesn't reveal it.
      prove withholds(summary, both, place)
    }
  }
}

// A withheld cell's total is never even worked out.
pub proof fn withheld_cells_stay_empty(plan: Plan, all: Records, summary: Table, cell: Cell) {
  require cell.figure is none

  claim records_in(plan, all, summary, cell).is_empty()
}

// Under `totals_leave_out_withheld`, a cell that's withheld with all its parts adds nothing to any
// total over it, so no difference there can give it away. That goes for a subtotal too.
pub proof fn totals_leave_out_withheld_cells(
  plan: Plan,
  all: Records,
  summary: Table,
  record: Int,
  withheld: Size,
  total: Cell,
) {
  require plan.totals_leave_out_withheld, withheld < summary.cells.size
  require every part in summary.cells {
    if covers(summary.cells[withheld], part.place) { part.figure is none }
  }

  require covers(summary.cells[withheld], place_of(plan, all, summary, record))
  require covers(total, summary.cells[withheld].place)

  claim not is_in(plan, all, summary, total, record)
}
