// Which of the records' values a suggestion mustn't name.
import ./conditions { Condition }
import ./counting
import ./listing
import ./names
import ./plans { Plan, Rule }
import ./published { Table }
import ./records { Records }
import ./tally

// Whether the cell at this position holds a record that has the value in that column.
spec fn holds_value(
  at: Int,
  column: Text,
  value: Text,
  plan: Plan,
  all: Records,
  summary: Table,
) -> Bool {
  summary.cells.get(at) is some(cell) and any record in 0..all.size {
    all.label_at(column, record) == names.key(value)
      and counting.holds_record(plan, all, summary, cell, record)
  }
}

// A record in a withheld cell has the value, and neither the table nor any cell's list shows it.
spec fn is_secret(column: Text, value: Text, plan: Plan, all: Records, summary: Table) -> Bool {
  opaque

  not summary.label_keys.has(names.key(value))
    and (any at, cell in summary.cells {
      cell.figure is none and holds_value(at, column, value, plan, all, summary)
    })
    and not any at in 0..summary.cells.size {
      listing.is_listable(at, plan, summary) and holds_value(at, column, value, plan, all, summary)
    }
}

// `plan` is that of the combination's own rules, without the change.
pub spec fn names_secret(change: Rule, plan: Plan, all: Records, summary: Table) -> Bool {
  opaque

  match change {
    :leave_out(condition) | :keep_only(condition) => any value in condition.values {
      is_secret(condition.column, value, plan, all, summary)
    }
    else => false
  }
}

pub fn would_tell(change: Rule, plan: Plan, all: Records, summary: Table) -> Bool {
  claim result == names_secret(change, plan, all, summary)

  match change {
    :leave_out(condition) | :keep_only(condition) =>
      condition.values.any(value => is_only_withheld(condition.column, value, plan, all, summary))
    else => false
  }
}

fn is_only_withheld(column: Text, value: Text, plan: Plan, all: Records, summary: Table) -> Bool {
  claim result == is_secret(column, value, plan, all, summary)

  if summary.label_keys.has(names.key(value)) { return false }
  has_value = Condition { column, values: [value] }.met_by(all)
  holding = tally.cells_holding(has_value, plan, all, summary)
  prove every at in 0..summary.cells.size {
    holding[at] == holds_value(at, column, value, plan, all, summary)
  }

  any_is_withheld(holding, summary) and not listing.lists_any(holding, plan, summary)
}

fn any_is_withheld(picked: [Bool], summary: Table) -> Bool {
  require picked.size == summary.cells.size

  claim result == any at, cell in summary.cells { picked[at] and cell.figure is none }

  for at, cell in summary.cells {
    if picked[at] and cell.figure is none { return true }
  }

  false
}
