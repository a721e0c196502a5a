// Which of the records' values a suggestion mustn't name.
import unicode
import ./counting
import ./listing
import ./plans { Plan, Rule }
import ./published { Table }
import ./records { Records }

// Whether the cell at this position holds a record that has the value in that column.
spec fn holds(
  at: Int,
  column: Text,
  value: Text,
  plan: Plan,
  all: Records,
  summary: Table,
) -> Bool {
  summary.cells.get(at) is some(cell) and any record in 0..all.size {
    all.label_at(column, record) == unicode.name_key(value)
      and counting.falls_in(plan, all, summary, cell, record)
  }
}

// A record in a withheld cell has the value, and neither the table nor any cell's list shows it.
spec fn is_secret(column: Text, value: Text, plan: Plan, all: Records, summary: Table) -> Bool {
  not summary.label_keys.has(unicode.name_key(value))
    and (any at, cell in summary.cells {
      cell.figure is none and holds(at, column, value, plan, all, summary)
    })
    and not any at in 0..summary.cells.size {
      listing.is_listable(at, plan, summary) and holds(at, column, value, plan, all, summary)
    }
}

// `plan` is that of the combination's own rules, without the change.
pub spec fn names_secret(change: Rule, plan: Plan, all: Records, summary: Table) -> Bool {
  match change {
    :leave_out(condition) | :keep_only(condition) => any value in condition.values {
      is_secret(condition.column, value, plan, all, summary)
    }
    else => false
  }
}
