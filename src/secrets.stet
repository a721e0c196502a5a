// Which of the records' values a suggestion mustn't name. withholding.stet defines the answers.
import ./conditions { Condition }
import ./listing
import ./names
import ./plans { Plan, Rule }
import ./published { Table }
import ./records { Records }
import ./tally
import ./withholding

pub fn names_secret(change: Rule, plan: Plan, all: Records, summary: Table) -> Bool {
  claim result == withholding.names_secret(change, plan, all, summary)

  match change {
    :leave_out(condition) | :keep_only(condition) =>
      condition.values.any(value => is_secret(condition.column, value, plan, all, summary))
    else => false
  }
}

fn is_secret(column: Text, value: Text, plan: Plan, all: Records, summary: Table) -> Bool {
  claim result == withholding.is_secret(column, value, plan, all, summary)

  if summary.label_keys.has(names.key(value)) { return false }
  has_value = Condition { column, values: [value] }.met_by(all)
  holding = tally.cells_holding(has_value, plan, all, summary)
  prove every at in 0..summary.cells.size {
    holding[at] == withholding.holds_value(at, column, value, plan, all, summary)
  }

  any_is_withheld(holding, summary) and not listing.any_is_listable(holding, plan, summary)
}

fn any_is_withheld(picked: [Bool], summary: Table) -> Bool {
  require picked.size == summary.cells.size

  claim result == any at, cell in summary.cells { picked[at] and cell.figure is none }

  for at, cell in summary.cells {
    if picked[at] and cell.figure is none { return true }
  }

  false
}
