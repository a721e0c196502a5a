// Which cell a name stands for, and whether its records may be listed.
import unicode
import ./names
import ./plans { Plan }
import ./problem { Problem }
import ./published { Cell, Table }
import ./report
import ./tally
import ./withholding

// A name may be typed as the table has it, or copied from the list of differences.
fn key_of(name: Str) -> Text { names.key(report.as_in_table(unicode.trim(name))) }

// Whether the cell at this position has the name, and no other does.
pub spec fn is_named(name: Str, at: Int, summary: Table) -> Bool {
  0 <= at < summary.cells.size
    and every other, cell in summary.cells { (key_of(cell.name) == key_of(name)) == (other == at) }
}

fn find_cell(name: Str, summary: Table) -> Size {
  claim if succeeds { is_named(name, result, summary) }
  claim if fails {
    every at in 0..summary.cells.size { not is_named(name, at, summary) }
  }

  key = key_of(name)
  fits = summary.cells.map(cell => key_of(cell.name) == key)
  count = fits.count(is_fit => is_fit)
  if count > 1 { fail Problem("{count} cells have that name") }
  fits.find(true)
    else fail Problem("no cell has that name. The first is \"{summary.cells[0].name}\"")
}

table Refusal | reason: Str {
  withheld    | "it's withheld, and its records would give its figure away"
  revealing   | "it's a total whose records could give away a withheld cell"
}

// Returns none unless a withheld figure could be added up from the cell's records. That goes by the
// table and the plan alone, so a refusal tells nothing of the records either. `is_revealing` is
// only called for a published cell, since it can be slow on a large table.
fn refusal(cell: Cell, is_revealing: fn() -> Bool) -> Refusal? {
  if cell.figure is none { :withheld } else if is_revealing() { :revealing } else { none }
}

// Returns the position of the cell with this name, and fails unless it's listable.
pub fn cell_to_list(name: Str, plan: Plan, summary: Table) -> Size {
  claim if succeeds {
    is_named(name, result, summary) and withholding.is_listable(result, plan, summary)
  }

  // A cell that's found is refused for no other reason.
  claim if fails {
    every find_cell returned at {
      summary.cells[at].figure is none or withholding.is_revealing(plan, summary, summary.cells[at])
    }
  }

  at = find_cell(name, summary)
  if refusal(summary.cells[at], () => tally.revealing_totals(plan, summary)[at]) is some(refused) {
    fail Problem(refused.reason)
  }

  at
}

// Whether `--cell` would list one of the cells that are picked.
pub fn any_is_listable(picked: [Bool], plan: Plan, summary: Table) -> Bool {
  require picked.size == summary.cells.size

  claim result
    == any at in 0..picked.size { picked[at] and withholding.is_listable(at, plan, summary) }

  is_revealing = tally.revealing_totals(plan, summary)
  for at, cell in summary.cells {
    if not picked[at] or refusal(cell, () => is_revealing[at]) is not none { continue }

    // A cell can't be asked for if it shares its name with another.
    _ = find_cell(cell.name, summary) catch _ { continue }
    return true
  }

  false
}
