// Which cell a name stands for, and whether its records may be listed.
import unicode
import ./names
import ./plans { Plan }
import ./problem { Problem }
import ./published { Table }
import ./report
import ./tally
import ./withholding

// A name may be typed as the table has it, or copied from the list of differences.
fn key_of(name: Str) -> Text { names.key(report.as_in_table(unicode.trim(name))) }

// Whether the cell at this position has the name, and no other does.
pub spec fn is_named(name: Str, at: Int, summary: Table) -> Bool {
  0 <= at < summary.cells.size
    and every other, cell in summary.cells { (key_of(cell.name) == key_of(name)) == (other == at) }
}

fn find_cell(name: Str, summary: Table) -> Size {
  claim if succeeds { is_named(name, result, summary) }

  key = key_of(name)
  fits = summary.cells.map(cell => key_of(cell.name) == key)
  count = fits.count(is_fit => is_fit)
  if count > 1 { fail Problem("{count} cells have that name") }
  fits.find(true)
    else fail Problem("no cell has that name. The first is \"{summary.cells[0].name}\"")
}

// Returns the position of the cell. Fails if a withheld figure could be added up from its records.
// That goes by the table and the plan alone, so a refusal tells nothing of the records either.
pub fn cell_to_list(name: Str, plan: Plan, summary: Table) -> Size {
  claim if succeeds {
    is_named(name, result, summary)
      and summary.cells[result].figure is not none
      and not withholding.is_revealing(plan, summary, summary.cells[result])
  }

  // A cell that's found is refused for no other reason.
  claim if fails {
    every find_cell returned at {
      summary.cells[at].figure is none or withholding.is_revealing(plan, summary, summary.cells[at])
    }
  }

  at = find_cell(name, summary)
  if summary.cells[at].figure is none {
    fail Problem("it's withheld, and its records would give its figure away")
  }

  if tally.revealing_totals(plan, summary)[at] {
    fail Problem("it's a total whose records could give away a withheld cell")
  }

  at
}

// Whether `--cell` would list one of the cells that are picked.
pub fn lists_any(picked: [Bool], plan: Plan, summary: Table) -> Bool {
  require picked.size == summary.cells.size

  claim result
    == any at in 0..picked.size { picked[at] and withholding.is_listable(at, plan, summary) }

  is_revealing = tally.revealing_totals(plan, summary)
  for at, cell in summary.cells {
    if picked[at]
        and cell.figure is not none
        and not is_revealing[at]
        and has_own_name(at, summary) {
      return true
    }
  }

  false
}

fn has_own_name(at: Size, summary: Table) -> Bool {
  claim result == is_named(summary.cells[at].name, at, summary)

  key = key_of(summary.cells[at].name)
  for other, cell in summary.cells {
    if (key_of(cell.name) == key) != (other == at) { return false }
  }

  true
}
