// Which totals could give away a withheld cell. No record is looked at here.
part of tally

// Returns whether each of the table's cells is such a total.
pub fn revealing_totals(plan: Plan, summary: Table) -> List<Bool> {
  claim result.size == summary.cells.size
  claim every at, cell in summary.cells {
    result[at] == counting.could_give_away(plan, summary, cell)
  }

  secrets = file_secrets(shapes_of(summary), summary)
  summary.cells.map(cell => is_revealing(cell, secrets, plan, summary))
}

// Each withheld cell is filed under its own shape, and then under its place as it's widened to each
// of the table's shapes. Two cells overlap if each, widened to the other's shape, gives the same
// place. So a total needn't be compared with every withheld cell.
type Secrets = Map<Shape, Map<Place, List<Size>>>

spec fn is_filed(by_place: Map<Place, List<Size>>, at: Int, cell: Cell, shape: [Bool]) -> Bool {
  by_place.get(widening(cell.place, shape)) is some(found) and found.has(at)
}

// Whether it has each withheld one of these cells, for totals of each of these shapes.
spec fn has_secrets(secrets: Secrets, cells: [Cell], shapes: [Shape]) -> Bool {
  every at, cell in cells {
    cell.figure is not none
      or (secrets.get(totals_in(cell)) is some(by_place)
        and every shape in shapes { is_filed(by_place, at, cell, shape) })
  }
}

fn file_secrets(shapes: [Shape], summary: Table) -> Secrets {
  claim has_secrets(result, summary.cells, shapes)

  var secrets = Secrets()
  for at, cell in summary.cells {
    invariant has_secrets(secrets, summary.cells[..at], shapes)

    if cell.figure is none {
      file(edit secrets.get_or_insert(shape_of(cell), Map()), at, cell, shapes)
    }
  }

  secrets
}

fn file(edit by_place: Map<Place, List<Size>>, at: Size, cell: Cell, shapes: [Shape]) {
  claim every shape in shapes { is_filed(by_place, at, cell, shape) }
  claim every place, earlier in old by_place {
    by_place.get(place) is some(found) and every secret in earlier { found.has(secret) }
  }

  for done, shape in shapes {
    invariant every other in shapes[..done] { is_filed(by_place, at, cell, other) }
    invariant every place, earlier in old by_place {
      by_place.get(place) is some(found) and every secret in earlier { found.has(secret) }
    }

    by_place.get_or_insert(widened(cell.place, shape), []).push(at)
  }
}

fn is_revealing(total: Cell, secrets: Secrets, plan: Plan, summary: Table) -> Bool {
  proved require total.place.size == summary.headings.size
  proved require every at, cell in summary.cells {
    cell.figure is not none
      or (secrets.get(totals_in(cell)) is some(by_place)
        and is_filed(by_place, at, cell, totals_in(total)))
  }

  claim result == counting.could_give_away(plan, summary, total)

  prove every secret in summary.cells {
    if counting.reveals(plan, summary, total, secret) {
      widening(secret.place, totals_in(total)) == widening(total.place, totals_in(secret))
    }
  }

  total.place.has(:total) and secrets.any((shape, by_place) => {
    overlapping = by_place.get(widened(total.place, shape)) else return false
    overlapping.any(secret => reveals(total, summary.cells[secret], plan, summary))
  })
}

fn reveals(total: Cell, secret: Cell, plan: Plan, summary: Table) -> Bool {
  proved require total.place.size == secret.place.size
  claim result == counting.reveals(plan, summary, total, secret)

  if secret.figure is not none { return false }
  var crossing = copy secret.place
  for at, label in total.place {
    if secret.place[at] is :total {
      crossing[at] = label
    } else if label is not :total and label != secret.place[at] {
      return false
    }
  }

  if crossing == secret.place and not plan.totals_leave_out_withheld { return true }
  not summary.cell_at.has(crossing)
}
