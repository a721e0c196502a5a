// Which totals could give away a withheld cell. No record is looked at here.
part of tally

// Returns whether each of the table's cells is such a total.
pub fn revealing_totals(plan: Plan, summary: Table) -> List<Bool> {
  claim result.size == summary.cells.size
  claim every at, cell in summary.cells {
    result[at] == withholding.is_revealing(plan, summary, cell)
  }

  index = index_withheld(shapes_of(summary), summary)
  summary.cells.map(cell => is_revealing(cell, index, plan, summary))
}

// Each withheld cell is filed under its own shape, and then under its place as it's widened to each
// of the table's shapes. Two cells overlap if each, widened to the other's shape, gives the same
// place. So a total needn't be compared with every withheld cell.
type WithheldIndex = Map<Shape, Map<Place, List<Size>>>

spec fn is_filed(by_place: Map<Place, List<Size>>, at: Int, cell: Cell, shape: [Bool]) -> Bool {
  by_place.get(widening(cell.place, shape)) is some(found) and found.has(at)
}

// Whether it has each withheld one of these cells, for totals of each of these shapes.
spec fn has_every_withheld(index: WithheldIndex, cells: [Cell], shapes: [Shape]) -> Bool {
  every at, cell in cells {
    cell.figure is not none
      or (index.get(totals_in(cell)) is some(by_place)
        and every shape in shapes { is_filed(by_place, at, cell, shape) })
  }
}

fn index_withheld(shapes: [Shape], summary: Table) -> WithheldIndex {
  claim has_every_withheld(result, summary.cells, shapes)

  var index = WithheldIndex()
  for at, cell in summary.cells {
    invariant has_every_withheld(index, summary.cells[..at], shapes)

    if cell.figure is none {
      file(edit index.get_or_insert(shape_of(cell), Map()), at, cell, shapes)
    }
  }

  index
}

fn file(edit by_place: Map<Place, List<Size>>, at: Size, cell: Cell, shapes: [Shape]) {
  claim every shape in shapes { is_filed(by_place, at, cell, shape) }
  claim every place, earlier in old by_place {
    by_place.get(place) is some(found) and every withheld in earlier { found.has(withheld) }
  }

  for done, shape in shapes {
    invariant every other in shapes[..done] { is_filed(by_place, at, cell, other) }
    invariant every place, earlier in old by_place {
      by_place.get(place) is some(found) and every withheld in earlier { found.has(withheld) }
    }

    by_place.get_or_insert(widened(cell.place, shape), []).push(at)
  }
}

fn is_revealing(total: Cell, index: WithheldIndex, plan: Plan, summary: Table) -> Bool {
  proved require total.place.size == summary.headings.size
  proved require every at, cell in summary.cells {
    cell.figure is not none
      or (index.get(totals_in(cell)) is some(by_place)
        and is_filed(by_place, at, cell, totals_in(total)))
  }

  claim result == withholding.is_revealing(plan, summary, total)

  prove every withheld in summary.cells {
    if withholding.reveals(plan, summary, total, withheld) {
      widening(withheld.place, totals_in(total)) == widening(total.place, totals_in(withheld))
    }
  }

  total.place.has(:total) and index.any((shape, by_place) => {
    overlapping = by_place.get(widened(total.place, shape)) else return false
    overlapping.any(withheld => reveals(total, summary.cells[withheld], plan, summary))
  })
}

fn reveals(total: Cell, withheld: Cell, plan: Plan, summary: Table) -> Bool {
  proved require total.place.size == withheld.place.size
  claim result == withholding.reveals(plan, summary, total, withheld)

  if withheld.figure is not none { return false }
  var crossing = copy withheld.place
  for at, label in total.place {
    if withheld.place[at] is :total {
      crossing[at] = label
    } else if label is not :total and label != withheld.place[at] {
      return false
    }
  }

  if crossing == withheld.place and not plan.totals_leave_out_withheld { return true }
  not summary.cell_at.has(crossing)
}
