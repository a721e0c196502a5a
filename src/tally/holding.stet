// Which cells hold some of the records, whether they're published or withheld.
part of tally

// Returns whether each of the table's cells holds one of the records that are picked.
pub fn cells_holding(picked: [Bool], plan: Plan, all: Records, summary: Table) -> List<Bool> {
  require picked.size == all.size

  claim result.size == summary.cells.size
  claim every at, cell in summary.cells {
    result[at] == any record in 0..all.size {
      picked[record] and withholding.holds_record(plan, all, summary, cell, record)
    }
  }

  counted = counted_records(plan, all)
  both = List.filled_by(all.size, record => picked[record] and counted[record])
  prove every cell in summary.cells {
    every record in 0..all.size {
      withholding.holds_record(plan, all, summary, cell, record)
        == (counted[record]
          and withholding.holds_place(
            plan,
            summary,
            cell,
            counting.place_of(plan, all, summary, record),
          ))
    }
  } by {
    unfold withholding.holds_record(plan, all, summary, cell, record)
  }

  cells_holding_places(places_of(both, plan, all, summary).keys(), plan, summary)
}

fn cells_holding_places(places: [Place], plan: Plan, summary: Table) -> List<Bool> {
  claim result.size == summary.cells.size
  claim every at, cell in summary.cells {
    result[at] == any place in places { withholding.holds_place(plan, summary, cell, place) }
  }

  shapes = shapes_of(summary)
  var holding = List.filled(summary.cells.size, false)
  for done, place in places {
    invariant every at, cell in summary.cells {
      holding[at]
        == any earlier in places[..done] { withholding.holds_place(plan, summary, cell, earlier) }
    }

    if is_left_out(place, plan) { continue }
    covering = covering_cells(place, shapes, summary)
    spec before = holding
    for seen, at in covering {
      invariant every other, cell in summary.cells {
        holding[other]
          == (before[other]
            or (covering[..seen].has(other)
              and withholding.holds_place(plan, summary, cell, place)))
      }

      if summary.cells[at].figure is none or not is_kept_from(at, place, covering, plan, summary) {
        holding[at] = true
      }
    }
  }

  holding
}
