// Which rows the records need, but the table doesn't have.
part of tally

// Returns the row labels of each counted record that lacks a row.
pub fn missing_rows(plan: Plan, all: Records, summary: Table) -> Set<List<Label>> {
  claim every row: List<Label> {
    result.has(row) == any record in 0..all.size {
      counting.is_counted(plan, all, record)
        and counting.lacks_row(summary, counting.place_of(plan, all, summary, record))
        and counting.place_of(plan, all, summary, record).first_items(summary.row_heading_count)
          == row
    }
  }

  rows_lacking(places_of(counted_records(plan, all), plan, all, summary), summary)
}

fn rows_lacking(places: Set<Place>, summary: Table) -> Set<List<Label>> {
  claim every row: List<Label> {
    result.has(row) == any place in places {
      counting.lacks_row(summary, place) and place.first_items(summary.row_heading_count) == row
    }
  }

  var rows = Set<List<Label>>()
  strays =
    places.keys().filter(place => not place.has(:unlisted) and not summary.cell_at.has(place))
  if strays.is_empty() { return rows }
  shapes = shapes_of(summary)
  has_parts = cells_with_parts(shapes, summary)
  for at, place in strays {
    invariant every row: List<Label> {
      rows.has(row) == any done in strays[..at] {
        counting.lacks_row(summary, done) and done.first_items(summary.row_heading_count) == row
      }
    }

    if covering_cells(place, shapes, summary).all(cell => has_parts[cell]) {
      rows.add(place.first_items(summary.row_heading_count))
    }
  }

  rows
}

// Returns the place of each record that's picked.
fn places_of(picked: [Bool], plan: Plan, all: Records, summary: Table) -> Set<Place> {
  proved require picked.size == all.size
  claim every place: Place {
    result.has(place) == any record in 0..all.size {
      picked[record] and counting.place_of(plan, all, summary, record) == place
    }
  }

  labels = labels_by_heading(plan, all, summary)
  var places = Set<Place>()
  for record, is_picked in picked {
    invariant every known: Place {
      places.has(known) == any done in 0..record {
        picked[done] and counting.place_of(plan, all, summary, done) == known
      }
    }

    if not is_picked { continue }
    own = labels.map(column => column[record])
    prove own == counting.labels_of(plan, all, summary, record)
    places.add(regrouped(own, plan, summary))
  }

  places
}

// Returns whether each cell has another under it.
fn cells_with_parts(shapes: [Shape], summary: Table) -> List<Bool> {
  proved require has_every_shape(shapes, summary)
  claim result.size == summary.cells.size
  claim every at, cell in summary.cells { result[at] == counting.has_parts(summary, cell) }

  var has_parts = List.filled(summary.cells.size, false)
  for at, part in summary.cells {
    invariant every whole, cell in summary.cells {
      has_parts[whole] == any done in summary.cells[..at] {
        done.place != cell.place and counting.covers(cell, done.place)
      }
    }

    mark_others(edit has_parts, covering_cells(part.place, shapes, summary), at)
  }

  has_parts
}

fn mark_others(edit marks: List<Bool>, cells: [Size], own: Size) {
  claim marks.size == old marks.size
  claim every cell, mark in marks {
    mark == ((old marks)[cell] or (cells.has(cell) and cell != own))
  }

  for cell in cells {
    if cell != own { marks[cell] = true }
  }
}
