// Counts the records into the table's cells, as a plan says.
import ./amounts { Amount }
import ./published { Heading, Label, Place, Table }
import ./records { Need, Records }
import ./plans { ByColumn, ByYear, Grouping, Plan }

// Returns the exact total for each of the table's cells. Nothing is counted into a withheld cell.
pub fn totals(plan: Plan, all: Records, summary: Table) -> List<Amount> {
  var sums = List.filled(summary.cells.size, Amount(0))
  match plan.measure {
    :sum(column) => {
      values = all.amounts(column)
      each_in_cells(plan, all, summary, (record, cell) => sums[cell] += (values[record] else 0))
    }
  }

  sums
}

// Returns the positions of the records that the plan counts.
fn counted_records(plan: Plan, all: Records) -> List<Size> {
  var counted = List.filled_by(all.size, record => Size(record))
  for filter in plan.filters {
    is_met = filter.condition.met_by(all)
    counted.retain(record => is_met[record] == filter.keeps)
  }

  counted
}

// Calls `add` with each record that counts, once for each published cell that it counts toward.
fn each_in_cells(plan: Plan, all: Records, summary: Table, add: fn(Size, Size)) {
  labels = List.filled_by(summary.headings.size, at => {
    labels_under(summary.headings[at], plan.groupings[at], all)
  })

  shapes = Set.of(summary.cells.map(cell => cell.place.map(label => label is :total)))
  var cells_for = Map<Place, List<Size>>(), place = Place()
  for record in counted_records(plan, all) {
    place.clear()
    for column in labels { place.push(column[record]) }
    cells = cells_for.get_or_insert_by(place, () => covering_cells(place, shapes, summary))
    for cell in cells { add(record, cell) }
  }
}

// A shape says which of a cell's labels are totals. A table has few shapes, and at most one cell of
// each can cover a place.
fn covering_cells(place: Place, shapes: Set<List<Bool>>, summary: Table) -> List<Size> {
  if place.has(:unlisted) { return [] }
  shapes.filter_map(is_total => {
    wider: Place =
      List.filled_by(place.size, at => if is_total[at] { Label.total } else { place[at] })
    cell = try summary.cell_at.get(wider)
    if summary.cells[cell].figure is none { none } else { cell }
  })
}

// Returns each record's label under one heading.
fn labels_under(heading: Heading, grouping: Grouping, all: Records) -> List<Label> {
  match grouping {
    :by_year(by) => year_labels(heading, by, all)
    :by_column(by) => column_labels(heading, by, all)
  }
}

fn year_labels(heading: Heading, by: ByYear, all: Records) -> List<Label> {
  var label_of = Map<Int, Label>()
  all.dates(by.date).map(date => {
    year = by.style.year_of(date else return Label.unlisted)
    label_of.get_or_insert_by(year, () => heading.label("{year}"))
  })
}

fn column_labels(heading: Heading, by: ByColumn, all: Records) -> List<Label> {
  coded = all.coded(Need { column: by.column, kind: :label })
  label_of = coded.code_of.map((key, _) => heading.label(key))
  coded.codes.map(code => label_of[code])
}
