// Which cells each record counts toward.
part of tally

// The cells that each record counts toward. Records with the same labels share a list of them.
type Placement { cell_lists: List<List<Size>>, list_for: List<Size> }
  claim every cells in @cell_lists { cells.all_distinct(cell => cell) }
  claim every list in @list_for { list < @cell_lists.size }

fn Placement.cells(self, record: Size) -> [Size] { @cell_lists[@list_for[record]] }

spec fn Placement.puts(self, record: Int, cell: Int) -> Bool {
  0 <= record < @list_for.size and @cell_lists[@list_for[record]].has(cell)
}

// Those of the first `count` records that are in the cell.
spec fn Placement.records_in(self, cell: Int, count: Int) -> [Int] {
  range_list(0, count).filter(record => @puts(record, cell))
}

fn place_records(plan: Plan, all: Records, summary: Table) -> Placement {
  claim result.list_for.size == all.size
  claim every record in 0..all.size {
    every at, cell in summary.cells {
      result.puts(record, at) == counting.is_in(plan, all, summary, cell, record)
    }
  }

  labels = labels_by_heading(plan, all, summary)
  shapes = shapes_of(summary)

  // The first list is for the records that don't count.
  var cell_lists: List<List<Size>> = [[]], list_for = List<Size>()
  var list_at = Map<Place, Size>(), own = Place()
  for record, counts in counted_records(plan, all) {
    invariant list_for.size == record and cell_lists.size >= 1 and cell_lists[0].is_empty()
    invariant every known, list in list_at {
      list < cell_lists.size
        and are_taking(cell_lists[list], counting.regrouped(plan, summary, known), plan, summary)
    }

    // This is the claim, for the records so far.
    invariant every done, list in list_for {
      list < cell_lists.size and are_counting(cell_lists[list], done, plan, all, summary)
    }

    if not counts {
      proof counting_is_taking(cell_lists[0], record, plan, all, summary)
      list_for.push(0)
      continue
    }

    own.clear()
    for column in labels { own.push(column[record]) }
    prove own == counting.labels_of(plan, all, summary, record)
    list = list_at.get_or_insert(own, cell_lists.size)
    if list == cell_lists.size {
      cell_lists.push(taking_cells(regrouped(own, plan, summary), shapes, plan, summary))
    }

    proof counting_is_taking(cell_lists[list], record, plan, all, summary)
    list_for.push(list)
  }

  Placement { cell_lists, list_for }
}

// Whether `cells` has the position of just those cells that the record is in.
spec fn are_counting(cells: [Size], record: Int, plan: Plan, all: Records, summary: Table) -> Bool {
  every at, cell in summary.cells {
    cells.has(at) == counting.is_in(plan, all, summary, cell, record)
  }
}

proof fn counting_is_taking(cells: [Size], record: Int, plan: Plan, all: Records, summary: Table) {
  require if counting.is_counted(plan, all, record) {
    are_taking(cells, counting.place_of(plan, all, summary, record), plan, summary)
  } else {
    cells.is_empty()
  }

  claim are_counting(cells, record, plan, all, summary)
}

// Returns where records with these labels are counted, once `others_under` has gone by the group.
fn regrouped(own: Place, plan: Plan, summary: Table) -> Place {
  claim result == counting.regrouped(plan, summary, own)

  var place = copy own
  for at in 0..own.size {
    invariant place == counting.regrouped(plan, summary, own[..at]) + own[at..]

    :by_column(by) = plan.groupings[at] else continue
    others = by.others else continue
    if summary.row_starts.has(place[..at + 1]) { continue }
    place[at] = others.label
    if not summary.row_starts.has(place[..at + 1]) { place[at] = own[at] }
  }

  place
}

// A shape says which of a cell's labels are totals. A table has few shapes, and at most one cell of
// each can cover a place.
type Shape = List<Bool>

spec fn totals_in(cell: Cell) -> [Bool] { cell.place.map(label => label is :total) }

fn shape_of(cell: Cell) -> Shape {
  claim result == totals_in(cell)

  cell.place.map(label => label is :total)
}

spec fn widening(place: [Label], shape: [Bool]) -> [Label] {
  range_list(0, place.size).map(at => if shape.get(at) == true { Label.total } else { place[at] })
}

// The place, with a total wherever the shape has one.
fn widened(place: Place, shape: Shape) -> Place {
  claim result == widening(place, shape)

  List.filled_by(place.size, at => if shape[at] { Label.total } else { place[at] })
}

spec fn has_shape(cell: Cell, shape: [Bool]) -> Bool {
  shape.size == cell.place.size and every at, label in cell.place { shape[at] == (label is :total) }
}

spec fn has_every_shape(shapes: [Shape], summary: Table) -> Bool {
  every cell in summary.cells {
    any shape in shapes { has_shape(cell, shape) }
  }
}

fn shapes_of(summary: Table) -> List<Shape> {
  claim has_every_shape(result, summary)

  var shapes = Set<Shape>()
  for at, cell in summary.cells {
    invariant every done in summary.cells[..at] {
      any shape in shapes { has_shape(done, shape) }
    }

    shapes.add(shape_of(cell))
  }

  shapes.keys()
}

// Whether `cells` has the position of each cell that takes records with this place, once.
spec fn are_taking(cells: [Size], place: [Label], plan: Plan, summary: Table) -> Bool {
  cells.all_distinct(cell => cell)
    and (every cell in cells { cell < summary.cells.size })
    and every at, cell in summary.cells {
      cells.has(at) == counting.takes(plan, summary, cell, place)
    }
}

fn taking_cells(place: Place, shapes: [Shape], plan: Plan, summary: Table) -> List<Size> {
  proved require has_every_shape(shapes, summary)
  claim are_taking(result, place, plan, summary)

  if is_left_out(place, plan) { return [] }
  covering = covering_cells(place, shapes, summary)
  var cells = List<Size>()
  for done, at in covering {
    invariant every cell: Size {
      cells.has(cell)
        == (covering[..done].has(cell)
          and counting.takes(plan, summary, summary.cells[cell], place))
    }

    is_published = summary.cells[at].figure is not none
    if is_published and not is_kept_from(at, place, covering, plan, summary) {
      cells.push_unique(at)
    }
  }

  cells
}

fn is_left_out(place: Place, plan: Plan) -> Bool {
  claim result == counting.is_left_out(plan, place)

  for at, label in place {
    if label is :unlisted and not plan.totals_include_unlisted[at] { return true }
  }

  false
}

fn is_kept_from(total: Size, place: Place, covering: [Size], plan: Plan, summary: Table) -> Bool {
  proved require total < summary.cells.size and are_covering(covering, place, summary)
  claim result == counting.is_kept_from(plan, summary, summary.cells[total], place)

  plan.totals_leave_out_withheld and covering.any(withheld => {
    is_within(withheld, total, summary) and withholds(withheld, place, covering, summary)
  })
}

fn withholds(withheld: Size, place: Place, covering: [Size], summary: Table) -> Bool {
  proved require are_covering(covering, place, summary) and covering.has(withheld)
  claim result == counting.withholds(summary, summary.cells[withheld], place)

  covering.all(part => summary.cells[part].figure is none or not is_within(part, withheld, summary))
}

fn is_within(part: Size, whole: Size, summary: Table) -> Bool {
  claim result == counting.covers(summary.cells[whole], summary.cells[part].place)

  inner = summary.cells[part].place
  for at, label in summary.cells[whole].place {
    if label is not :total and label != inner[at] { return false }
  }

  true
}

// Whether `cells` has the position of each cell that covers the place, once, withheld or not.
spec fn are_covering(cells: [Size], place: [Label], summary: Table) -> Bool {
  cells.all_distinct(cell => cell)
    and (every cell in cells { cell < summary.cells.size })
    and every at, cell in summary.cells { cells.has(at) == counting.covers(cell, place) }
}

fn covering_cells(place: Place, shapes: [Shape], summary: Table) -> List<Size> {
  proved require has_every_shape(shapes, summary)
  claim are_covering(result, place, summary)

  var cells = List<Size>()
  for at, shape in shapes {
    invariant every cell in cells {
      cell < summary.cells.size and counting.covers(summary.cells[cell], place)
    }

    invariant every position, cell in summary.cells {
      every done in shapes[..at] {
        if has_shape(cell, done) and counting.covers(cell, place) { cells.has(position) }
      }
    }

    if cell_over(place, shape, summary) is some(cell) { cells.push_unique(cell) }
  }

  cells
}

// Returns the cell of this shape that covers the place, if the table has one.
fn cell_over(place: Place, shape: Shape, summary: Table) -> Size? {
  claim if result is some(at) {
    at < summary.cells.size and counting.covers(summary.cells[at], place)
  }

  claim every at, cell in summary.cells {
    if has_shape(cell, shape) and counting.covers(cell, place) { result == at }
  }

  summary.cell_at.get(widened(place, shape))
}

fn labels_by_heading(plan: Plan, all: Records, summary: Table) -> List<List<Label>> {
  claim result.size == summary.headings.size <= plan.groupings.size
  claim every at, column in result {
    every record, label in column {
      label == counting.label_of(summary.headings[at], plan.groupings[at], all, record)
    }
  }

  List.filled_by(summary.headings.size, at => {
    labels_under(summary.headings[at], plan.groupings[at], all)
  })
}

// Returns each record's label under one heading.
fn labels_under(heading: Heading, grouping: Grouping, all: Records) -> List<Label> {
  claim every record, label in result { label == counting.label_of(heading, grouping, all, record) }

  match grouping {
    :by_year(by) => year_labels(heading, by, all.dates(by.date))
    :by_column(by) =>
      column_labels(heading, by, all.coded(Need { column: by.column, kind: :label }))
  }
}

fn year_labels(heading: Heading, by: ByYear, dates: [Date?]) -> List<Label> {
  claim result.size == dates.size
  claim every record, label in result { label == counting.year_label(heading, by, dates[record]) }

  var label_of = Map<Int, Label>()
  dates.map(date => {
    invariant every known, label in label_of {
      label == counting.listed_as(heading, signed_decimal(known))
    }

    year = by.style.year_of(date else return Label.unlisted)
    label_of.get_or_insert_by(year, () => heading.label("{year}"))
  })
}

fn column_labels(heading: Heading, by: ByColumn, coded: Coded) -> List<Label> {
  claim every record, label in result {
    label == counting.column_label(heading, by, coded.key(record))
  }

  others = by.others?.label else :unlisted
  label_of = coded.code_of.map((key, _) => own_label(heading, by, key) else others)
  coded.codes.map(code => label_of[code])
}

// Returns none if the value is neither relabeled nor listed, which leaves it to `others_under`.
fn own_label(heading: Heading, by: ByColumn, key: Str) -> Label? {
  if by.relabeled.get(key) is some(label) { return label }
  Label.listed(try heading.labels.get(key))
}
