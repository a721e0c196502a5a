// Reads the columns that are needed from the records' file.
part of records

fn Column.push(edit self, cell: Str, order: DateOrder) {
  claim if succeeds { @size() == (old self).size() + 1 }

  match edit self {
    :labels(coded) => coded.push(names.key(cell), cell)
    :ids(coded) => coded.push(cell, cell)
    :amounts(values) => values.push(amounts.read_cell(cell))
    :dates(values) => values.push(dates.read_cell(cell, order))
  }
}

fn find_column(header: [Text], name: Str) -> Size {
  if header.count(title => is_same_name(title, name)) > 1 {
    fail Problem("more than one column is named \"{name}\"")
  }

  header.find_where(title => is_same_name(title, name))
    else fail Problem("there's no column \"{name}\". The columns are: {header.join(", ")}")
}

data Source { need: Need, position: Size, column: Column }

pub fn read(text: Str, needs: Set<Need>, order: DateOrder) -> Records {
  var reader = csv.reader(text, ',')
  header = read_header(edit reader)
  var sources = needs.map(need => Source {
    need,
    position: find_column(header, need.column),
    column: Column(need.kind),
  })

  var size = 0
  while next_row(edit reader) {
    invariant every source in sources { source.column.size() == size }

    check_width(reader.row, header) catch e { fail e.within("line {reader.line}") }
    for edit source in sources {
      source.column.push(unicode.trim(reader.row[source.position]), order) catch e {
        fail e.within("line {reader.line}, column {source.need.column}")
      }
    }

    size += 1
  }

  var columns = Map<Need, Column>()
  for source in take sources { columns[source.need] = source.column }
  Records { size, columns }
}
