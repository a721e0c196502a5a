fn by_year() -> Layout { Layout { rows: ["Program"], columns: "Year", years: "Year" } }

fn refusal(text: Str, layout: Layout) -> Text {
  _ = read(text, layout) catch e { return e.message }
  "it was read"
}

fn figures(text: Str, layout: Layout) -> List<Text> {
  read(text, layout).cells.map(cell => {
    figure = cell.figure else return "withheld"
    "{figure.value / amounts.one} by {figure.step / amounts.one}"
  })
}

test "each cell has a name and a place" {
  summary = read("\u{feff}Program,2022,total\r\n Arts ,1,1\r\n,,\r\nTotal,1,1\r\n", by_year())
  expect summary.cells.map(cell => cell.name)
    == ["Arts / 2022", "Arts / total", "Total / 2022", "Total / total"]
  expect summary.cells[1].place == [:listed(0), :total]
  expect summary.cells[2].place == [:total, :listed(0)]
}

test "a table can have one column of figures, and a label that covers all of it" {
  layout = Layout { rows: ["Program", "Region"], whole_table: Map.of_pairs([("Year", "2022")]) }
  summary = read("Program,Region,Grants\nArts,North,1\nARTS,South,2\n", layout)
  expect summary.cells[1].name == "ARTS / South / 2022"
  expect summary.cells[1].place == [:listed(0), :listed(1), :listed(0)]
}

test "a figure is rounded at its last digit, unless the layout says otherwise" {
  text = "Program,2021,2022,2023,2024,2025\nArts,\"1,200\",1.5,X,,-\n"
  layout = Layout { ..by_year(), unit: :thousands, zero: ["-"] }
  expect figures(text, layout)
    == ["1200000 by 1000", "1500 by 100", "withheld", "withheld", "0 by 0"]
  expect figures(text, Layout { ..layout, rounded_to: 500 })
    == ["1200000 by 500", "1500 by 500", "withheld", "withheld", "0 by 0"]
}

test "a marker can't mean both withheld and zero" {
  layout = Layout { ..by_year(), withheld: ["x", "n/a"], zero: ["-", " N/A"] }
  expect refusal(",2021,2022\nArts,1,n/a\n", layout)
    == `" N/A" is listed under both "withheld" and "zero"`
}

test "a usual marker for a withheld cell can be given to zero, and a number can be a marker" {
  text = ",2021,2022,2023\nArts,,x,0\n"
  expect figures(text, Layout { ..by_year(), zero: [""] }) == ["0 by 0", "withheld", "0 by 1"]
  expect figures(text, Layout { ..by_year(), zero: [""], withheld: ["x", "0"] })
    == ["0 by 0", "withheld", "withheld"]
}

test "a lone digit in brackets is only read as staff say, and other brackets are negative" {
  (number, unit) = (each(0..=12), each(Unit.all))
  (before, after) = each(("", ""), ("$", ""), ("0", ""), ("", "."), ("", ".0"))
  inside = "{before}{number}{after}"
  mark = "({inside})"
  text = ",2021,2022\nArts,1, {mark} \n"
  layout = Layout { ..by_year(), unit, rounded_to: each(none, 1) }
  expect figures(text, Layout { ..layout, withheld: [mark] })[1] == "withheld"
  expect figures(text, Layout { ..layout, zero: [mark] })[1] == "0 by 0"
  if inside.size == 1 and number > 0 {
    expect refusal(text, layout).starts_with("line 2: \"{mark}\" may be a footnote mark")
  } else {
    expect figures(text, layout) == figures(text.replace(mark, "-{inside}"), layout)
  }
}

fn row_label() -> Str { each("Arts", "total", "All", "", " ") }

test "a row's blanks read as the total that they follow, and are otherwise refused" {
  layout = Layout { rows: ["A", "B", "C", "D"], total: ["Total", "All"] }
  labels = [row_label(), row_label(), row_label(), row_label()]
  text = "A,B,C,D,Grants\n{labels.join(",")},375\n"
  meant =
    List.filled_by(4, at => copy (labels[..at + 1].last_where(one => not one.is_blank()) else ""))
  if any at, label in labels { label.is_blank() and meant[at] is "" | "Arts" } {
    expect refusal(text, layout).ends_with("is blank")
    return
  }

  summary = read(text, layout)
  expect summary.row_labels == [meant]
  expect summary.cells == read("A,B,C,D,Grants\n{meant.join(",")},375\n", layout).cells
}

test "only a row's labels can be left blank after a total, even if they're years" {
  expect refusal("Program,,2022\nTotal,1,1\n", by_year()) == "line 2: a label for Year is blank"
  titled = Layout { rows: ["Program"], whole_table: Map.of_pairs([("Year", "")]) }
  expect refusal("Program,Grants\nTotal,1\n", titled) == "line 2: a label for Year is blank"
  expect figures(",2021,2022\nTotal,,1\n", by_year()) == ["withheld", "1 by 1"]
  nested = Layout { rows: ["Program", "Year"], years: "Year" }
  expect refusal(",,Grants\nArts,Total,1\nSport,,1\n", nested)
    == "line 3: a label for Year is blank"
  expect refusal(",,Grants\nTotal,Total,1\nTotal,,1\n", nested)
    == "line 3: there's already a cell for Total / Total"
}

test "a table that can't be understood is refused" {
  expect refusal("", by_year()) == "the file is empty"
  expect refusal("Program\nArts\n", by_year()) == "there's no column of figures"
  expect refusal("Region,2022\n", by_year())
    == `column 1 is headed "Region", but "rows" says "Program"`
  expect refusal(",2022\nArts,x\n", by_year()) == "there's no published figure to compare with"
  expect refusal(",2022\nArts\n", by_year()) == "line 2: the row has 1 cell, but the header has 2"
  expect refusal(",2022\n,1\n", by_year()) == "line 2: a label for Program is blank"
  expect refusal(",2022\nArts,1\narts,2\n", by_year())
    == "line 3: there's already a cell for arts / 2022"
  expect refusal(",2022\nArts,<5\n", by_year())
    == `line 2: "<5" isn't a number, and isn't listed under "withheld" or "zero"`
  expect refusal(",All\nArts,1\n", by_year())
    == `line 2: "All" isn't a year, and isn't listed under "total"`
  expect refusal(",2021,2022-23\nArts,1,2\n", by_year())
    == `line 2: "2022-23" isn't written like the years before it`
  expect refusal(",2022\nArts,12\n", Layout { ..by_year(), rounded_to: 5 })
    == `line 2: "12" isn't a multiple of "rounded_to"`
}

test "a layout that doesn't suit the table is refused" {
  expect refusal(",a,b\nArts,1,2\n", Layout { rows: ["Program"] })
    == `there are several columns of figures, so "columns" has to give their heading`
  expect refusal(",a\nArts,1\n", Layout { rows: ["Program"], columns: "program" })
    == `the heading "program" is given twice`
  expect refusal(",a\nArts,1\n", Layout { rows: ["Program"], years: "Year" })
    == `"years" is "Year", which isn't one of the table's headings`
}
