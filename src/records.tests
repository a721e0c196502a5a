fn read_column(text: Str, kind: Kind, order: DateOrder = :year_first) -> Records {
  read(text, Set.of([Need { column: "a", kind }]), order)
}

fn refusal(text: Str, kind: Kind) -> Text {
  _ = read_column(text, kind) catch e { return e.message }
  "it was read"
}

test "labels ignore case, and ids don't" {
  text = " A ,other\nArts,1\n ARTS,2\n,3\n,\n"
  expect read_column(text, :label).coded(Need { column: "a", kind: :label }).codes == [0, 0, 1]
  expect read_column(text, :id).coded(Need { column: "a", kind: :id }).codes == [0, 1, 2]
}

test "the four forms of i are one letter in labels, and four in ids" {
  text = "a\ni\nI\nİ\nı\n"
  expect read_column(text, :label).coded(Need { column: "a", kind: :label }).codes == [0, 0, 0, 0]
  expect read_column(text, :id).coded(Need { column: "a", kind: :id }).codes == [0, 1, 2, 3]
}

test "a blank amount is none, and a column that isn't needed can hold anything" {
  all = read_column("a,b\n\"$1,000.50\",?\n,?\n", :amount)
  expect all.size == 2
  expect all.amounts("a") == [1_000_500_000, none]
}

test "records that can't be read are refused, with the place" {
  expect refusal("", :id) == "the file is empty"
  expect refusal("b,c\n", :id) == `there's no column "a". The columns are: b, c`
  expect refusal("a,A\n", :id) == `more than one column is named "a"`
  expect refusal("a,b\n1,000,x\n", :amount) == "line 2: the row has 3 cells, but the header has 2"
  expect read_column("a\n\"1\n2\n", :id) fails Problem { .. }
  expect refusal("a\n1\nTBC\n", :amount)
    == `line 3, column a: "TBC" isn't an amount such as 1,234.50, with 6 decimals at most`
  expect refusal("a\n03/04/2022\n", :date)
    == `line 2, column a: "03/04/2022" isn't a date such as 2022-03-31, and "dates" gives no order`
}

test "a survey skips a column with a blank or repeated name" {
  columns = survey(" Fund ,note,, NOTE,\u{a0},id\n1,2,3,4,5,6", :year_first)
  expect columns.map(column => copy column.name) == ["Fund", "id"]
}

fn profile_of(cells: [Text], order: DateOrder = :year_first) -> Profile {
  survey("a,b\n" + cells.map(cell => "\"{cell}\",1\n").join(""), order)[0]
}

test "a survey lists up to 20 values, as they were first written" {
  expect profile_of([" Paid ", "", "PAID", "open", " "]).values() == ["Paid", "", "open"]
  twenty = List.filled_by(20, at => "v{at}")
  expect profile_of(twenty + ["V0"]).values() == twenty
  expect profile_of(twenty + ["", "V0"]).values() is none
}

test "a column has amounts or dates if every value can be read, and one isn't blank" {
  expect profile_of(["", "$1,000", "(2.50)"]).has_amounts()
  expect profile_of(["2022-04-03 09:00", ""]).has_dates()
  expect profile_of(["31/3/2022"], :day_first).has_dates()
  expect not profile_of(["31/3/2022"], each(DateOrder.year_first, :month_first)).has_dates()
  for neither in [profile_of([]), profile_of(["", " "]), profile_of(["1", "2022-04-03", "1"])] {
    expect not neither.has_amounts() and not neither.has_dates()
  }
}

test "an excerpt has each value as it was, quoted only where that's needed" {
  text = "\u{feff} a ,\"b\"\r\n\"one\", =1 \r\n\r\n , \r\nskipped,\r\n\"x\r\ny\",\"\"\"q\"\", r\"\r\n,last"
  expect excerpt(text, [0, 2, 3]) == " a ,b\none, =1 \n\"x\r\ny\",\"\"\"q\"\", r\"\n,last\n"
  expect excerpt(text, []) == " a ,b\n"
}

test "an excerpt counts records as reading does, whatever they hold" (rows: List<(Text, Text)>) {
  quoted = rows.map(((a, b)) => "\"{a.replace("\"", "\"\"")}\",\"{b.replace("\"", "\"\"")}\"\r\n")
  text = "a,b\r\n" + quoted.join("")
  ids = read_column(text, :id).coded(Need { column: "a", kind: :id })
  filled = rows.filter(((a, b)) => not a.is_blank() or not b.is_blank())
  expect ids.codes.size == filled.size
  for at, (a, b) in filled {
    expect csv.rows(excerpt(text, [at]), ',') == [["a", "b"], [a, b]]
    expect ids.spelling(at) == unicode.trim(a)
  }
}
