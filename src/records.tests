fn read_column(text: Str, kind: Kind, order: DateOrder = :year_first) -> Records {
  read(text, Set.of([Need { column: "a", kind }]), order)
}

fn refusal(text: Str, kind: Kind) -> Text {
  _ = read_column(text, kind) catch e { return e.message }
  "it was read"
}

test "labels ignore case, and ids don't" {
  text = " A ,other\nArts,1\n ARTS,2\n,3\n,\n"
  expect read_column(text, :label).coded(Need { column: "a", kind: :label }).codes == [0, 0, 1]
  expect read_column(text, :id).coded(Need { column: "a", kind: :id }).codes == [0, 1, 2]
}

test "the four forms of i are one letter in labels, and four in ids" {
  text = "a\ni\nI\nİ\nı\n"
  expect read_column(text, :label).coded(Need { column: "a", kind: :label }).codes == [0, 0, 0, 0]
  expect read_column(text, :id).coded(Need { column: "a", kind: :id }).codes == [0, 1, 2, 3]
}

test "a blank amount is none, and a column that isn't needed can hold anything" {
  all = read_column("a,b\n\"$1,000.50\",?\n,?\n", :amount)
  expect all.size == 2
  expect all.amounts("a") == [1_000_500_000, none]
}

test "records that can't be read are refused, with the place" {
  expect refusal("", :id) == "the file is empty"
  expect refusal("b,c\n", :id) == `there's no column "a". The columns are: b, c`
  expect refusal("a,A\n", :id) == `more than one column is named "a"`
  expect refusal("a,b\n1,000,x\n", :amount) == "line 2: the row has 3 cells, but the header has 2"
  expect read_column("a\n\"1\n2\n", :id) fails Problem { .. }
  expect refusal("a\n1\nTBC\n", :amount)
    == `line 3, column a: "TBC" isn't an amount such as 1,234.50, with 6 decimals at most`
  expect refusal("a\n03/04/2022\n", :date)
    == `line 2, column a: "03/04/2022" isn't a date such as 2022-03-31, and "dates" gives no order`
}
