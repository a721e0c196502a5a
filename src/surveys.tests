test "a survey skips a column with a blank or repeated name" {
  columns = profiles(" Fund ,note,, NOTE,\u{a0},id\n1,2,3,4,5,6", :year_first)
  expect columns.map(column => copy column.name) == ["Fund", "id"]
}

fn profile_of(cells: [Text], order: DateOrder = :year_first) -> Profile {
  profiles("a,b\n" + cells.map(cell => "\"{cell}\",1\n").join(""), order)[0]
}

test "a survey lists up to 20 values, as they were first written" {
  expect profile_of([" Paid ", "", "PAID", "open", " "]).values() == ["Paid", "", "open"]
  twenty = List.filled_by(20, at => "v{at}")
  expect profile_of(twenty + ["V0"]).values() == twenty
  expect profile_of(twenty + ["", "V0"]).values() is none
}

test "a column has amounts or dates if every value can be read, and one isn't blank" {
  expect profile_of(["", "$1,000", "(2.50)"]).has_amounts()
  expect profile_of(["2022-04-03 09:00", ""]).has_dates()
  expect profile_of(["31/3/2022"], :day_first).has_dates()
  expect not profile_of(["31/3/2022"], each(DateOrder.year_first, :month_first)).has_dates()
  for neither in [profile_of([]), profile_of(["", " "]), profile_of(["1", "2022-04-03", "1"])] {
    expect not neither.has_amounts() and not neither.has_dates()
  }
}
