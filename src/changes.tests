import ./published { Layout }

fn changes_for(record_text: Str, year: Text? = none, summed: [Text] = []) -> List<Rule> {
  layout = Layout { columns: "Year", years: if year is none { none } else { "Year" } }
  summary = published.read("{year else "All"}\n1", layout)
  list(surveys.profiles(record_text, :year_first), summary.headings, summed)
}

fn having(column: Str, value: Str) -> Condition { Condition { column, values: [value] } }

fn starting(starts: years.Month, named_by: years.Naming) -> Rule {
  :fiscal_year(YearStyle { starts, named_by })
}

test "changes go by kind, then by column, then by value" {
  expect changes_for("Kind,fee,paid\nLoan,5,2022-01-01\nGrant,,2022-01-01\n,5,2022-01-01") == [
    Rule.leave_out(having("Kind", "Loan")),
    :leave_out(having("Kind", "Grant")),
    :leave_out(having("Kind", "")),
    :leave_out(having("fee", "5")),
    :leave_out(having("fee", "")),
    :keep_only(having("Kind", "Loan")),
    :keep_only(having("Kind", "Grant")),
    :keep_only(having("Kind", "")),
    :sum("fee"),
    :subtract("fee"),
    :once_per("Kind"),
    :once_per("fee"),
    :once_per("paid"),
  ]
}

test "a column of more than 20 values gives no condition" {
  twenty = "id\n" + List.filled_by(20, at => "G{at}\n").join("")
  expect changes_for(twenty).size == 41
  expect changes_for(twenty + "G20") == [Rule.once_per("id")]
}

test "a column that's summed loses its conditions, and nothing else" {
  expect changes_for("Fee,code\n5,1\n6,2\n7,2", summed: [" fee "]) == [
    Rule.leave_out(having("code", "1")),
    :leave_out(having("code", "2")),
    :sum("Fee"),
    :sum("code"),
    :subtract("Fee"),
    :subtract("code"),
    :once_per("Fee"),
    :once_per("code"),
  ]
}

test "a table with years adds each column of dates, and each month" {
  text = "paid,fee\n2022-01-01,5"
  single = changes_for(text, "2022")
  expect single[..4]
    == [Rule.date("paid"), starting(1, :start), starting(2, :start), starting(2, :end)]
  expect single[23..25] == [starting(12, :end), :sum("fee")]
  expect changes_for(text, "2021-22")[1..14]
    == List.filled_by(12, at => starting(at + 1, :start)) + [Rule.sum("fee")]
}

test "a date, fiscal year, sum or once_per replaces its own kind, and nothing else does" {
  replaced: List<Rule> = [:date("a"), starting(4, :start), :sum("a"), :once_per("a")]
  kept: List<Rule> = [:count_records, :subtract("a"), :leave_out(having("a", "1"))]
  for at, change in [Rule.date("b"), starting(5, :end), :sum("b"), :once_per("b")] {
    expect applied(change, replaced + kept) == replaced[..at] + replaced[at + 1..] + kept + [change]
  }

  for change in [Rule.subtract("a"), :leave_out(having("a", "2")), :keep_only(having("a", "2"))] {
    expect applied(change, replaced + kept) == replaced + kept + [change]
  }
}
