import json
import ./amounts
import ./problem { Problem }
import ./published { Layout }
import ./records
import ./plans { Rule }

const grants = """
  id,program,fund,awarded,paid,amount,refund,status
  A,Arts,Sport,2021-12-31,2022-04-01,1,,open
  A,Arts,Sport,2021-12-31,2022-03-31,2,1,open
  B,ARTS,Arts,2022-01-01,,4,,Canceled
  C,Sport,Arts,2022-04-01,2023-01-01,8,2,open
  D,Parks,Arts,2022-06-01,2022-06-01,16,,open
  ,Sport,Arts,2022-06-01,2022-06-01,,,open
  """

const grid = "Program,2021,2022,Total\nArts,0,0,0\nSport,0,0,0\nTotal,0,0,0"

const by_year = Layout { rows: ["Program"], columns: "Year", years: "Year" }

// Returns the table's totals, with a slash between its rows, or else why the rules are refused.
fn counted(rule_list: Str, table_text: Str = grid, layout: Layout = by_year) -> Text {
  summary = published.read(table_text, layout)
  plan = Plan(json.decode<List<Rule>>("[{rule_list}]"), summary.headings) catch Problem(e) {
    return e.message
  }

  all = records.read(grants, Set.of(plan.needs()), :year_first)
  sums = totals(plan, all, summary).map(total => "{total / amounts.one}")
  sums.chunks(summary.header.size - layout.rows.size).map(row => row.join(" ")).join(" / ")
}

const awards = `{"sum": "amount"}, {"date": "awarded"}`

test "records are summed into their cells and totals" {
  expect counted(awards) == "3 4 7 / 0 8 8 / 3 12 15"
  expect counted(`{"sum": "amount"}, {"date": "paid"}`) == "0 3 3 / 0 0 0 / 0 3 3"
  expect counted(awards + `, {"group": {"heading": "program", "by": "fund"}}`)
    == "0 28 28 / 3 0 3 / 3 28 31"
}

test "a fiscal year is named by its start or its end, unless its label has both" {
  by_start = awards + `, {"fiscal_year": {"starts": 4, "named_by": "start"}}`
  by_end = by_start.replace(`"start"`, `"end"`)
  expect counted(by_start) == "7 0 7 / 0 8 8 / 7 8 15"
  expect counted(by_end) == "0 7 7 / 0 0 0 / 0 7 7"
  expect counted(each(by_start, by_end), "Program,2021-22,2022-23\nArts,0,0\nSport,0,0")
    == "7 0 / 0 8"
}

test "records are left out, or kept, by a label, an amount or a date" {
  expect counted(awards + `, {"leave_out": {"column": "status", "is": ["canceled", "void"]}}`)
    == "3 0 3 / 0 8 8 / 3 8 11"
  expect counted(awards + `, {"keep_only": {"column": "fund", "is": ["arts"]}}`)
    == "0 4 4 / 0 8 8 / 0 12 12"
  expect counted(awards + `, {"leave_out": {"column": "amount", "below": 2}}`)
    == "2 4 6 / 0 8 8 / 2 12 14"
  expect counted(awards + `, {"leave_out": {"column": "paid", "after": "2022-03-31"}}`)
    == "2 4 6 / 0 0 0 / 2 4 6"
}

test "every rule of a kind applies, and so does every value that it names" {
  live = `, {"leave_out": {"column": "status", "is": ["void", "canceled"]}}`
  large = `, {"leave_out": {"column": "amount", "below": 2}}`
  expect counted(awards + live + large) == "2 0 2 / 0 8 8 / 2 8 10"
  expect counted(awards + `, {"subtract": "refund"}, {"subtract": "amount"}`)
    == "-1 0 -1 / 0 -2 -2 / -1 -2 -3"
  merged = `, {"relabel": {"heading": "Program", "from": ["Sport", "Parks"], "to": "Arts"}}`
  expect counted(awards + merged) == "3 28 31 / 0 0 0 / 3 28 31"
}

test "a blank isn't below an amount, but can be named" {
  expect counted(awards + `, {"keep_only": {"column": "refund", "below": 2}}`)
    == "2 0 2 / 0 0 0 / 2 0 2"
  expect counted(awards + `, {"keep_only": {"column": "paid", "is": [""]}}`)
    == "0 4 4 / 0 0 0 / 0 4 4"
}

test "a condition has exactly one test" {
  tests = each("", `, "is": []`, `, "is": ["a"], "below": 1`)
  expect counted(`{"leave_out": {"column": "id"` + tests + "}}") fails json.Error { .. }
}

test "amounts can be net, and records can be counted" {
  expect counted(awards + `, {"subtract": "refund"}`) == "2 4 6 / 0 6 6 / 2 10 12"
  expect counted(`"count_records", {"date": "awarded"}`) == "2 1 3 / 0 2 2 / 2 3 5"
}

test "a distinct value counts once in each cell, even in a total, and a blank doesn't count" {
  expect counted(`{"count_distinct": "id"}, {"date": "awarded"}`) == "1 1 2 / 0 1 1 / 1 2 3"
  expect counted(`{"count_distinct": "fund"}, {"date": "awarded"}`) == "1 1 2 / 0 1 1 / 1 1 2"
}

test "of the records that are left, each id's earliest is used, or else its first" {
  once = `, {"once_per": "id"}`
  by_payment = `{"sum": "amount"}, {"date": "paid"}`
  expect counted(awards + once) == "1 4 5 / 0 8 8 / 1 12 13"
  expect counted(by_payment + once) == "0 2 2 / 0 0 0 / 0 2 2"
  expect counted(awards + once + `, {"leave_out": {"column": "amount", "below": 2}}`)
    == "2 4 6 / 0 8 8 / 2 12 14"
}

fn relabel(value: Str, label: Str) -> Text {
  `, {"relabel": {"heading": "Program", "from": ["` + value + `"], "to": "` + label + `"}}`
}

test "a label can be counted as another" {
  expect counted(awards + relabel("parks", "Sport")) == "3 4 7 / 0 24 24 / 3 28 31"
  expect counted(awards + relabel("Arts", "Sport") + relabel("Sport", "Arts"))
    == "0 8 8 / 3 4 7 / 3 12 15"
  expect counted(awards + `, {"others_under": {"heading": "Program", "label": "arts"}}`)
    == "3 20 23 / 0 8 8 / 3 28 31"
  expect counted(awards + relabel("Parks", "Total")) == `the table has no "Total" under Program`
  expect counted(awards + relabel("Parks", "Arts") + relabel("PARKS", "Sport"))
    == `"PARKS" is relabeled in two ways`
}

test "totals can include what the table doesn't list, or leave out what it withholds" {
  expect counted(awards + `, {"totals_include_unlisted": "Program"}`) == "3 4 7 / 0 8 8 / 3 28 31"
  expect counted(`{"sum": "amount"}, {"date": "paid"}, {"totals_include_unlisted": "Year"}`)
    == "0 3 7 / 0 0 8 / 0 3 15"
  expect counted(awards + `, "totals_leave_out_withheld"`, "Program,2021,2022,Total\nArts,x,0,0")
    == "0 4 4"
}

// The table has a total for each program and each year, but no cell for a program in one year.
test "a withheld subtotal is only left out of the totals over it" {
  text = "Program,Year,Grants\n"
    + "Arts,Total,0\nSport,Total,0\nTotal,2021,x\nTotal,2022,0\nTotal,Total,0"
  layout = Layout { rows: ["Program", "Year"], years: "Year" }
  expect counted(awards + `, "totals_leave_out_withheld"`, text, layout) == "7 / 8 / 0 / 12 / 12"
}

test "nothing is counted into a withheld cell, but its totals cover it" {
  expect counted(awards, "Program,2021,2022,Total\nArts,x,0,0") == "0 4 7"
}

// Two questions can overlap, so that a combination has the same rule twice.
test "saying a rule again is refused, or else changes nothing" {
  rule = each(
    `{"sum": "amount"}`,
    `{"subtract": "refund"}`,
    `{"date": "awarded"}`,
    `{"fiscal_year": {"starts": 4, "named_by": "end"}}`,
    `{"leave_out": {"column": "status", "is": ["canceled"]}}`,
    `{"keep_only": {"column": "amount", "below": 9}}`,
    `{"once_per": "id"}`,
    `{"group": {"heading": "Program", "by": "fund"}}`,
    `{"relabel": {"heading": "Program", "from": ["Arts"], "to": "Sport"}}`,
    `{"others_under": {"heading": "Program", "label": "Arts"}}`,
    `{"totals_include_unlisted": "Program"}`,
    `"totals_leave_out_withheld"`,
  )

  rules = if awards.contains(rule) { copy awards } else { "{awards}, {rule}" }
  (once, twice) = (counted(rules), counted("{rules}, {rule}"))
  expect once.contains(" / ")
  expect twice == once or twice.starts_with("there's more than one") or twice.ends_with("twice")
}

test "rules that don't add up to one way of counting are refused" {
  expect counted(`{"date": "paid"}`) == `there's no "sum", "count_records" or "count_distinct" rule`
  expect counted(`"count_records", {"subtract": "refund"}`) == `"subtract" needs a "sum"`
  expect counted(`{"sum": "amount"}`) == `there's no "date" rule to give the years`
  expect counted(awards + `, {"date": "paid"}`) == `there's more than one "date" rule`
  expect counted(awards + `, {"group": {"heading": "Fund", "by": "fund"}}`)
    == `the table has no heading "Fund"`
  expect counted(awards + `, {"group": {"heading": "Year", "by": "fund"}}`)
    == `"Year" holds years, which come from the "date" rule`
}

test "a cell's records are those that count in it, even with a blank amount or id" {
  summary = published.read(grid, by_year)
  plan = Plan(json.decode<List<Rule>>("[{awards}, \{\"once_per\": \"id\"}]"), summary.headings)
  all = records.read(grants, Set.of(plan.needs()), :year_first)
  expect List.filled_by(9, cell => records_in(plan, all, summary, cell))
    == [[0], [2], [0, 2], [], [3, 5], [3, 5], [0], [2, 3, 5], [0, 2, 3, 5]]
}
