import json

fn said(rule: Str) -> Text { in_words(json.decode<Rule>(rule)) }

test "each rule is put in words" {
  expect said(`{"sum": "amount"}`) == "Add up amount."
  expect said(`{"subtract": "refund"}`) == "Subtract refund."
  expect said(`"count_records"`) == "Count the records."
  expect said(`{"count_distinct": "id"}`) == "Count the different values of id."
  expect said(`{"once_per": "id"}`) == "Use only the earliest record for each id."
  expect said(`{"date": "paid"}`) == "Take the year from paid."
  expect said(`{"fiscal_year": {"starts": 10, "named_by": "end"}}`)
    == "Start each year in October, and name it by its end."
  expect said(`{"group": {"heading": "Program", "by": "fund"}}`) == "Take Program from fund."
  expect said(`{"relabel": {"heading": "Program", "from": ["Music", "Dance"], "to": "Arts"}}`)
    == `Count Program "Music" or "Dance" as "Arts".`
  expect said(`{"others_under": {"heading": "Program", "label": "Other"}}`)
    == `Count any Program that the table doesn't list as "Other".`
  expect said(`{"totals_include_unlisted": "Year"}`)
    == "In totals, include any Year that the table doesn't list."
  expect said(`"totals_leave_out_withheld"`) == "In totals, leave out the withheld cells."
  expect said(`{"leave_out": {"column": "paid", "after": "2023-06-30"}}`)
    == "Leave out records whose paid is after 2023-06-30."
  expect said(`{"keep_only": {"column": "amount", "below": 5000}}`)
    == "Keep only records whose amount is below 5,000.00."
}

test "combinations that are too many to count are never said to be all tried" {
  expect tried_text(10_000, none)
    .starts_with("Combinations tried: only the simplest 10,000 of over 9 quintillion.")
}
