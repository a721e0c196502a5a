import ./published { Layout }
import ./records { Need }

// Whether `suggest` may name Jo, who has a grant with each of these labels.
fn names_jo(labels: [Text], rows: Str, rules: [Rule] = [], name: Str = "Jo") -> Bool {
  text = "area,fund,name\n" + labels.map(pair => "{pair},{name}\n").join("")
  needs = ["area", "fund", "name"].map(column => Need { column, kind: :label })
  all = records.read(text, Set.of(needs), :year_first)
  summary = published.read("area,fund,Grants\n{rows}", Layout { rows: ["area", "fund"] })
  condition = Condition { column: "name", values: [name.upper_ascii()] }
  change = each(Rule.leave_out(condition), Rule.keep_only(condition))
  not names_secret(change, Plan([Rule.count_records] + rules, summary.headings), all, summary)
}

test "a value is secret unless a cell that --cell would list has it" {
  rows = "North,Arts,x\nSouth,Sport,1\nTotal,Total,1"
  expect not names_jo(["North,Arts"], rows)
  expect names_jo(["North,Arts", "South,Sport"], rows)

  // South / Arts has no row, so that grant is only in the total.
  expect not names_jo(["North,Arts", "South,Arts"], rows)
  expect names_jo(["North,Arts", "South,Arts"], rows, [:totals_leave_out_withheld])

  // Two cells are named A / B / C, so neither can be listed.
  expect not names_jo(["North,Arts", "A / B,C"], "{rows}\nA / B,C,1\nA,B / C,1")
}

test "a record is only in a withheld cell if the combination counts it there" {
  rows = "North,Total,x\nSouth,Sport,1"
  expect not names_jo(["North,Sport"], rows)
  expect names_jo(["North,Sport"], rows, [
    :leave_out(Condition { column: "area", values: ["North"] }),
  ])
  expect names_jo(["North,Parks"], rows)
  expect not names_jo(["North,Parks"], rows, [:totals_include_unlisted("fund")])
}

test "the table's own labels are never secret, in any column" {
  rows = "North,Arts,x\nTotal,Total,1"
  expect names_jo(["North,Arts"], rows, name: each("north", "Arts", "Total"))
  expect not names_jo(["North,Arts"], rows, name: each("", "x", "Grants"))
}
